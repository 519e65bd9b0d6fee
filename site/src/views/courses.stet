// The courses that certificates and routes can name.
import fields
import icons { Icon }
import extra/data_table
import ../calendar
import ../forms/editor
import ../office
import ../rules/days { Day }
import ../rules/records { Course, Register }
import ./edit_button { EditButton }
import ./frame { Frame }

data Row { course: Course, kind: Text, models: Text, holders: Int }

Row is fields.Fields

fn Row.new(register: Register, course: Course, today: Day) -> Row {
  models = register.models.filter(it => it.routes.any(route => route.courses.has(course.id)))
  Row {
    course,
    kind: if course.is_hands_on { "Hands-on" } else { "Classroom" },
    models: models.map(it => "{it.name}").join(", "),
    holders: register.installers.count(
      it => it.holds(course.id, today) and not it.has_left_by(today)
    ),
  }
}

view Courses() at "/courses" in Frame {
  live rows = office.register.courses.map(it => Row(office.register, it, calendar.today))
  live columns = [
    data_table.column("course.name", "Course"),
    data_table.column("kind", "Kind"),
    data_table.column("models", "On a route to", cell_class: "wrap"),
    data_table.column("holders", "Holders today"),
    data_table.actions_column("Actions"),
  ]
  live table =
    data_table.table(@rows, row => "{row.course.id}", @columns, default_sort: "course.name")

  <title>"Courses · Installer Register"</title>
  <main class="flow">
    <header>
      <hgroup>
        <h1>"Courses"</h1>
        <p>"Passing a hands-on course counts as practice, on the routes that ask for it."</p>
      </hgroup>
      <button class="primary" on.click={editor.open(:course(none))}>
        <Icon name={icons.plus}/>"Add course"
      </button>
    </header>
    <data_table.DataTable table={@table} label="All courses" empty="No courses yet.">
      view cell(row, field) {
        if field == "actions" {
          <EditButton
            aria-label="Edit {row.course.name}"
            on.click={editor.open(:course(row.course))}
          />
        } else {
          "{@table.cell_text(row, field)}"
        }
      }
    </data_table.DataTable>
  </main>
}
