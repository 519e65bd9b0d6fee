import ../office
import ../rules/changes { Record }
import ../rules/records { CourseId, JobCount, ModelId, Name, Route, RouteId }
import ../words
import ./course_picker { CoursePicker }
import ./keeping_field { KeepingField, KeepingFields }
import ./name_field { NameField }
import ./record_dialog { RecordDialog }
import ./typed_fields { DateField, JobCountField, Typed, typed }

const usual_supervised_jobs = 3

pub view RouteForm(model: ModelId, existing: Route?) {
  var id = existing?.id else RouteId(office.new_id())
  var name: Text = existing?.name else ""
  var courses: List<CourseId> = existing?.courses else []
  var search = ""
  var supervised_jobs: Typed<JobCount> =
    :value(existing?.supervised_jobs else usual_supervised_jobs)
  var first_day = typed(existing?.first_day)
  var last_day = typed(existing?.last_day)
  var kept = KeepingFields(existing?.keeping else :for_good)

  fn draft() -> Record? {
    Record.route(model, Route {
      id: @id,
      name: try Name.of(@name.trim()),
      courses: @courses,
      supervised_jobs: try @supervised_jobs.required(),
      first_day: try @first_day.optional(),
      last_day: try @last_day.optional(),
      keeping: if @last_day is :blank { :for_good } else { try @kept.keeping() },
    })
  }

  <RecordDialog
    title="Route to {words.model(office.register, model)}"
    draft={draft()}
    existing={existing.map(it => Record.route(model, it))}
    search={@search}
  >
    <p class="muted">
      if existing is some(route) {
        "This corrects the route for all its days, past as well as future."
        if route.last_day is none {
          " To leave earlier days as they were, cancel and choose “Change from a date”."
        }
      } else {
        "With no first day, a new route applies to the whole record, past as well as future."
      }
    </p>
    <div class="pair">
      <NameField label="Name" value={edit @name}/>
      <JobCountField jobs={edit @supervised_jobs}/>
    </div>
    <CoursePicker courses={edit @courses} search={edit @search}/>
    <div class="pair">
      <DateField label="First day" hint="Blank if it has always been open." day={edit @first_day}/>
      <DateField label="Last day" hint="Blank if it stays open." day={edit @last_day}/>
    </div>
    if @last_day is not :blank {
      <KeepingField label="Kept once it's closed" fields={edit @kept}/>
    }
  </RecordDialog>
}
