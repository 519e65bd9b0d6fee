import text_search
import widgets/combobox { Option }
import ../office
import ../rules/changes { Record }
import ../rules/records { CourseId, JobCount, ModelId, Name, Route, RouteId }
import ../words
import ./name_field { NameField }
import ./record_dialog { RecordDialog }

const usual_supervised_jobs = 3

pub view RouteForm(model: ModelId, existing: Route?) {
  var id = existing?.id else RouteId(office.new_id())
  var name: Text = existing?.name else ""
  var courses: List<CourseId> = existing?.courses else []
  var supervised_jobs: JobCount? = existing?.supervised_jobs else usual_supervised_jobs

  fn draft() -> Record? {
    Record.route(model, Route {
      id: @id,
      name: try Name.of(@name.trim()),
      courses: @courses,
      supervised_jobs: try @supervised_jobs,
    })
  }

  <RecordDialog
    title="Route to {words.model(office.register, model)}"
    draft={draft()}
    existing={existing.map(it => Record.route(model, it))}
  >
    <div class="pair">
      <NameField label="Name" value={edit @name}/>
      <label>
        "Supervised jobs" <input inputmode="numeric" required value={edit @supervised_jobs}/>
      </label>
    </div>
    <CoursePicker courses={edit @courses}/>
    <small class="muted">"A route applies to the whole record, past as well as future."</small>
  </RecordDialog>
}

view CoursePicker(edit courses: List<CourseId>) {
  var search = ""
  live matches = office.register.courses.filter(it => text_search.contains(it.name, @search))

  <div class="picker">
    <label for="courses">"Courses needed"</label>
    <combobox.MultiSelect
      id="courses"
      no_options="No course has that name. Add it under Courses."
      chosen={@courses.map(id => Option {
        value: "{id}",
        label: words.course(office.register, id),
      })}
      options={@matches.map(it => Option { value: "{it.id}", label: it.name })}
      on.search={@search = value}
      on.change={@courses = value.filter_map(it => some(CourseId(try it.value.to_int())))}
    />
  </div>
}
