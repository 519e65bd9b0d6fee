// Changes a route from a date. route_form.stet corrects one for all its days.
import ../office
import ../rules/changes { Change, Record }
import ../rules/days { Day }
import ../rules/records { CourseId, JobCount, ModelId, Revision, Route, RouteId }
import ../words
import ./keeping_field { KeepingField, KeepingFields }
import ./record_dialog { ChangeDialog }
import ./route_form { CoursePicker }

pub view RevisionForm(model: ModelId, route: Route) {
  var id = RouteId(office.new_id())
  var from: Day? = none
  var courses: List<CourseId> = route.courses
  var search = ""
  var supervised_jobs: JobCount? = route.supervised_jobs
  var kept = KeepingFields(:for_good)

  fn draft() -> Change? {
    Change.revise(model, route, Revision {
      from: try @from,
      keeping: try @kept.keeping(),
      id: @id,
      courses: @courses,
      supervised_jobs: try @supervised_jobs,
    })
  }

  <ChangeDialog
    title="Change {words.model(office.register, model)}'s route “{route.name}” from a date"
    draft={draft()}
    existing={Record.route(model, route)}
    search={@search}
    can_delete={false}
  >
    <p class="muted">
      "Earlier days stay as they were. The route closes the day before, and a copy opens with these requirements. To correct it for all its days, cancel and edit it."
    </p>
    <div class="pair">
      <label>"From" <input type="date" required value={edit @from}/></label>
      <label>
        "Supervised jobs" <input inputmode="numeric" required value={edit @supervised_jobs}/>
      </label>
    </div>
    <CoursePicker courses={edit @courses} search={edit @search}/>
    <KeepingField label="The old route is kept" fields={edit @kept}/>
  </ChangeDialog>
}
