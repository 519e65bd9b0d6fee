// Changes a route from a date. route_form.stet corrects one for all its days.
import ../office
import ../rules/changes { Change, Record }
import ../rules/days { Day }
import ../rules/records { CourseId, JobCount, ModelId, Revision, Route, RouteId }
import ../words
import ./course_picker { CoursePicker }
import ./keeping_field { KeepingField, KeepingFields }
import ./record_dialog { ChangeDialog }
import ./typed_fields { DateField, JobCountField, Typed }

pub view RevisionForm(model: ModelId, route: Route) {
  var id = RouteId(office.new_id())
  var from: Typed<Day> = :blank
  var courses: List<CourseId> = route.courses
  var search = ""
  var supervised_jobs: Typed<JobCount> = :value(route.supervised_jobs)
  var kept = KeepingFields(:for_good)

  fn draft() -> Change? {
    Change.revise(model, route, Revision {
      from: try @from.required(),
      keeping: try @kept.keeping(),
      id: @id,
      courses: @courses,
      supervised_jobs: try @supervised_jobs.required(),
    })
  }

  <ChangeDialog
    title="Change {words.model(office.register, model)}'s route “{route.name}” from a date"
    draft={draft()}
    existing={Record.route(model, route)}
    search={@search}
    can_delete={false}
  >
    <p class="muted">
      "Earlier days stay as they were. The route closes the day before, and a copy opens with these requirements. To correct it for all its days, cancel and edit it."
    </p>
    <div class="pair">
      <DateField label="From" required day={edit @from}/>
      <JobCountField jobs={edit @supervised_jobs}/>
    </div>
    <CoursePicker courses={edit @courses} search={edit @search}/>
    <KeepingField label="The old route is kept" fields={edit @kept}/>
  </ChangeDialog>
}
