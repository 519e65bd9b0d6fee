import icons { Icon }
import ../calendar
import ../office
import ../repeats
import ../rules/changes { Record }
import ../rules/days { Day }
import ../rules/records { InstallerId, Job, JobId, ModelId }
import ../rules/standing
import ../words
import ./editor
import ./job_fields { JobFields }
import ./name_field { NameField }
import ./picker { Choice, Picker, is_unpicked }
import ./record_dialog { RecordDialog }
import ./typed_fields { DateField, Typed }

pub fn blank() -> JobFields {
  jobs = office.register.jobs.filter(job => job.return_to is none)
  number = job_fields.next_number(jobs.map(job => "{job.number}"))
  JobFields { id: JobId(office.new_id()), number, day: :value(calendar.today) }
}

fn return_visit(job: Job) -> JobFields {
  visit = Job { ..job, id: JobId(office.new_id()), is_done: false, return_to: job.id }
  JobFields { ..JobFields.from_job(visit), day: :blank }
}

pub view JobForm(start: JobFields) {
  var fields = copy start
  var search = ""
  var existing = office.register.job(start.id).map(it => Record.job(it))
  live visit = start.visit_in(office.register)
  live draft = @fields.job(office.register)
  live model = @visit?.model else @fields.model
  live day = @fields.day.required()
  live kind = if start.visit is none { "job" } else { "visit" }

  <RecordDialog
    title="{if @existing is none { "New" } else { "Edit" }} {@kind}"
    draft={@draft.map(it => Record.job(it))}
    existing={@existing}
    search={@search}
  >
    if @visit is some(visit) {
      <VisitDetails day={edit @fields.day} visit={visit}/>
    } else {
      <JobDetails fields={edit @fields}/>
    }
    <Fitters fitters={edit @fields.fitters} search={edit @search} model={@model} day={@day}/>
    <label>
      "Supervisor"
      <select value={edit @fields.supervisor}>
        <option value="">"Nobody"</option>
        for it in office.installers_by_name {
          <option value="{it.id}">{with_status(it.id, it.name, @model, @day)}</option>
        }
      </select>
    </label>
    <label>
      <input type="checkbox" checked={edit @fields.is_done}/>"This {@kind} has been completed"
    </label>
    if @existing is some(:job(job)) and job.return_to is none {
      <AddVisit job={job} is_edited={@fields != JobFields.from_job(job) or is_unpicked(@search)}/>
    }
    if @draft is some(job) and not is_unpicked(@search) { <RepeatWarning job={job}/> }
  </RecordDialog>
}

view JobDetails(edit fields: JobFields) {
  <div class="pair">
    <NameField label="Job number" value={edit @fields.number}/>
    <DateField label="Date" required day={edit @fields.day}/>
    <label>
      "Charger model"
      <select required value={edit @fields.model}>
        <option value="">"Choose a model"</option>
        for it in office.register.models { <option value="{it.id}">{it.name}</option> }
      </select>
    </label>
    <label>"Site" <input placeholder="Optional" value={edit @fields.site}/></label>
  </div>
}

view VisitDetails(edit day: Typed<Day>, visit: Job) {
  model = words.model(office.register, visit.model)

  <p class="muted">
    "A return visit to " <b>{visit.number}</b> ", on the {model}"
    if not visit.site.is_blank() { " at {visit.site}" }
    ". It's the same job, so it won't count twice toward a trainee's route."
  </p>
  <DateField label="Date" required autofocus day={edit @day}/>
}

// The visit's form takes this one's place, which would lose anything that isn't saved.
view AddVisit(job: Job, is_edited: Bool) {
  <div class="row">
    <button
      type="button"
      class="small"
      disabled={is_edited}
      on.click={editor.open(:job(return_visit(job)))}
    >
      <Icon name={icons.plus}/>"Add a return visit"
    </button>
    if is_edited { <small class="muted">"Save your changes first."</small> }
  </div>
}

view RepeatWarning(job: Job) {
  live warning = repeats.warning(office.register, job, calendar.today)

  if @warning is some(text) { <p class="alert warning" role="alert">{text}</p> }
}

view Fitters(edit fitters: List<InstallerId>, edit search: Text, model: ModelId?, day: Day?) {
  <Picker
    id="fitters"
    label="Fitters"
    no_match="No installer has that name."
    choices={office.installers_by_name.map(it => Choice { id: it.id, name: it.name })}
    describe={it => with_status(it.id, it.name, model, day)}
    name_of={id => words.person(office.register, id)}
    chosen={edit @fitters}
    search={edit @search}
  />
}

// A name, with that person's status for the job's model on the job's day once those are known.
fn with_status(person: InstallerId, name: Text, model: ModelId?, day: Day?) -> Text {
  ledger = office.findings.recorded.first_where(it => it.model.id == model) else return name
  date = day else return name
  "{name} ({standing.status_on(ledger.evidence(person), date).label.lower_ascii()})"
}
