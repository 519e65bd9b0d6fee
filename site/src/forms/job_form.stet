import text_search
import widgets/combobox { Option }
import ../calendar
import ../office
import ../repeats
import ../rules/changes { Record }
import ../rules/records { Installer, InstallerId, Job, JobId }
import ../rules/standing
import ../words
import ./job_fields { JobFields }
import ./name_field { NameField }
import ./record_dialog { RecordDialog }

pub fn blank() -> JobFields {
  jobs = office.register.jobs.filter(job => job.return_to is none)
  number = job_fields.next_number(jobs.map(job => "{job.number}"))
  JobFields { id: JobId(office.new_id()), number, day: calendar.today }
}

pub view JobForm(start: JobFields) {
  var fields = copy start
  var existing = office.register.job(start.id).map(it => Record.job(it))

  <RecordDialog
    title={if @existing is none { "New job" } else { "Edit job" }}
    draft={@fields.job().map(it => Record.job(it))}
    existing={@existing}
  >
    <div class="pair">
      <NameField label="Job number" value={edit @fields.number}/>
      <label>"Date" <input type="date" required value={edit @fields.day}/></label>
      <label>
        "Charger model"
        <select required value={edit @fields.model}>
          <option value="">"Choose a model"</option>
          for it in office.register.models { <option value="{it.id}">{it.name}</option> }
        </select>
      </label>
      <label>"Site" <input placeholder="Optional" value={edit @fields.site}/></label>
    </div>
    <Fitters fields={edit @fields}/>
    <label>
      "Supervisor"
      <select value={edit @fields.supervisor}>
        <option value="">"Nobody"</option>
        for it in office.installers_by_name {
          <option value="{it.id}">{with_status(it, @fields)}</option>
        }
      </select>
    </label>
    <label>
      <input type="checkbox" checked={edit @fields.is_done}/>"This job has been completed"
    </label>
    if @fields.job() is some(job) { <RepeatWarning job={job}/> }
  </RecordDialog>
}

view RepeatWarning(job: Job) {
  live warning = repeats.warning(office.register, job, calendar.today)

  if @warning is some(text) { <p class="alert warning" role="alert">{text}</p> }
}

view Fitters(edit fields: JobFields) {
  var search = ""
  live matches = office.installers_by_name.filter(it => text_search.contains(it.name, @search))
  live chosen =
    @fields.fitters.map(id => Option { value: "{id}", label: words.person(office.register, id) })

  <div class="picker">
    <label for="fitters">"Fitters"</label>
    <combobox.MultiSelect
      id="fitters"
      chosen={@chosen}
      no_options="No installer has that name."
      options={@matches.map(it => Option { value: "{it.id}", label: with_status(it, @fields) })}
      on.search={@search = value}
      on.change={@fields.fitters = value.filter_map(it => some(InstallerId(try it.value.to_int())))}
    />
  </div>
}

// A name, with that person's status for the job's model on the job's day once those are known.
fn with_status(installer: Installer, fields: JobFields) -> Text {
  ledger = office.findings.recorded.first_where(it => it.model.id == fields.model)
    else return installer.name
  day = fields.day else return installer.name
  "{installer.name} ({standing.status_on(ledger.evidence(installer.id), day).label.lower_ascii()})"
}
