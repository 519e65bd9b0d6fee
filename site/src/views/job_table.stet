// A table of jobs, each with its verdict and the reasons for it.
import fields
import extra/data_table { Column, FilterOption }
import ../forms/editor
import ../forms/job_fields { JobFields }
import ../office
import ../reasons
import ../rules/days { Day }
import ../rules/findings { Findings, Verdict }
import ../rules/records { Job, JobId, Register }
import ../words
import ./edit_button { EditButton }

pub data JobRow {
  id: JobId,
  day: Day,
  // The list sorts by `day` and shows this, and a search finds either.
  date: Text,
  number: Text,
  site: Text,
  model: Text,
  fitters: Text,
  supervisor: Text,
  verdict: Verdict,
}

pub JobRow is fields.Fields

pub fn JobRow.new(register: Register, findings: Findings, job: Job) -> JobRow {
  JobRow {
    id: job.id,
    day: job.day,
    date: words.date(job.day),
    number: words.job_name(register, job),
    site: job.site,
    model: words.model(register, job.model),
    fitters: job.fitters.map(it => words.person(register, it)).join(", "),
    supervisor: job.supervisor.map(it => words.person(register, it)) else "",
    verdict: findings.verdict(job),
  }
}

// `models` are the names to offer as filters, if not just those in the rows.
pub fn columns(models: [FilterOption]? = none) -> List<Column> {
  verdicts = Verdict.all.map(it => FilterOption { value: it.name, label: it.label })
  [
    data_table.column("number", "Job", also_shows: ["site"]),
    data_table.column("day", "Day", also_shows: ["date"]),
    data_table.column("model", "Model", filter: true, options: models),
    data_table.column("fitters", "Crew", cell_class: "wrap", also_shows: ["supervisor"]),
    data_table.column("verdict", "Status", options: verdicts, cell_class: "wrap"),
    data_table.actions_column("Actions"),
  ]
}

pub view JobCell(row: JobRow, field: Text) {
  match field {
    "number" => <div><b class="job">{row.number}</b><small>{row.site}</small></div>
    "day" => "{row.date}"
    "model" => "{row.model}"
    "actions" => <EditButton aria-label="Edit {row.number}" on.click={edit_job(row.id)}/>
    "fitters" => <div>
      {row.fitters} if not row.supervisor.is_empty() {
        <small>"supervised by {row.supervisor}"</small>
      }
    </div>
    else => <div>
      <VerdictBadge verdict={row.verdict}/>
      if office.register.job(row.id) is some(job) {
        <small class="why">
          {reasons.for_job(office.register, office.findings, job).join(" ")}
        </small>
      }
    </div>
  }
}

fn edit_job(id: JobId) {
  if office.register.job(id) is some(job) { editor.open(:job(JobFields.from_job(job))) }
}

table tone(verdict: Verdict) -> Literal {
  :uncovered or :irregular => "danger"
  :overdue or :dependent   => "warning"
  :covered                 => "primary"
  :done                    => "success"
}

pub view VerdictBadge(verdict: Verdict) {
  <span class="badge {tone(verdict)}">{verdict.label}</span>
}
