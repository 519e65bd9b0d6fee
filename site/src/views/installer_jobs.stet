// One installer's jobs, and how each one counts for them.
import extra/data_table
import ../office
import ../rules/findings { ledger_for }
import ../rules/records { InstallerId, JobId }
import ../words
import ./job_table { JobCell, JobRow }

pub view InstallerJobs(person: InstallerId) {
  live rows = office.register.jobs
    .filter(job => job.involves(person))
    .map(job => JobRow(office.register, office.findings, job))
  live table = data_table.table(@rows, row => "{row.id}", job_table.columns(), default_sort: "-day")

  <data_table.Table table={@table} label="Their jobs" empty="No jobs yet.">
    view cell(row, field) {
      <JobCell row={row} field={field}/>
      if field == "verdict" { <HowItCounts id={row.id} person={person}/> }
    }
  </data_table.Table>
  <data_table.Footer table={@table}/>
}

view HowItCounts(id: JobId, person: InstallerId) {
  job = office.register.job(id) else return
  is_completed = job.is_completed(office.findings.today)
  ledgers = if is_completed { office.findings.recorded } else { office.findings.forecast }
  credit = ledger_for(ledgers, job.model).credit_for(job, person)

  if credit is some(it) and it.repeat is some(repeat) {
    <small class="counts warning">
      if repeat.kind == :follow_up { "Practice only. " }
      "{if is_completed { "Adds" } else { "Will add" }} nothing toward a route: repeats {words.job(office.register, repeat.original)}"
    </small>
  } else if not is_completed {
    return
  } else if credit is some(it) {
    <small class="counts muted">"Counts: {words.role(it.role)}"</small>
  } else {
    <small class="counts danger">"Doesn't count"</small>
  }
}
