// One installer's jobs, and how each one counts for them.
import extra/data_table
import ../office
import ../rules/findings { ledger_for }
import ../rules/records { InstallerId, JobId }
import ../words
import ./job_table { JobCell, JobRow }

pub view InstallerJobs(person: InstallerId) {
  live rows = office.register.jobs
    .filter(job => job.involves(person))
    .map(job => JobRow(office.register, office.findings, job))
  live table = data_table.table(@rows, row => "{row.id}", job_table.columns(), default_sort: "-day")

  <data_table.Table table={@table} label="Their jobs" empty="No jobs yet.">
    view cell(row, field) {
      <JobCell row={row} field={field}/>
      if field == "verdict" { <HowItCounts id={row.id} person={person}/> }
    }
  </data_table.Table>
  <data_table.Footer table={@table}/>
}

view HowItCounts(id: JobId, person: InstallerId) {
  job = office.register.job(id) else return

  if not job.is_completed(office.findings.today) { return }
  if ledger_for(office.findings.recorded, job.model).role_in(job, person) is some(role) {
    <small class="counts muted">"Counts: {words.role(role)}"</small>
  } else {
    <small class="counts danger">"Doesn't count"</small>
  }
}
