// The booked jobs that need attention, soonest first, each with ways to put it right.
import icons { Icon }
import locale
import ../calendar
import ../forms/editor
import ../forms/job_fields { JobFields }
import ../office
import ../reasons
import ../rules/findings { free_supervisors, ledger_for }
import ../rules/records { Job }
import ../words
import ./backup { FutureNotice }
import ./edit_button { EditButton }
import ./frame { Frame }
import ./job_table { VerdictBadge }
import ./saved_views { SavedViews }

const max_suggestions = 3

view AtRisk() at "/at-risk" in Frame {
  live booked = office.register.jobs.count(job => not job.is_completed(calendar.today))

  <title>"At risk · Installer Register"</title>
  <main class="flow">
    <FutureNotice/>
    <header>
      <hgroup>
        <h1>"Booked jobs at risk"</h1>
        <p>
          "{office.at_risk.size} of {@booked.with_noun("booking", "bookings")}, each judged by who'll be approved on its own day."
        </p>
      </hgroup>
    </header>
    <SavedViews query={none}/>
    if office.at_risk.is_empty() {
      <div class="empty"><Icon name={icons.shield_check}/><p>"No booked job is at risk."</p></div>
    }
    <ul class="risks" tabindex="-1">
      for job in office.at_risk { <Risk job={job}/> }
    </ul>
  </main>
}

view Risk(job: Job) {
  verdict = office.findings.verdict(job)
  name = words.job_name(office.register, job)

  <li>
    <time datetime="{job.day}">
      <b>{locale.date(job.day.date(), :month_and_day)}</b>
      <small>{words.distance(job.day, calendar.today)}</small>
    </time>
    <div class="body">
      <div class="row">
        <h2>
          "{words.model(office.register, job.model)}: {words.people(office.register, job.fitters)}"
        </h2>
        <VerdictBadge verdict={verdict}/>
        <small class="muted">
          <span class="job">{name}</span> if not job.site.is_empty() { " · {job.site}" }
        </small>
      </div>
      <p class="why">{reasons.for_job(office.register, office.findings, job).join(" ")}</p>
      <div class="row fixes">
        if verdict == :overdue {
          <button
            class="small"
            aria-label="Mark as done: {name}"
            on.click={review(Job { ..job, is_done: true })}
          >
            "Mark as done"
          </button>
        } else {
          <Suggestions job={job} job_name={name}/>
        }
      </div>
    </div>
    <EditButton aria-label="Edit {name}" on.click={review(job)}/>
  </li>
}

view Suggestions(job: Job, job_name: Str) {
  live free =
    free_supervisors(ledger_for(office.findings.recorded, job.model), office.register.jobs, job)

  <small class="muted">
    if @free.is_empty() {
      "Nobody who's free that day could cover it by supervising."
    } else {
      "Approved and free to supervise:"
    }
  </small>
  for person in @free[..min(@free.size, max_suggestions)] {
    name = words.person(office.register, person)
    <button
      class="small"
      aria-label="{name} to supervise {job_name}"
      on.click={review(job.supervised_by(person))}
    >
      <Icon name={icons.user_plus}/>{name}
    </button>
  }
}

// A fix opens in the job's form, so that its effects can be seen before it's saved.
fn review(job: Job) { editor.open(:job(JobFields.from_job(job))) }
