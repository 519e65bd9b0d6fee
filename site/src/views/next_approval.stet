// The nearest route to an installer's next approval, and who can help them along it.
import ../calendar
import ../forms/editor
import ../forms/job_fields { JobFields }
import ../forms/job_form
import ../office
import ../rules/days { Day }
import ../rules/findings { ledger_for }
import ../rules/ledger { Ledger }
import ../rules/records { Installer }
import ../rules/standing { Standing }
import ../words
import ./route_notes { JobDeadline, KeptBadge }
import ./route_steps { RouteSteps }

pub view NextApproval(installer: Installer, next: Standing) {
  nearest = next.routes.first() else return
  supervisors = ledger_for(office.ledgers, next.model).approved_on(next.day)

  <section class="next columns" aria-label="Next approval">
    <div class="summary">
      <p class="eyebrow">"Next approval"</p>
      <h2>{words.model(office.register, next.model)}</h2>
      <p>"The nearest route is “{nearest.route.name}”: {words.steps(nearest)} to go."</p>
      <KeptBadge progress={nearest} day={next.day}/>
      <JobDeadline progress={nearest} day={next.day}/>
      if nearest.jobs_needed > 0 {
        if supervisors.is_empty() {
          <p class="danger">"Nobody is approved to supervise it."</p>
        } else {
          <p class="muted">"{words.people(office.register, supervisors)} can supervise."</p>
        }
      }
      if next.is_approved_next_day() {
        <p class="success">"Approved from {words.date(next.day.plus(1))}."</p>
      } else {
        // With no more work, only a coming route or limit can approve them.
        certain = expected_approval(office.findings.recorded, installer, next, calendar.today)
        booked = expected_approval(office.findings.forecast, installer, next, calendar.today)
        if booked != certain and booked is some(day) {
          <p class="success">"Approved from {words.date(day)} if the bookings go ahead."</p>
        }
        if certain is some(day) {
          <p class="success">"Approved from {words.date(day)}, when the rules change."</p>
        }
        <div class="row">
          if nearest.jobs_needed > 0 {
            <button
              class="primary"
              on.click={editor.open(:job(JobFields {
                ..job_form.blank(),
                model: next.model,
                fitters: [installer.id],
              }))}
            >
              "Add a supervised job"
            </button>
          }
          if not (nearest.missing_courses.is_empty() and nearest.refreshers.is_empty()) {
            <button on.click={editor.open(:certificate(installer.id, none))}>
              "Record a course"
            </button>
          }
        </div>
      }
    </div>
    <RouteSteps installer={installer} progress={nearest}/>
  </section>
}

fn expected_approval(ledgers: [Ledger], installer: Installer, next: Standing, today: Day) -> Day? {
  if next.day < today { return none }
  turns = standing.timeline(ledger_for(ledgers, next.model).evidence(installer.id))
  turns.first_where(it => it.day > next.day and it.status == :approved)?.day
}
