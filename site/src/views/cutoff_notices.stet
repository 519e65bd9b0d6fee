// Tells an installer's pane of each approval that a change of the rules has ended, or will.
import ../calendar
import ../office
import ../rules/approval { Evidence }
import ../rules/cutoffs { Cutoff }
import ../rules/days { Day }
import ../rules/progress
import ../rules/records { InstallerId, Register }
import ../words

pub view CutoffNotices(person: InstallerId) {
  live notices = office.ledgers.flat_map(ledger => {
    evidence = ledger.evidence(person)
    cutoffs.around(evidence, calendar.day, calendar.today)
      .map(it => notice(office.register, evidence, it, calendar.day))
  })

  for at, text in @notices key at { <p class="alert warning cutoff">{text}</p> }
}

fn notice(register: Register, evidence: Evidence, cutoff: Cutoff, day: Day) -> Text {
  (ends, need, is_open) = if cutoff.last < day {
    ("ended", "They need", "is")
  } else {
    ("ends", "They'd then need", "would then be")
  }

  routes = progress.by_distance(evidence, max(day, cutoff.last.plus(1)))
  remedy = if routes.first() is some(nearest) {
    courses = nearest.missing_courses.map(it => words.course(register, it))
    dates = words.route_dates(nearest.route)
    named = if courses.is_empty() { "" } else { " To pass: {courses.join(", ")}." }
    "{need} {words.steps(nearest)}, on the route “{nearest.route.name}”{dates}.{named}"
  } else {
    "No route {is_open} open to them."
  }

  causes = cutoff.causes.map(words.cause).join(" ")
  "Approval for {evidence.model.name} {ends} on {words.date(cutoff.last)}. {causes} {remedy}"
}
