// Puts a recheck into words, for a form's preview and for the history.
import ./rules/findings { Findings, Verdict }
import ./rules/recheck { Shift }
import ./rules/records { Register }
import ./rules/standing { Standing }
import ./words

pub type Tone = loss | gain

pub data Effect { subject: Text, detail: Text, tone: Tone }

// Losses come first, since they're what the office has to act on.
pub fn between(old_register: Register, before: Findings, register: Register) -> List<Effect> {
  after = Findings(register, before.today)
  var effects = recheck.shifts(before, after).map(shift => of_shift(register, shift))
  effects.append(deleted_approvals(before, register))
  rejudged = recheck.rejudged(old_register, before, register, after)
  for verdict in Verdict.all {
    // Return visits come last, in date order.
    names = rejudged
      .filter(it => it.1 == verdict)
      .sorted_by(it => if it.0.return_to is none { Int.min_value() } else { Int(it.0.day) })
      .map(it => words.job_name(register, it.0))
    if not names.is_empty() { effects.push(of_jobs(names, verdict)) }
  }

  effects.sorted_by(it => Int(it.tone))
}

// Deleting an installer or a model erases past approvals too, and leaves nothing to compare with.
fn deleted_approvals(before: Findings, register: Register) -> List<Effect> {
  before.recorded.flat_map(
    ledger => ledger.installers
      .filter(it => register.installer(it.id) is none or register.model(ledger.model.id) is none)
      .filter(it => standing.timeline(ledger.evidence(it.id)).any(turn => turn.status == :approved))
      .map(it => Effect {
        subject: "{it.name}, {ledger.model.name}",
        detail: "Approval removed",
        tone: :loss,
      })
  )
}

fn of_shift(register: Register, shift: Shift) -> Effect {
  Effect {
    subject: "{words.person(register, shift.person)}, {words.model(register, shift.model)}",
    detail: (standing_changes(shift.before, shift.after) + record_changes(shift)).join(" · "),
    tone: if is_loss(shift) { :loss } else { :gain },
  }
}

fn standing_changes(before: Standing, after: Standing) -> List<Text> {
  var parts = List<Text>()
  if before.status != after.status { parts.push("{before.status.label} → {after.status.label}") }

  tomorrow = words.date(after.day.plus(1))
  if after.is_approved_next_day() and not before.is_approved_next_day() {
    parts.push("Approved from {tomorrow}")
  }

  if is_called_off(before, after) { parts.push("Won't be approved on {tomorrow}") }
  parts
}

// Whether an approval that was to begin tomorrow now won't.
fn is_called_off(before: Standing, after: Standing) -> Bool {
  before.is_approved_next_day() and not after.is_approved_next_day() and after.status != :approved
}

fn record_changes(shift: Shift) -> List<Text> {
  var parts = List<Text>()
  match shift.ending {
    :unmoved => {}
    :sooner(last) | :later(last) => parts.push("Now approved until {words.date(last)}")
    :lifted => parts.push("Now approved with no end date")
  }

  if shift.coming_day_lost is some(day) { parts.push("Won't be approved on {words.date(day)}") }
  for spell in shift.coming {
    end = if spell.last is some(last) { " until {words.date(last)}" } else { "" }
    parts.push("Approved from {words.date(spell.first)}{end}")
  }

  for (days, verb) in [(shift.days_lost, "lost"), (shift.days_gained, "gained")] {
    if days > 0 {
      parts.push("{days.with_noun("day", "days")} of approval {verb}")
    }
  }

  jobs = shift.jobs_gained.abs().with_noun("supervised job", "supervised jobs")
  if shift.jobs_gained < 0 { parts.push("{jobs} lost") }
  if shift.jobs_gained > 0 { parts.push("{jobs} gained") }
  parts
}

fn is_loss(shift: Shift) -> Bool {
  (before, after) = (shift.before, shift.after)
  has_run_out = before.status != after.status and after.status is not :approved | :training
  has_lost_route = before.status is :lapsed | :expired and after.status == :training
  shift.days_lost > 0
    or shift.coming_day_lost is not none
    or has_lost_route
    or shift.jobs_gained < 0
    or shift.ending is :sooner(_)
    or has_run_out
    or is_called_off(before, after)
}

fn of_jobs(names: [Text], verdict: Verdict) -> Effect {
  Effect {
    subject: words.short_list(names),
    detail: verdict.label,
    tone: if verdict is :covered | :done { :gain } else { :loss },
  }
}
