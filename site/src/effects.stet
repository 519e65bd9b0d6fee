// Puts a recheck into words, for a form's preview and for the history.
import ./rules/findings { Findings, Verdict }
import ./rules/recheck { Shift }
import ./rules/records { Register }
import ./words

pub type Tone = loss | gain

pub data Effect { subject: Text, detail: Text, tone: Tone }

// Losses come first, since they're what the office has to act on.
pub fn between(old_register: Register, before: Findings, register: Register) -> List<Effect> {
  after = Findings(register, before.today)
  var effects = recheck.shifts(before, after).map(shift => of_shift(register, shift))
  rejudged = recheck.rejudged(old_register, before, register, after)
  for verdict in Verdict.all {
    numbers = rejudged.filter(it => it.1 == verdict).map(it => it.0.number)
    if not numbers.is_empty() { effects.push(of_jobs(numbers, verdict)) }
  }

  effects.sorted_by(it => Int(it.tone))
}

fn of_shift(register: Register, shift: Shift) -> Effect {
  (before, after) = (shift.before, shift.after)
  var parts = List<Text>()
  if before.status != after.status {
    parts.push("{before.status.label} → {after.status.label}")
  } else if before.approved_until() != after.approved_until() {
    parts.push(
      if after.approved_until() is some(last) {
        "Now approved until {words.date(last)}"
      } else {
        "Now approved with no end date"
      }
    )
  }

  if after.next != before.next and after.next is some(turn) and turn.status == :approved {
    parts.push("Approved from {words.date(turn.day)}")
  }

  if shift.days_lost > 0 {
    parts.push("{shift.days_lost.with_noun("day", "days")} of approval lost")
  }

  if shift.days_gained > 0 {
    parts.push("{shift.days_gained.with_noun("day", "days")} of approval gained")
  }

  jobs = shift.jobs_gained.abs().with_noun("supervised job", "supervised jobs")
  if shift.jobs_gained < 0 { parts.push("{jobs} lost") }
  if shift.jobs_gained > 0 { parts.push("{jobs} gained") }
  Effect {
    subject: "{words.person(register, shift.person)}, {words.model(register, shift.model)}",
    detail: parts.join(" · "),
    tone: if is_loss(shift) { :loss } else { :gain },
  }
}

fn is_loss(shift: Shift) -> Bool {
  ends_sooner = shift.before.status == :approved
    and shift.after.approved_until() is some(last)
    and not (shift.before.approved_until() is some(old_last) and old_last <= last)
  has_run_out =
    shift.before.status != shift.after.status and shift.after.status is not :approved | :training
  shift.days_lost > 0 or shift.jobs_gained < 0 or ends_sooner or has_run_out
}

fn of_jobs(numbers: [Text], verdict: Verdict) -> Effect {
  Effect {
    subject: words.short_list(numbers),
    detail: verdict.label,
    tone: if verdict is :covered | :done { :gain } else { :loss },
  }
}
