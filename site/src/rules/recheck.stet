// What a change does to everyone's approvals and jobs. Nothing here follows a trail of who depended
// on whom. Both sets of findings are made from scratch and compared, so no link can be missed.
import ./approval { Evidence }
import ./days { Day }
import ./findings { Findings, Verdict }
import ./records { InstallerId, Job, ModelId, Register }
import ./standing { Spell, Standing, Turn }

// The new last day of an approval that holds today or begins tomorrow, both before and after.
pub type Ending = unmoved | sooner(Day) | later(Day) | lifted

// How one installer's record with one model has moved.
pub data Shift {
  person: InstallerId,
  model: ModelId,
  before: Standing,
  after: Standing,
  ending: Ending,
  // A coming route or limit can start an approval after tomorrow. This is the first day that such
  // an approval no longer has, and then those that are new or have new dates.
  coming_day_lost: Day?,
  coming: List<Spell>,
  // Days up to today on which they were approved and now weren't, and the reverse.
  days_lost: Int,
  days_gained: Int,
  // The change in the number of their supervised jobs that count.
  jobs_gained: Int,
}

pub fn shifts(before: Findings, after: Findings) -> List<Shift> {
  var found = List<Shift>()
  for new in after.recorded {
    previous = before.recorded.first_where(it => it.model.id == new.model.id) else continue
    for installer in new.installers {
      was = previous.installers.first_where(it => it.id == installer.id) else continue
      shift = compare(previous.evidence(was.id), new.evidence(installer.id), after.today)
      if shift.matters() { found.push(shift) }
    }
  }

  found
}

fn compare(before: Evidence, after: Evidence, today: Day) -> Shift {
  (old_turns, new_turns) = (standing.timeline(before), standing.timeline(after))
  tomorrow = today.plus(1)
  (old_coming, new_coming) = (spells_after(old_turns, tomorrow), spells_after(new_turns, tomorrow))
  Shift {
    person: after.installer.id,
    model: after.model.id,
    before: Standing(before, today),
    after: Standing(after, today),
    ending: compare_endings(old_turns, new_turns, today),
    coming_day_lost: old_coming.filter_map(it => first_day_lost(it, new_turns)).min(),
    coming: new_coming.filter(it => not old_coming.has(it)),
    days_lost: days_approved_only_in(old_turns, new_turns, tomorrow),
    days_gained: days_approved_only_in(new_turns, old_turns, tomorrow),
    jobs_gained: after.supervised_jobs(tomorrow) - before.supervised_jobs(tomorrow),
  }
}

fn spells_after(turns: [Turn], day: Day) -> List<Spell> {
  standing.spells(turns).filter(it => it.first > day)
}

fn first_day_lost(spell: Spell, turns: [Turn]) -> Day? {
  if not approves(turns, spell.first) { return spell.first }
  lost = (try last_approved_day(turns, spell.first)).plus(1)
  if lost <= (spell.last else lost) { lost } else { none }
}

fn compare_endings(before: [Turn], after: [Turn], today: Day) -> Ending {
  if not (is_current(before, today) and is_current(after, today)) { return :unmoved }
  (old_last, new_last) = (last_approved_day(before, today), last_approved_day(after, today))
  if old_last == new_last { return :unmoved }
  last = new_last else return :lifted
  if old_last is some(it) and it < last { :later(last) } else { :sooner(last) }
}

fn is_current(turns: [Turn], today: Day) -> Bool {
  approves(turns, today) or approves(turns, today.plus(1))
}

// This is none if the current approval never ends.
fn last_approved_day(turns: [Turn], today: Day) -> Day? {
  turns.first_where(it => it.day > today and it.status != :approved)?.day.plus(-1)
}

// Someone's leaving is no news for a model that they never began on.
fn Shift.matters(self) -> Bool {
  was_never_begun = [@before.status, @after.status].all(it => it is :unapproved | :left)
  (@before.status != @after.status and not was_never_begun)
    or @ending is not :unmoved
    or @coming_day_lost is not none
    or not @coming.is_empty()
    or @before.is_approved_next_day() != @after.is_approved_next_day()
    or (@days_lost, @days_gained, @jobs_gained) != (0, 0, 0)
}

// Counts the days before `end` that one timeline approves and the other doesn't.
fn days_approved_only_in(one: [Turn], other: [Turn], end: Day) -> Int {
  edges = (one.map(it => it.day) + other.map(it => it.day)).filter(day => day < end).sorted()
  var total = 0
  for at, day in edges {
    if approves(one, day) and not approves(other, day) {
      total += (edges.get(at + 1) else end).days_since(day)
    }
  }

  total
}

fn approves(turns: [Turn], day: Day) -> Bool {
  turns.last_where(it => it.day <= day)?.status is some(:approved)
}

// The jobs that have gained a problem, lost one or swapped it for another, with their new verdicts.
pub fn rejudged(
  old_register: Register,
  before: Findings,
  register: Register,
  after: Findings,
) -> List<(Job, Verdict)> {
  old_verdicts = Map.of(old_register.jobs, job => (job.id, before.verdict(job)))
  register.jobs.filter_map(job => {
    (was, now) = (old_verdicts.get(job.id) else :covered, after.verdict(job))
    if was == now or (was is :covered | :done and now is :covered | :done) { return none }
    some((copy job, now))
  })
}
