// Where someone stands with a model: on one day, and over time.
import ./approval { Evidence }
import ./days { Day }
import ./progress { Progress }
import ./records { ModelId, Route }

pub table Status | label: Str {
  approved       | "Approved"
  training       | "In training"
  lapsed         | "Lapsed"
  expired        | "Certificate expired"
  unapproved     | "Not approved"
  left           | "Left the firm"
}

// The office is warned when an approval has no more days than this to run.
pub const warning_days = 30

// A status that begins on a day, and lasts until the next turn.
pub data Turn { day: Day, status: Status }

// An unbroken run of approved days.
pub data Spell { first: Day, last: Day? }

pub data Standing {
  key model: ModelId,
  day: Day,
  status: Status,
  // The next change of status, if nothing more is recorded.
  next: Turn?,
  // The routes that are open, or that they keep, nearest first.
  routes: List<Progress>,
  // Whether the model has any route at all, on any day.
  has_routes: Bool,
}

pub fn Standing.new(evidence: Evidence, day: Day) -> Standing {
  claim (result.status == :approved) == evidence.is_approved(day)
  claim (result.status == :left) == (evidence.installer.last_day is some(last) and last < day)
  claim result.model == evidence.model.id and result.day == day
  claim result.routes == progress.by_distance(evidence, day)

  Standing {
    model: evidence.model.id,
    day,
    status: status_on(evidence, day),
    next: timeline(evidence).first_where(turn => turn.day > day),
    routes: progress.by_distance(evidence, day),
    has_routes: not evidence.model.routes.is_empty(),
  }
}

// The last day of an approval, if it's one that will end.
pub fn Standing.approved_until(self) -> Day? {
  if @status == :approved { @next?.day.plus(-1) } else { none }
}

pub fn Standing.ends_soon(self) -> Bool {
  @approved_until() is some(last) and last.days_since(@day) <= warning_days
}

// As on the day of someone's last supervised job, which only counts from the next.
pub fn Standing.is_approved_next_day(self) -> Bool {
  @next == Turn { day: @day.plus(1), status: :approved }
}

// Of the approvals that someone lacks, the one that's the fewest steps away.
pub fn next_approval(standings: [Standing]) -> Standing? {
  claim (result is none) == standings.all(it => not it.can_be_gained())
  claim if result is some(next) {
    standings.has(next) and next.can_be_gained() and every it in standings {
      if it.can_be_gained() { next.routes[0].is_as_near_as(it.routes[0]) }
    }
  }

  open = standings.filter(it => it.can_be_gained())
  open.min_by(it => (it.routes[0].steps(), it.routes[0].missing_courses.size))
}

fn Standing.can_be_gained(self) -> Bool {
  claim result == (@routes.size > 0 and @status is :training | :lapsed | :expired | :unapproved)

  @status is not :approved | :left and not @routes.is_empty()
}

pub fn status_on(evidence: Evidence, day: Day) -> Status {
  if evidence.is_approved(day) { return :approved }
  if evidence.installer.has_left_by(day) { return :left }
  finished = evidence.model.routes.filter(
    route => evidence.can_use(route, day) and was_finished(evidence, route, day)
  )
  if finished.any(route => route.courses.all(it => evidence.installer.holds(it, day))) {
    return :lapsed
  }

  if not finished.is_empty() { return :expired }
  if evidence.supervised_jobs(day) > 0 { :training } else { :unapproved }
}

// Whether each step of a route has been taken at some time, even if it has run out since.
fn was_finished(evidence: Evidence, route: Route, day: Day) -> Bool {
  passed = evidence.installer.certificates.filter(it => it.issued <= day)
  has_practised =
    evidence.credits.any(it => it.day < day) or passed.any(it => evidence.is_practice(it, route))
  route.courses.all(course => passed.any(it => it.course == course))
    and evidence.supervised_jobs(day) >= route.supervised_jobs
    and (has_practised or evidence.model.limit_on(day) is none)
}

// Every change of status, in order. Before the first, the status is `:unapproved`.
pub fn timeline(evidence: Evidence) -> List<Turn> {
  var turns = List<Turn>()
  for day in turning_points(evidence).sorted() {
    status = status_on(evidence, day)
    if status != (turns.last()?.status else :unapproved) { turns.push(Turn { day, status }) }
  }

  turns
}

pub fn spells(turns: [Turn]) -> List<Spell> {
  var found = List<Spell>()
  for at, turn in turns {
    if turn.status == :approved {
      found.push(Spell { first: turn.day, last: turns.get(at + 1)?.day.plus(-1) })
    }
  }

  found
}

// The only days on which a status can change.
fn turning_points(evidence: Evidence) -> List<Day> {
  model = evidence.model
  var days = model.limit_changes.map(it => it.from)
  if evidence.installer.last_day is some(last) { days.push(last.plus(1)) }
  for route in model.routes {
    if route.first_day is some(first) { days.push(first) }
    if route.last_day is some(last) { days.push(last.plus(1)) }
    if route.kept_until() is some(last) { days.push(last.plus(1)) }
  }

  for certificate in evidence.installer.certificates {
    days.push(certificate.issued)
    if certificate.expires is some(last) { days.push(last.plus(1)) }
  }

  for credit in evidence.credits {
    // Any other credit is earned by someone who's already approved, so it only puts off a lapse.
    if credit.role == :trainee { days.push(credit.day.plus(1)) }
  }

  for limit in [model.practice_days] + model.limit_changes.map(it => it.practice_days) {
    days.append(lapses(evidence, limit else continue).filter(day => model.limit_on(day) == limit))
  }

  days
}

// The days on which someone's practice could run out, if this were always the limit.
fn lapses(evidence: Evidence, limit: Int) -> List<Day> {
  var days = evidence.installer.certificates.map(it => it.issued.plus(limit + 1))
  for at, credit in evidence.credits {
    lapse = credit.day.plus(limit + 1)
    if not (evidence.credits.get(at + 1) is some(next) and next.day < lapse) { days.push(lapse) }
  }

  days
}
