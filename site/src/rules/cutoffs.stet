// Which change of the rules ended an approval, or stands in the way of one.
import ./approval { Evidence }
import ./days { Day }
import ./records { LimitChange, Model, Route }
import ./standing

// A closed route has `ended` for someone who met it on its last day. Anyone else has `missed` it.
pub type Cause = ended(Route) | missed(Route) | shorter_limit(LimitChange)

// The last day of an approval that a change of the rules ends.
pub data Cutoff { key last: Day, causes: List<Cause> }

// For someone's latest approval as of `day`, and any that come after it.
pub fn around(evidence: Evidence, day: Day, today: Day) -> List<Cutoff> {
  model = evidence.model
  if model.limit_changes.is_empty() and model.routes.all(it => it.last_day is none) { return [] }
  if evidence.installer.has_left_by(day) { return [] }
  spells = standing.spells(standing.timeline(evidence))
  latest = spells.find_last_where(it => it.first <= day) else 0
  spells[latest..].filter_map(spell => {
    last = try spell.last
    causes = causes_of_end(evidence, spell.first, last, today)
    if causes.is_empty() { none } else { some(Cutoff { last, causes }) }
  })
}

fn causes_of_end(evidence: Evidence, first: Day, last: Day, today: Day) -> List<Cause> {
  day = last.plus(1)
  if evidence.installer.has_left_by(day) { return [] }

  // A route that they lost earlier counts too, if it would have carried them past this end.
  var causes = evidence.model.routes.filter_map(route => {
    end = try route.kept_until()
    was_lost = first <= end <= last and evidence.can_use(route, end) and evidence.meets(route, end)
    if was_lost and (end == last or evidence.meets(route, day)) {
      some(Cause.ended(route))
    } else {
      none
    }
  })

  // Once someone has really practised under a limit, running out of it is an ordinary lapse.
  if shorter_limit(evidence, day) is some(change)
      and not has_practised(evidence, change.from, min(last, today)) {
    causes.push(:shorter_limit(change))
  }

  causes
}

// Why someone isn't approved on a day: the changes that ended their last approval, or else those
// without which they'd have one.
pub fn obstacles(evidence: Evidence, day: Day, today: Day) -> List<Cause> {
  if evidence.installer.has_left_by(day) or evidence.is_approved(day) { return [] }
  if around(evidence, day, today).first() is some(cutoff) and cutoff.last < day {
    return cutoff.causes
  }

  var causes = evidence.model.routes.filter_map(route => {
    last = try route.last_day
    if day <= last or not evidence.meets(route, day) { return none }
    some(if evidence.meets(route, last) { Cause.ended(route) } else { Cause.missed(route) })
  })

  if shorter_limit(evidence, day) is some(change) { causes.push(:shorter_limit(change)) }
  causes
}

// For someone who isn't approved on `day`, the latest change from a limit under which they would
// be.
fn shorter_limit(evidence: Evidence, day: Day) -> LimitChange? {
  model = evidence.model
  changes = model.limit_changes.filter(change => {
    if change.from > day { return false }
    unchanged = Model {
      id: model.id,
      name: model.name,
      practice_days: model.limit_on(change.from.plus(-1)),
      limit_changes: [],
    }

    as_before = Evidence { ..evidence, model: unchanged }
    model.routes.any(route => evidence.can_use(route, day) and as_before.meets(route, day))
  })

  changes.max_by(it => it.from)
}

fn has_practised(evidence: Evidence, first: Day, last: Day) -> Bool {
  routes =
    evidence.model.routes.filter(it => evidence.can_use(it, last) and evidence.meets(it, last))
  evidence.credits.any(it => first <= it.day <= last)
    or evidence.installer.certificates.any(
      it => first <= it.issued <= last and routes.any(route => evidence.is_practice(it, route))
    )
}
