// Lays out timelines for drawing: a lane of bars and marks for each, on one scale of days.
import time
import ./rules/approval { Credit, Evidence }
import ./rules/days { Day }
import ./rules/standing { Status }

pub const days_before = 540
pub const days_after = 270

pub data Scale { first: Day, last: Day }

pub data Bar { key first: Day, last: Day?, status: Status }

pub data Lane { key label: Text, bars: List<Bar>, marks: List<Credit> }

// The scale stays round today, so that it's still while the slider moves, unless `shown` is off it.
pub fn Scale.new(today: Day, shown: Day) -> Scale {
  anchor = if -days_before <= shown.days_since(today) <= days_after { today } else { shown }
  Scale { first: anchor.plus(-days_before), last: anchor.plus(days_after) }
}

pub fn Scale.has(self, day: Day) -> Bool { @first <= day <= @last }

// How far across a day begins, as a percentage. A day that's off the scale is put at its edge.
pub fn Scale.percent(self, day: Day) -> F64 {
  length = @last.days_since(@first)
  100.0 * F64(day.days_since(@first).clamp(0, length)) / F64(length)
}

pub fn Scale.quarters(self) -> List<time.Date> {
  @first.date().through(@last.date()).filter(date => date.day == 1 and date.month % 3 == 1)
}

pub fn Lane.new(label: Str, evidence: Evidence, scale: Scale) -> Lane {
  turns = standing.timeline(evidence)
  var bars = List<Bar>()
  for at, turn in turns {
    last = turns.get(at + 1)?.day.plus(-1)
    is_in_view = turn.day <= scale.last and scale.first <= (last else scale.last)
    if is_in_view and turn.status is not :unapproved | :left {
      bars.push(Bar { first: turn.day, last, status: turn.status })
    }
  }

  // A duplicate's mark would only hide that of the job that it repeats.
  marks = evidence.credits.filter(credit => scale.has(credit.day) and not credit.is_duplicate())
  Lane { label, bars, marks }
}
