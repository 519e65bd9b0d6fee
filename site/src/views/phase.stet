// Whether a route or a limit applies today. They're listed in this order.
import ../rules/days { Day }

pub table Phase | label: Str | tone: Literal {
  current       | "Current"  | "success"
  coming        | "Coming"   | "primary"
  past          | "Past"     | ""
}

pub fn Phase.new(first: Day?, last: Day?, today: Day) -> Phase {
  if today < (first else today) {
    :coming
  } else if (last else today) < today {
    :past
  } else {
    :current
  }
}

pub view PhaseBadge(phase: Phase) {
  <span class="badge {phase.tone}">{phase.label}</span>
}
