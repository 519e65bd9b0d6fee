// What a route's dates mean for someone who's on it.
import ../rules/days { Day }
import ../rules/progress { Progress }
import ../words

// Nobody has progress on a closed route unless they keep it.
pub view KeptBadge(progress: Progress, day: Day) {
  if not progress.route.has_closed_by(day) { return }

  <span class="badge kept">
    if progress.route.kept_until() is some(last) {
      "Kept through {words.date(last)}"
    } else {
      "Kept for good"
    }
  </span>
}

pub view JobDeadline(progress: Progress, day: Day) {
  last = progress.last_day_for_jobs(day) else return
  event = if progress.route.has_closed_by(day) { "its keeping ends" } else { "the route closes" }

  <p class="warning deadline">
    "A job is in time until {words.date(last)}, since {event} after {words.date(last.plus(1))}."
  </p>
}
