// What someone still needs, on each route to an approval.
import ./approval { Evidence }
import ./days { Day }
import ./records { CourseId, Route }

pub data Progress {
  route: Route,
  missing_courses: List<CourseId>,
  jobs_done: Int,
  // This includes the one job that brings back someone who only lacks practice.
  jobs_needed: Int,
}

// Each course and each supervised job is one step.
pub fn Progress.steps(self) -> Int { @missing_courses.size + @jobs_needed }

pub fn along(evidence: Evidence, route: Route, day: Day) -> Progress {
  claim result.route == route
  claim result.steps() >= 0 and (result.steps() == 0) == evidence.meets(route, day)

  missing_courses = route.courses.filter(course => not evidence.installer.holds(course, day))
  jobs_done = evidence.supervised_jobs(day)
  needs_practice = not evidence.is_in_practice(route, day)
    and not missing_courses.any(course => evidence.is_hands_on(course))
  jobs_needed = max(route.supervised_jobs - jobs_done, if needs_practice { 1 } else { 0 })
  Progress { route, missing_courses, jobs_done, jobs_needed }
}

// Each of the model's routes, nearest first. A course costs more than a job, so the route with
// fewer courses left wins a tie.
pub fn by_distance(evidence: Evidence, day: Day) -> List<Progress> {
  claim result.size == evidence.model.routes.size
  claim every route in evidence.model.routes {
    any it in result { it.route == route }
  }

  claim every other in result { result[0].steps() <= other.steps() }

  evidence.model.routes
    .map(route => along(evidence, route, day))
    .sorted_by(it => (it.steps(), it.missing_courses.size))
}
