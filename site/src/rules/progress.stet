// What someone still needs, on each route to an approval.
import ./approval { Evidence }
import ./days { Day }
import ./records { CourseId, Route }

pub data Progress {
  route: Route,
  missing_courses: List<CourseId>,
  jobs_done: Int,
  // This includes the one job that brings back someone who only lacks practice.
  jobs_needed: Int,
  // Passing any of these again would do in place of that one job.
  refreshers: List<CourseId>,
}

// Each course and each supervised job is one step.
pub fn Progress.steps(self) -> Int { @missing_courses.size + @jobs_needed }

// The last day on which a job would still help, if the route will close or its keeping will end. A
// job counts from the next day.
pub fn Progress.last_day_for_jobs(self, day: Day) -> Day? {
  if @jobs_needed == 0 { return none }
  end = if @route.has_closed_by(day) { @route.kept_until() } else { @route.last_day }
  end?.plus(-1)
}

// A course costs more than a job, so the route with fewer courses left wins a tie.
pub spec fn Progress.is_as_near_as(self, other: Progress) -> Bool {
  (courses, other_courses) = (@missing_courses.size, other.missing_courses.size)
  (steps, other_steps) = (courses + @jobs_needed, other_courses + other.jobs_needed)
  steps < other_steps or (steps == other_steps and courses <= other_courses)
}

pub fn along(evidence: Evidence, route: Route, day: Day) -> Progress {
  claim result.route == route
  claim result.steps() >= 0 and (result.steps() == 0) == evidence.meets(route, day)
  claim result.missing_courses == route.courses.filter(it => not evidence.installer.holds(it, day))
  claim result.jobs_done == evidence.supervised_jobs(day)

  // Nobody is asked for more jobs than they lack, or for more than one to end a lapse.
  claim if result.jobs_done < route.supervised_jobs {
    result.jobs_done + result.jobs_needed == route.supervised_jobs
  } else if evidence.is_in_practice(route, day)
      or (any it in result.missing_courses { evidence.is_hands_on(it) }) {
    result.jobs_needed == 0
  } else {
    result.jobs_needed == 1
  }

  missing_courses = route.courses.filter(course => not evidence.installer.holds(course, day))
  jobs_done = evidence.supervised_jobs(day)
  needs_practice = not evidence.is_in_practice(route, day)
    and not missing_courses.any(course => evidence.is_hands_on(course))
  jobs_needed = max(route.supervised_jobs - jobs_done, if needs_practice { 1 } else { 0 })
  is_job_for_practice = needs_practice and jobs_done >= route.supervised_jobs
  refreshers = route.courses.filter(course => is_job_for_practice and evidence.is_hands_on(course))
  Progress { route, missing_courses, jobs_done, jobs_needed, refreshers }
}

// Each route that's open, or that they keep, nearest first.
pub fn by_distance(evidence: Evidence, day: Day) -> List<Progress> {
  spec usable = evidence.model.routes.filter(route => evidence.can_use(route, day))
  claim result.size == usable.size
  claim every route in evidence.model.routes {
    evidence.can_use(route, day) == any it in result { it.route == route }
  }

  claim every other in result { result[0].is_as_near_as(other) }
  claim is_permutation(result, usable.map(route => along(evidence, route, day)))

  evidence.model.routes
    .filter(route => evidence.can_use(route, day))
    .map(route => along(evidence, route, day))
    .sorted_by(it => (it.steps(), it.missing_courses.size))
}
