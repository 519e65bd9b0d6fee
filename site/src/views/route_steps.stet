// One route as a checklist.
import icons { Icon }
import ../calendar
import ../office
import ../rules/days { Day }
import ../rules/progress { Progress }
import ../rules/records { CourseId, Installer }
import ../words

pub view RouteSteps(installer: Installer, progress: Progress) {
  asked = progress.route.supervised_jobs

  <ul class="steps">
    for course in progress.route.courses {
      <Step
        is_done={not progress.missing_courses.has(course)}
        title={words.course(office.register, course)}
      >
        {course_state(installer.as_of(calendar.today), course, calendar.day)}
      </Step>
    }
    if asked > 0 {
      <Step is_done={progress.jobs_done >= asked} title="Supervised jobs">
        for at in 0..asked {
          <span class="pip" class.is-done={at < progress.jobs_done}></span>
        }
        "{min(progress.jobs_done, asked)} of {asked}"
      </Step>
    }
    if progress.jobs_done >= asked and progress.jobs_needed > 0 {
      refreshers = progress.refreshers.map(it => words.course(office.register, it))
      <Step is_done={false} title="Recent practice">
        "needs 1 supervised job"
        if not refreshers.is_empty() { ", or to retake {refreshers.join(" or ")}" }
      </Step>
    }
  </ul>
}

view Step(is_done: Bool, title: Str, children: view()) {
  <li class.is-done={is_done}>
    <Icon name={if is_done { icons.circle_check } else { icons.circle }}/>
    <span class="title">{title}</span>
    <small>children()</small>
  </li>
}

fn course_state(installer: Installer, course: CourseId, day: Day) -> Text {
  passed = installer.certificates.filter(it => it.course == course and it.issued <= day)
  if passed.any(it => it.expires is none) { return "held" }
  last = passed.filter_map(it => it.expires).max() else return "to take"
  if last < day { "to renew, expired {words.date(last)}" } else { "held until {words.date(last)}" }
}
