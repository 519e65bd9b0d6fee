// A small firm for the tests to build on. Its one model has two routes: an assessment, or the
// basics course and two supervised jobs. Approval lapses after 100 days without practice.
import ./days { Day }
import ./records {
  Certificate, CertificateId, Course, CourseId, Installer, InstallerId, Job, JobId, LimitChange,
  LimitChangeId, Model, ModelId, PracticeDays, Register, Route,
}

pub const ann = InstallerId(1)
pub const ben = InstallerId(2)
pub const cal = InstallerId(3)
pub const basics = CourseId(1)
pub const assessment = CourseId(2)
pub const volt = ModelId(1)

pub fn day(text: Str) -> Day { Day.read(text) else panic("a test's date is valid") }

pub fn small_firm() -> Register {
  routes: List<Route> = [
    Route { id: 1, name: "Assessed", courses: [assessment], supervised_jobs: 0 },
    Route { id: 2, name: "On the job", courses: [basics], supervised_jobs: 2 },
  ]
  Register {
    courses: [
      Course { id: basics, name: "Basics" },
      Course { id: assessment, name: "Assessment", is_hands_on: true },
    ],
    models: [Model { id: volt, name: "Volt", practice_days: 100, routes }],
    installers: [
      Installer { id: ann, name: "Ann" },
      Installer { id: ben, name: "Ben" },
      Installer { id: cal, name: "Cal" },
    ],
    jobs: [],
  }
}

pub fn certify(
  edit firm: Register,
  person: InstallerId,
  course: CourseId,
  issued: Str,
  expires: Str? = none,
) {
  for edit installer in firm.installers {
    if installer.id != person { continue }
    id = CertificateId(installer.certificates.size + 1)
    installer.certificates.push(Certificate {
      id,
      course,
      issued: day(issued),
      expires: expires.map(day),
    })
  }
}

// Adds a job on the Volt. Jobs are numbered J1, J2 and so on.
pub fn add_job(
  edit firm: Register,
  date: Str,
  fitters: [InstallerId],
  supervisor: InstallerId? = none,
  is_done: Bool = true,
  site: Str = "",
) {
  number = firm.jobs.size + 1
  firm.jobs.push(Job {
    id: JobId(number),
    number: "J{number}",
    day: day(date),
    model: volt,
    site,
    fitters,
    supervisor,
    is_done,
  })
}

// Adds a return visit to the job with this id.
pub fn add_visit(
  edit firm: Register,
  id: Int,
  date: Str,
  fitters: [InstallerId],
  supervisor: InstallerId? = none,
  is_done: Bool = true,
) {
  job = copy (firm.job(JobId(id)) else panic("a test's job is in its firm"))
  firm.jobs.push(Job {
    ..job,
    id: JobId(firm.jobs.size + 1),
    day: day(date),
    fitters,
    supervisor,
    is_done,
    return_to: job.id,
  })
}

pub fn change_limit(edit firm: Register, from: Str, practice_days: PracticeDays?) {
  id = LimitChangeId(firm.models[0].limit_changes.size + 1)
  firm.models[0].limit_changes.push(LimitChange { id, from: day(from), practice_days })
}

// Generated firms have three people and a dozen days, so that their records often interact.
pub type Person = Int where 1 <= it <= 3
pub type DayOfMonth = Int where 1 <= it <= 12

pub type Event =
  | pass(person: Person, is_assessment: Bool, issued: DayOfMonth, expires: DayOfMonth?)
  | job(date: DayOfMonth, fitter: Person, mate: Person?, supervisor: Person?, site: Bool?)
  | leave(person: Person, date: DayOfMonth)

pub fn january(date: Int) -> Text { "2027-01-{date.zero_pad(2)}" }

// Ann starts out approved, and approval lapses after only four days.
pub fn firm_after(events: [Event]) -> Register {
  var firm = small_firm()
  firm.models[0].practice_days = 4
  certify(edit firm, ann, assessment, january(1))
  for event in events {
    match event {
      :pass(person, is_assessment, issued, expires) => {
        course = if is_assessment { assessment } else { basics }
        certify(
          edit firm,
          InstallerId(person),
          course,
          january(issued),
          january(max(issued, expires else 31)),
        )
      }
      :job(date, fitter, mate, supervisor, site) => {
        fitters = [InstallerId(fitter), InstallerId(mate else fitter)]
        add_job(
          edit firm,
          january(date),
          fitters,
          supervisor.map(it => InstallerId(it)),
          site: site.map(it => "Site {it}") else "",
        )
      }
      :leave(person, date) => firm.installers[person - 1].last_day = day(january(date + 6))
    }
  }

  firm
}
