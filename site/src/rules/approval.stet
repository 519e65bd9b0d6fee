// When one installer may fit one model alone. ledger.stet decides which of their jobs count.
import ./days { Day }
import ./records { Certificate, Course, CourseId, Installer, JobId, Model, Route }

pub type Role = trainee | alone | supervisor

// Why a trainee's supervised job adds nothing toward a route.
pub type RepeatKind =
  // It may be the same installation as another job that day, which counts.
  | same_day
  // It's a return visit to a job that they've already been supervised on.
  | follow_up
  // It's a new job that may be that day's follow-up, entered again.
  | follow_up_again

// `original` is the job that counts in its place.
pub data Repeat { kind: RepeatKind, original: JobId }

// A job that counts for someone. Every credit is practice, and a trainee's is a supervised job too,
// unless it repeats one.
pub data Credit {
  job: JobId,
  day: Day,
  role: Role,
  // The job's `site_key`.
  site: Text? = none,
  return_to: JobId? = none,
  repeat: Repeat? = none,
}

pub fn Credit.counts_toward_routes(self) -> Bool { @role == :trainee and @repeat is none }

pub fn Credit.is_follow_up(self) -> Bool { @repeat?.kind is some(:follow_up) }

// Whether it may be another of that day's jobs entered again, and so isn't even new practice.
pub fn Credit.is_duplicate(self) -> Bool { @repeat?.kind is some(:same_day | :follow_up_again) }

// The job that counts for this one, which is itself unless it's a repeat.
pub fn Credit.original(self) -> JobId { @repeat?.original else @job }

// Whether this is a later visit to a job that the trainee was supervised on in `other`.
pub fn Credit.goes_back_to(self, other: Credit) -> Bool {
  other.role == :trainee and other.day < @day and @return_to == (other.return_to else other.job)
}

// Whether nothing in this job's day or site tells it from `other`.
pub fn Credit.may_be_same_as(self, other: Credit) -> Bool {
  other.day == @day and (@site is none or @site == other.site)
}

// Everything that an approval rests on.
pub data Evidence {
  installer: read Installer,
  model: read Model,
  courses: [Course],
  credits: [Credit],
}

pub fn Evidence.is_approved(self, day: Day) -> Bool {
  not @installer.has_left_by(day)
    and @model.routes.any(route => @can_use(route, day) and @meets(route, day))
}

pub fn Evidence.can_use(self, route: Route, day: Day) -> Bool {
  route.is_open_on(day) or @keeps(route, day)
}

pub fn Evidence.keeps(self, route: Route, day: Day) -> Bool {
  last = route.last_day else return false
  last < day <= (route.kept_until() else day) and route.has_opened_by(last) and @meets(route, last)
}

pub fn Evidence.meets(self, route: Route, day: Day) -> Bool {
  route.courses.all(course => @installer.holds(course, day))
    and @supervised_jobs(day) >= route.supervised_jobs
    and @is_in_practice(route, day)
}

// A job only counts from the next day, so no approval can rest on a job that rests on it.
pub fn Evidence.supervised_jobs(self, day: Day) -> Int {
  @credits.count(credit => credit.counts_toward_routes() and credit.day < day)
}

pub fn Evidence.is_in_practice(self, route: Route, day: Day) -> Bool {
  limit = @model.limit_on(day) else return true
  @credits.any(credit => credit.day < day and day.days_since(credit.day) <= limit)
    or @installer.certificates.any(
      it => @is_practice(it, route) and it.issued <= day and day.days_since(it.issued) <= limit
    )
}

// Renewing a classroom certificate mustn't bring back an approval that lapsed for lack of practice.
pub fn Evidence.is_practice(self, certificate: Certificate, route: Route) -> Bool {
  route.courses.has(certificate.course) and @is_hands_on(certificate.course)
}

pub fn Evidence.is_hands_on(self, course: CourseId) -> Bool {
  @courses.any(it => it.id == course and it.is_hands_on)
}

// Nobody works alone without a certificate that every route asks for, however many jobs they've
// done.
pub proof fn no_approval_without_the_certificate(evidence: Evidence, course: CourseId, day: Day) {
  require every route in evidence.model.routes { route.courses.has(course) }
  require every it in evidence.installer.certificates {
    it.course != course or day < it.issued or (it.expires is some(last) and last < day)
  }

  claim not evidence.is_approved(day)
}

// Nobody works alone if all of their jobs and courses were too long ago, or are still to come.
pub proof fn no_approval_without_recent_practice(evidence: Evidence, limit: Int, day: Day) {
  require evidence.model.limit_on(day) == limit
  require every it in evidence.credits { not (Int(day) - limit <= Int(it.day) < Int(day)) }
  require every it in evidence.installer.certificates {
    not (Int(day) - limit <= Int(it.issued) <= Int(day))
  }

  claim not evidence.is_approved(day)
}
