// Firms made from a seed, in which everything varies: courses, models, limits and routes with
// their dates, leavers, sites, bookings and return visits. They have few people and days, so that
// their records often interact.
import random { Rng }
import ./days { Day }
import ./fixtures { day }
import ./records {
  Certificate, CertificateId, Course, CourseId, Installer, InstallerId, Job, JobId, Keeping,
  LimitChange, LimitChangeId, Model, ModelId, PracticeDays, Register, Route, RouteId,
}

const course_count = 3
const installer_count = 5
const first_day = day("2027-02-14")
const busy_days = 24

// This is a page test's today too.
pub const today = day("2027-03-01")

// From before the first record until every certificate and approval that can end has done so.
pub const all_days: List<Day> = List.filled_by(2 * busy_days + 2, at => first_day.plus(at - 1))

pub fn random_firm(seed: u32) -> Register {
  var rng = random.new(seed), firm = Register()
  for id in 0..course_count {
    firm.courses.push(Course {
      id: CourseId(id),
      name: "Course {id}",
      is_hands_on: rng.chance(0.6),
    })
  }

  for id in 0..=rng.below(3) { firm.models.push(random_model(edit rng, id)) }
  for id in 0..installer_count { firm.installers.push(random_installer(edit rng, id)) }
  for id in 0..rng.below(90) { firm.jobs.push(random_job(edit rng, id, firm)) }
  for edit model in firm.models {
    if rng.chance(0.6) { draw_dates(edit rng, edit model) }
  }

  if rng.chance(0.6) { add_visits(edit rng, edit firm) }
  firm
}

// The same firm with one certificate, model, job or model's dates redrawn, or one last day set.
pub fn corrected(take firm: Register, seed: u32) -> Register {
  var rng = random.stream(seed, 1)
  edit installer = firm.installers[rng.below(installer_count)]
  match rng.below(7) {
    0 | 1 if not installer.certificates.is_empty() => {
      at = rng.below(installer.certificates.size)
      installer.certificates[at] = random_certificate(edit rng, at)
    }
    2 if not firm.jobs.is_empty() => {
      at = rng.below(firm.jobs.size)
      redraw_job(edit rng, at, edit firm)
    }
    3 => installer.last_day = random_day(edit rng)
    4 | 5 => {
      at = rng.below(firm.models.size)
      draw_dates(edit rng, edit firm.models[at])
    }
    else => {
      at = rng.below(firm.models.size)
      firm.models[at] = random_model(edit rng, at)
    }
  }

  firm
}

pub fn random_day(edit rng: Rng) -> Day { first_day.plus(rng.below(busy_days)) }

fn random_model(edit rng: Rng, id: Int) -> Model {
  var model = Model { id: ModelId(id), name: "Model {id}" }
  if rng.chance(0.75) { model.practice_days = 1 + rng.below(8) }
  route_count = if rng.chance(0.05) { 0 } else { 1 + rng.below(3) }
  for at in 0..route_count { model.routes.push(random_route(edit rng, at)) }
  model
}

fn draw_dates(edit rng: Rng, edit model: Model) {
  for edit route in model.routes {
    (one, other) = (random_day(edit rng), random_day(edit rng))
    route.first_day = if rng.chance(0.3) { some(min(one, other)) } else { none }
    route.last_day = if rng.chance(0.5) { some(max(one, other)) } else { none }
    route.keeping = if route.last_day is some(last) {
      random_keeping(edit rng, last)
    } else {
      :for_good
    }
  }

  model.limit_changes.clear()
  for id in 0..rng.below(4) {
    change = random_limit_change(edit rng, id)
    if model.limit_changes.all(it => it.from != change.from) { model.limit_changes.push(change) }
  }
}

pub fn random_keeping(edit rng: Rng, last: Day) -> Keeping {
  match rng.below(3) {
    0 => :for_good
    1 => :through(last.plus(rng.below(8)))
    else => :not_at_all
  }
}

pub fn random_limit_change(edit rng: Rng, id: Int) -> LimitChange {
  practice_days = if rng.chance(0.75) { PracticeDays.of(1 + rng.below(8)) } else { none }
  LimitChange { id: LimitChangeId(id), from: random_day(edit rng), practice_days }
}

// A model's first route usually needs no supervisor, or nobody would ever be approved.
pub fn random_route(edit rng: Rng, id: Int) -> Route {
  supervised_jobs = if id == 0 and rng.chance(0.9) { 0 } else { rng.below(4) }
  var courses = List<CourseId>()
  for course in 0..course_count {
    if rng.chance(0.4) { courses.push(CourseId(course)) }
  }

  if courses.is_empty() and supervised_jobs == 0 { courses.push(CourseId(rng.below(course_count))) }
  Route { id: RouteId(id), name: "Route {id}", courses, supervised_jobs }
}

fn random_installer(edit rng: Rng, id: Int) -> Installer {
  var installer = Installer { id: InstallerId(id), name: "Fitter {id}" }
  if rng.chance(0.2) { installer.last_day = random_day(edit rng) }
  for at in 0..rng.below(6) {
    installer.certificates.push(random_certificate(edit rng, at))
  }

  // Some have one that's issued after today, as if under a wrong clock.
  if rng.chance(0.4) {
    installer.certificates.push(Certificate {
      id: CertificateId(installer.certificates.size),
      course: CourseId(rng.below(course_count)),
      issued: today.plus(1 + rng.below(4)),
    })
  }

  installer
}

fn random_certificate(edit rng: Rng, id: Int) -> Certificate {
  issued = first_day.plus(rng.below(today.days_since(first_day) + 1))
  expires = if rng.chance(0.5) { some(issued.plus(rng.below(busy_days))) } else { none }
  Certificate { id: CertificateId(id), course: CourseId(rng.below(course_count)), issued, expires }
}

// Most past jobs are done, and a few later ones are marked so, as if under a wrong clock. Many
// share the day and model of the job before, and often its crew too.
fn random_job(edit rng: Rng, id: Int, firm: Register) -> Job {
  var people = List.filled_by(installer_count, at => InstallerId(at))
  rng.shuffle(edit people)
  var job = Job {
    id: JobId(id),
    number: "J{id}",
    day: random_day(edit rng),
    model: ModelId(rng.below(firm.models.size)),
    site: random_site(edit rng, id),
    fitters: people[1..2 + rng.below(2)],
    supervisor: if rng.chance(0.65) { some(people[0]) } else { none },
    is_done: false,
  }

  if id > 0 and rng.chance(0.35) {
    previous = firm.jobs[id - 1]
    (job.day, job.model) = (previous.day, previous.model)
    if rng.chance(0.5) {
      (job.fitters, job.supervisor) = (previous.fitters, previous.supervisor)
    }
  }

  job.is_done = rng.chance(if job.day <= today { 0.85 } else { 0.05 })
  job
}

// A visit keeps its job and its day. A job that has visits keeps its day, and they follow it.
fn redraw_job(edit rng: Rng, at: Int, edit firm: Register) {
  (was, drawn) = (copy firm.jobs[at], random_job(edit rng, at, firm))
  firm.jobs[at] = drawn
  if was.return_to is not none {
    firm.jobs[at] = Job { ..was, fitters: drawn.fitters, supervisor: drawn.supervisor }
  } else if firm.jobs.any(it => it.return_to == was.id) {
    firm.jobs[at].day = was.day
    for edit visit in firm.jobs {
      if visit.return_to == was.id { (visit.model, visit.site) = (drawn.model, drawn.site) }
    }
  }
}

// Some jobs get a visit or a few, in no order, and often with the same crew. Some visits have a new
// job beside them, which may be the same one.
fn add_visits(edit rng: Rng, edit firm: Register) {
  for job in copy firm.jobs {
    var days: List<Day> = []
    while rng.chance(0.5) {
      drawn = random_job(edit rng, firm.jobs.size, firm)
      if drawn.day <= job.day or days.has(drawn.day) { continue }
      days.push(drawn.day)
      crew = if rng.chance(0.6) { job } else { drawn }
      visit = Job {
        ..job,
        id: drawn.id,
        day: drawn.day,
        fitters: crew.fitters,
        supervisor: crew.supervisor,
        is_done: drawn.is_done,
        return_to: job.id,
      }

      firm.jobs.push(visit)
      if rng.chance(0.4) {
        Job { id, number, site, .. } = random_job(edit rng, firm.jobs.size, firm)
        named = if rng.chance(0.5) { site } else { "" }
        firm.jobs.push(Job { ..visit, id, number, site: named, return_to: none })
      }
    }
  }
}

// There are only two sites. Each job spaces its own differently, so that none would be refused.
fn random_site(edit rng: Rng, id: Int) -> Text {
  if rng.chance(0.3) { return " ".repeat(rng.below(2)) }
  "{1 + rng.below(2)}{" ".repeat(id)}{if rng.chance(0.5) { "Mill Lane" } else { "MILL lane" }}"
}
