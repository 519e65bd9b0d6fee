// Says why a job has the verdict that it has.
import locale
import ./rules/approval { Evidence }
import ./rules/cutoffs
import ./rules/findings { Findings, ledger_for }
import ./rules/ledger { Ledger }
import ./rules/records { Installer, Job, Register }
import ./rules/standing { Standing }
import ./words
import ./rules/days { Day }

// There are no sentences for a job that's in order.
pub fn for_job(register: Register, found: Findings, job: Job) -> List<Text> {
  (recorded, forecast) =
    (ledger_for(found.recorded, job.model), ledger_for(found.forecast, job.model))
  match found.verdict(job) {
    :done | :covered => []
    :overdue => ["Its date has passed, and it counts for nobody until it's marked as done."]
    :irregular => shortfalls(register, recorded, job, :past, found.today)
    :uncovered => shortfalls(register, forecast, job, :future, found.today)
    :dependent => reliance(register, recorded, forecast, job, found.today)
  }
}

table Tense | be: Str   | not_be: Str | have: Str {
  past      | "was"     | "wasn't"    | "had"
  future    | "will be" | "won't be"  | "will have"
}

fn shortfalls(
  register: Register,
  ledger: Ledger,
  job: Job,
  tense: Tense,
  today: Day,
) -> List<Text> {
  is_supervised = job.supervisor is some(supervisor) and ledger.is_approved(supervisor, job.day)
  job.crew().filter_map(person => {
    evidence = ledger.evidence(person)
    installer = evidence.installer
    standing = Standing(evidence, job.day)
    name = if job.supervisor == person { "Supervisor {installer.name}" } else { "{installer.name}" }
    if is_supervised and standing.status != :left { return none }
    shortfall = match standing.status {
      :approved => return none
      :left => "{name} {tense.have} left the firm."
      :training => "{name} {tense.be} in training."
      :lapsed => "{name}'s approval {tense.have} lapsed for lack of practice."
      :expired => "{name}'s {expired_courses(register, installer, standing)} {tense.have} expired."
      :unapproved => "{name} {tense.not_be} approved for this model."
    }

    some(with_causes(shortfall, evidence, job.day, today))
  })
}

fn with_causes(sentence: Text, evidence: Evidence, day: Day, today: Day) -> Text {
  ([sentence] + cutoffs.obstacles(evidence, day, today).map(words.cause)).join(" ")
}

// Names the certificates that have run out, on the nearest route that needs no new course.
fn expired_courses(register: Register, installer: Installer, standing: Standing) -> Text {
  passed = installer.certificates.filter(it => it.issued <= standing.day).map(it => it.course)
  route = standing.routes.first_where(
    it => it.jobs_done >= it.route.supervised_jobs
      and not it.missing_courses.is_empty()
      and it.missing_courses.all(course => passed.has(course))
  ) else panic("an expired standing has a route that was once finished")
  names = route.missing_courses.map(course => words.course(register, course))
  "{locale.list(names)} {if names.size == 1 { "certificate" } else { "certificates" }}"
}

fn reliance(
  register: Register,
  recorded: Ledger,
  forecast: Ledger,
  job: Job,
  today: Day,
) -> List<Text> {
  job.crew()
    .filter(
      person => forecast.is_approved(person, job.day) and not recorded.is_approved(person, job.day)
    )
    .map(person => {
      bookings = forecast.credits_of(person).filter_map(credit => {
        earlier = try register.job(credit.job)
        if earlier.is_expected(today) and earlier.day < job.day and not credit.is_duplicate() {
          some(words.job_name(register, earlier))
        } else {
          none
        }
      })

      sentence = "{words.person(register, person)} will only be approved if earlier work goes ahead: {words.short_list(bookings)}."
      with_causes(sentence, recorded.evidence(person), job.day, today)
    })
}
