// What the job form holds, which may not be a whole job yet.
import ../rules/days { Day }
import ../rules/records { InstallerId, Job, JobId, ModelId, Name, Register }
import ./typed_fields { Typed }

pub data JobFields {
  id: JobId,
  number: Text,
  day: Typed<Day>,
  model: ModelId? = none,
  site: Text = "",
  fitters: List<InstallerId> = [],
  supervisor: InstallerId? = none,
  is_done: Bool = false,
  // The return visit that the form opened on, if it's for one. Only its day, crew and completed
  // mark can be changed.
  visit: Job? = none,
}

pub fn JobFields.from_job(job: Job) -> JobFields {
  Job { id, number, day, model, site, fitters, supervisor, is_done, return_to } = job
  visit = if return_to is none { none } else { some(job) }
  JobFields { id, number, day: :value(day), model, site, fitters, supervisor, is_done, visit }
}

// A return visit follows its job as that is now, even if another tab has just corrected it.
pub fn JobFields.visit_in(self, register: Register) -> Job? {
  visit = try @visit
  job = register.job(visit.return_to else panic("it's a return visit")) else return visit
  visit.following(job)
}

pub fn JobFields.job(self, register: Register) -> Job? {
  day = try @day.required()
  if @visit_in(register) is some(visit) {
    return Job { ..visit, day, fitters: @fitters, supervisor: @supervisor, is_done: @is_done }
  }

  Job {
    id: @id,
    number: try Name.of(@number.trim()),
    day,
    model: try @model,
    site: @site.trim(),
    fitters: @fitters,
    supervisor: @supervisor,
    is_done: @is_done,
  }
}

// Carries on the firm's own numbering, in the series of the job that was added last.
pub fn next_number(numbers: [Text]) -> Text {
  (prefix, digits) = split_number(numbers.last() else return "J-1")
  series = numbers.map(it => split_number(it)).filter(it => it.0.equals_no_case_ascii(prefix))
  highest = series.filter_map(it => it.1.to_int()).max() else 0
  "{prefix}{(highest + 1).zero_pad(digits.size)}"
}

// Splits off the digits at the end, though no more than an Int can count past.
fn split_number(number: Str) -> (Text, Text) {
  after_letters = (number.bytes.find_last_where(byte => not byte.is_digit()) else -1) + 1
  start = max(after_letters, number.size - 15)
  (number.first_bytes(start), number.bytes[start..].utf8_lossy())
}

expect next_number([]) == "J-1" and next_number(["Café"]) == "Café1"
expect next_number(["J-900", "WO/0041", "WO/0007"]) == "WO/0042"
