// What the job form holds, which may not be a whole job yet.
import ../rules/days { Day }
import ../rules/records { InstallerId, Job, JobId, ModelId, Name, Register }
import ./typed_fields { Typed }

pub data JobFields {
  id: JobId,
  number: Text,
  day: Typed<Day>,
  model: ModelId? = none,
  site: Text = "",
  fitters: List<InstallerId> = [],
  supervisor: InstallerId? = none,
  is_done: Bool = false,
  return_to: JobId? = none,
}

pub fn JobFields.from_job(take job: Job) -> JobFields {
  Job { id, number, day, model, site, fitters, supervisor, is_done, return_to } = take job
  JobFields { id, number, day: :value(day), model, site, fitters, supervisor, is_done, return_to }
}

pub fn JobFields.job(self) -> Job? {
  // A visit's aren't typed, and have to stay just as its job has them.
  (number, site) = if @return_to is none {
    (@number.trim(), @site.trim())
  } else {
    (@number[..], @site[..])
  }

  Job {
    id: @id,
    number: try Name.of(number),
    day: try @day.required(),
    model: try @model,
    site,
    fitters: @fitters,
    supervisor: @supervisor,
    is_done: @is_done,
    return_to: @return_to,
  }
}

// A return visit shows its job as that is now, even if another tab has just corrected it.
pub fn JobFields.as_in(self, register: Register) -> JobFields {
  id = @return_to else return self
  job = register.job(id) else return self
  JobFields { ..self, number: job.number, model: job.model, site: job.site }
}

// Carries on the firm's own numbering, in the series of the job that was added last.
pub fn next_number(numbers: [Text]) -> Text {
  (prefix, digits) = split_number(numbers.last() else return "J-1")
  series = numbers.map(it => split_number(it)).filter(it => it.0.equals_no_case_ascii(prefix))
  highest = series.filter_map(it => it.1.to_int()).max() else 0
  "{prefix}{(highest + 1).zero_pad(digits.size)}"
}

// Splits off the digits at the end, though no more than an Int can count past.
fn split_number(number: Str) -> (Text, Text) {
  after_letters = (number.bytes.find_last_where(byte => not byte.is_digit()) else -1) + 1
  start = max(after_letters, number.size - 15)
  (number.first_bytes(start), number.bytes[start..].utf8_lossy())
}

expect next_number([]) == "J-1" and next_number(["Café"]) == "Café1"
expect next_number(["J-900", "WO/0041", "WO/0007"]) == "WO/0042"
