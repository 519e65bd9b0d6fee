// The fields for dates and numbers. One that's tied straight to an optional var gives none for a
// mistake as well as for a blank, and Stet empties it at a click elsewhere. So forms use these.
import browser
import editing { Draft }
import ../rules/days { Day }
import ../rules/records { JobCount, PracticeDays, max_job_count, max_practice_days }

// What has been typed in one.
pub type Typed<T> = blank | unreadable | value(T)

pub fn typed<T>(take value: T?) -> Typed<T> {
  if take value is some(it) { :value(it) } else { :blank }
}

// `found` is what was read from a field that isn't blank.
fn filled<T>(take found: T?) -> Typed<T> {
  if take found is some(it) { :value(it) } else { :unreadable }
}

fn Typed.within<T, U>(self, range: fn(T) -> U?) -> Typed<U> {
  match self {
    :blank => :blank
    :unreadable => :unreadable
    :value(it) => filled(range(it))
  }
}

// For a field that has to be filled in.
pub fn Typed.required<T: Copy>(self) -> T? {
  if self is :value(it) { copy it } else { none }
}

// For one that may be blank. `try` leaves just if it can't be read.
pub fn Typed.optional<T: Copy>(self) -> T?? {
  if self is :unreadable { none } else { some(@required()) }
}

pub view DateField(label: Str, edit day: Typed<Day>, hint: Str = "", ...input) {
  // A mistake is only in the field, so one that's drawn afresh is blank.
  var text = @day.required()?.text() else ""

  // A date that's half typed or doesn't exist has no text, and may come with no input event.
  fn read(event: EventHandle) {
    field =
      browser.event_of(event)?.target?.as<HTMLInputElement>() else panic("it's the field's event")
    is_blank = @text.is_empty() and not field.validity.bad_input
    found: Typed<Day> = if is_blank { :blank } else { filled(Day.read(@text)) }
    if found != @day { @day = found }
  }

  <label>
    {label}
    <input
      type="date"
      aria-label={label}
      aria-invalid={@day is :unreadable}
      value={edit @text}
      on.mount={if @day is :unreadable { @day = :blank }}
      on.input={read(event.handle)}
      on.keyup={read(event.handle)}
      on.blur={read(event.handle)}
      ...
    />
    if @day is :unreadable { <Problem text="Enter a real date from 1980 to 2099."/> }
    if not hint.is_empty() { <small>{hint}</small> }
  </label>
}

pub view LimitField(edit days: Typed<PracticeDays>) {
  <NumberField
    label="Days without practice before approval lapses"
    placeholder="Never lapses"
    start={@days.required()}
    is_unreadable={@days is :unreadable}
    problem="Enter a number of days from 1 to {max_practice_days}."
    on.enter={@days = value.within(it => PracticeDays.of(it))}
  />
}

pub view JobCountField(edit jobs: Typed<JobCount>) {
  <NumberField
    label="Supervised jobs"
    required
    pattern=`.*\S.*`
    start={@jobs.required()}
    is_unreadable={@jobs is :unreadable}
    problem="Enter a number from 0 to {max_job_count}."
    on.enter={@jobs = value.within(it => JobCount.of(it))}
  />
}

view NumberField(
  label: Str,
  start: Int?,
  is_unreadable: Bool,
  problem: Str,
  on.enter: Typed<Int>,
  ...input,
) {
  var draft: Draft<Int?> = Draft.of(start)

  <label>
    {label}
    <input
      inputmode="numeric"
      aria-label={label}
      aria-invalid={is_unreadable}
      value={edit @draft}
      on.input={on.enter(if @draft.is_on() { filled(@draft.value()) } else { :blank })}
      ...
    />
    if is_unreadable { <Problem text={problem}/> }
  </label>
}

view Problem(text: Str) {
  <small class="field-error" role="status">{text}</small>
}
