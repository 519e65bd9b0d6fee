// The register as this browser has saved it, and all that follows from it.
import json
import locale
import storage
import extra/undo { History }
import widgets/toasts
import ./calendar
import ./effects
import ./rules/changes { Change, Record }
import ./rules/findings { Findings }
import ./rules/records { Installer, Register }
import ./sample
import ./saved { Entry, Saved }
import ./words

const storage_key = "register"

var first_visit = Saved { register: sample.firm(calendar.today), is_sample: true }

var steps = History<Saved>.new(max_steps: 50)

// Undo restores a whole earlier register, so it's forgotten as soon as another tab saves.
live slot = storage.slot(
  storage_key,
  @first_visit,
  from_text: saved.from_text,
  area: :unsent,
  on.outside_change: forget_undo(),
)

pub live register = @slot.value.register
pub live is_sample = @slot.value.is_sample
pub live is_unreadable = @slot.is_unreadable
pub live is_unsaved = @slot.has_failed
pub live history = @slot.value.history
pub live installers_by_name = by_name(@register.installers)
pub live findings = Findings(@register, calendar.today)

pub live at_risk = @findings.at_risk(@register.jobs)

// A saved register with some of these still opens, since it may be the clock that's wrong.
pub live future_records = changes.future_records(@register, calendar.today)

// The ledgers that the chosen date is read from.
pub live ledgers = if calendar.is_forecast { @findings.forecast } else { @findings.recorded }

pub live can_undo = @steps.can_undo()
pub live can_redo = @steps.can_redo()

// A form picks its id when it opens, so sending it twice adds one record, and two tabs don't clash.
pub fn new_id() -> Int { Random.below(1 << 48) }

// Fails with a Refusal, and changes nothing, if the change makes no sense.
pub fn commit(change: Change, seen: Record?) {
  @slot.read_again()
  next = changes.apply(@register, change, seen, calendar.today)
  if next == @register { return }
  summary = words.change(@register, change)
  entry = Entry { at: Clock.now(), summary, effects: effects.between(@register, @findings, next) }
  store(@slot.value.after(next, entry), summary)
}

// If what's saved can't be read, this is that text as it stands, so that someone can mend it.
pub fn backup() -> Text {
  if @is_unreadable and Storage.get(:unsent, storage_key) is some(text) {
    text
  } else {
    json.encode(@slot.value)
  }
}

pub fn store(next: Saved, message: Text) {
  @steps.record(@slot.value)
  @slot.set(next)
  if @is_unsaved { offer_undo.stop() } else { offer_undo(message) }
}

// Each toast takes the last one's place, so its button can only undo the change that it names.
action offer_undo(message: Text) {
  restart if running

  if await toasts.show_with_button(message, "Undo this") { undo_change() }
}

// Reading again finds a save that another tab has only just made, which leaves nothing to undo.
pub fn undo_change() {
  @slot.read_again()
  var value = copy @slot.value
  if @steps.undo(edit value) { @slot.set(value) }
  offer_undo.stop()
}

pub fn redo_change() {
  @slot.read_again()
  var value = copy @slot.value
  if @steps.redo(edit value) { @slot.set(value) }
}

fn forget_undo() {
  @steps.clear()
  offer_undo.stop()
}

fn by_name(take installers: List<Installer>) -> List<Installer> {
  locale.sort_by(edit installers, it => it.name)
  installers
}
