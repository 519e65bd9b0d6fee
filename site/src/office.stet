// The register as this browser has saved it, and all that follows from it.
import json { Json }
import locale
import storage
import extra/undo { History }
import widgets/toasts
import ./calendar
import ./rules/changes { Change }
import ./rules/findings { Findings }
import ./rules/records { Installer, Register }
import ./sample
import ./words

data Saved { register: Register, is_sample: Bool }

Saved is Json

var first_visit = Saved { register: sample.firm(calendar.today), is_sample: true }

var history = History<Saved>.new(max_steps: 50)

// Undo restores a whole earlier register, so it's forgotten as soon as another tab saves.
live saved = storage.slot("register", @first_visit, area: :unsent, on.outside_change: forget_undo())

pub live register = @saved.value.register
pub live installers_by_name = by_name(@register.installers)
pub live findings = Findings(@register, calendar.today)

pub live at_risk =
  @register.jobs.filter(job => @findings.verdict(job).is_at_risk).sorted_by(job => job.day)

// The ledgers that the chosen date is read from.
pub live ledgers = if calendar.is_forecast { @findings.forecast } else { @findings.recorded }

pub live can_undo = @history.can_undo()
pub live can_redo = @history.can_redo()

// A form picks its id when it opens, so sending it twice adds one record, and two tabs don't clash.
pub fn new_id() -> Int { Random.below(1 << 48) }

// Fails with a Refusal, and changes nothing, if the change makes no sense.
pub fn commit(change: Change) {
  @saved.read_again()
  next = changes.apply(@register, change, calendar.today)
  store(Saved { ..@saved.value, register: next }, words.change(@register, change))
}

fn store(next: Saved, message: Text) {
  if next == @saved.value { return }
  @history.record(@saved.value)
  @saved.set(next)
  offer_undo(message)
}

// Each toast takes the last one's place, so its button can only undo the change that it names.
action offer_undo(message: Text) {
  restart if running

  if await toasts.show_with_button(message, "Undo this") { undo_change() }
}

pub fn undo_change() {
  var value = copy @saved.value
  if @history.undo(edit value) { @saved.set(value) }
  offer_undo.stop()
}

pub fn redo_change() {
  var value = copy @saved.value
  if @history.redo(edit value) { @saved.set(value) }
}

fn forget_undo() {
  @history.clear()
  offer_undo.stop()
}

fn by_name(take installers: List<Installer>) -> List<Installer> {
  locale.sort_by(edit installers, it => it.name)
  installers
}
