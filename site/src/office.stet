// The register as this browser has saved it, and all that follows from it.
import browser
import json
import locale
import storage
import extra/undo { History }
import widgets/toasts
import ./calendar
import ./effects
import ./rules/changes { Change, Record }
import ./rules/checks
import ./rules/findings { Findings }
import ./rules/records { Installer, Register }
import ./sample
import ./saved { Entry, Saved }
import ./words

const storage_key = "register"

// Why a save would erase something in the browser that this tab isn't showing.
pub table Obstacle | message: Str {
  unreadable       | "Nothing can be saved, since the register in this browser can't be read. Download it from the Board, and then restore a backup or start again."
  overtaken        | "Another tab has saved since this one failed to, so nothing more can be saved here. Download a backup from History, and then reload."
}

var first_visit = Saved { register: sample.firm(calendar.today), is_sample: true }

var steps = History<Saved>.new(max_steps: 50)

// Undo restores a whole earlier register, so it's forgotten as soon as another tab saves.
live slot = storage.slot(
  storage_key,
  @first_visit,
  from_text: saved.from_text,
  area: :unsent,
  on.outside_change: forget_undo(),
)

// A slot whose save has failed stops following the browser. So this is what the browser held when
// the two last agreed, and anything else there is another tab's work.
var agreed_text = ""
var is_overtaken = false

pub live obstacle: Obstacle? = if @is_overtaken {
  :overtaken
} else if @is_unreadable {
  :unreadable
} else {
  none
}

pub live register = @slot.value.register
pub live is_sample = @slot.value.is_sample
pub live is_unreadable = @slot.is_unreadable

// Whether the sample stands in for unreadable text. An open tab keeps its last good register.
pub live is_stand_in = @is_unreadable and @slot.found is none

pub live is_unsaved = @slot.has_failed
pub live history = @slot.value.history
pub live installers_by_name = by_name(@register.installers)
pub live findings = Findings(@register, calendar.today)

pub live at_risk = @findings.at_risk(@register.jobs)

// A saved register with some of these still opens, since it may be the clock that's wrong.
pub live future_records = changes.future_records(@register, calendar.today)

// The ledgers that the chosen date is read from.
pub live ledgers = if calendar.is_forecast { @findings.forecast } else { @findings.recorded }

pub live can_undo = @steps.can_undo()
pub live can_redo = @steps.can_redo()

// router.ask_before_leaving would ask at each link too, even the one that leads to a backup.
task guard_unsaved_changes {
  run while @is_unsaved

  window.on_beforeunload(event => event.prevent_default())
  await until not @is_unsaved
}

// A form picks its id when it opens, so sending it twice adds one record, and two tabs don't clash.
pub fn new_id() -> Int { Random.below(1 << 48) }

// Every write begins here. It takes in what other tabs have saved, or says why nothing may be
// written.
pub fn catch_up() -> Obstacle? {
  @slot.read_again()
  text = saved_text()
  if not @is_unsaved { @agreed_text = text }
  @is_overtaken = text != @agreed_text
  @obstacle
}

// Changes nothing if it fails, with an Obstacle or with a Refusal of a change that makes no sense.
pub fn commit(change: Change, seen: Record?) {
  if catch_up() is some(found) { fail found }
  next = changes.apply(@register, change, seen, calendar.today)
  if next == @register { return }
  summary = words.change(@register, change)
  entry = Entry { at: Clock.now(), summary, effects: effects.between(@register, @findings, next) }
  store(@slot.value.after(next, entry), summary)
}

// The stand-in is no use as a backup, but someone may be able to mend the text.
pub fn backup() -> Text {
  if @is_stand_in { saved_text() } else { json.encode(@slot.value) }
}

pub fn saved_text() -> Text { Storage.get(:unsent, storage_key) else "" }

pub fn store(next: Saved, message: Text) {
  // Any other register would be turned away at the next visit.
  proved require checks.is_valid(next.register)

  if not @is_stand_in { @steps.record(@slot.value) }
  @slot.set(next)

  // The slot only overwrites unreadable text if it has room for a copy. Someone has already agreed
  // to lose that text.
  if @is_unsaved and @is_unreadable {
    _ = Storage.set(:unsent, storage_key, none)
    @agreed_text = saved_text()
    @slot.set(next)
  }

  if @is_unsaved or not @can_undo { offer_undo.stop() } else { offer_undo(message) }
}

// Each toast takes the last one's place, so its button can only undo the change that it names.
action offer_undo(message: Text) {
  restart if running

  if await toasts.show_with_button(message, "Undo this") { undo_change() }
}

pub fn report(found: Obstacle) { toasts.show(found.message, kind: :error) }

pub fn undo_change() {
  if catch_up() is some(found) { return report(found) }
  var value = copy @slot.value
  if @steps.undo(edit value) { @slot.set(value) }
  offer_undo.stop()
}

pub fn redo_change() {
  if catch_up() is some(found) { return report(found) }
  var value = copy @slot.value
  if @steps.redo(edit value) { @slot.set(value) }
}

fn forget_undo() {
  @steps.clear()
  offer_undo.stop()
}

fn by_name(take installers: List<Installer>) -> List<Installer> {
  locale.sort_by(edit installers, it => it.name)
  installers
}
