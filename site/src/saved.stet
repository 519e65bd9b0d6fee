// All that the page keeps about a firm.
import json { Json }
import ./effects { Effect }
import ./rules/checks { Fault }
import ./rules/days { Day }
import ./rules/records { Register }

// A browser only has a few megabytes for a site, and the register needs most of them.
pub const max_entries = 200

// A change that was made, and what the recheck found at the time.
pub data Entry { at: Moment, summary: Text, effects: List<Effect> }

// The history has its newest entry first.
pub data Saved { register: Register, is_sample: Bool = false, history: List<Entry> = [] }

pub Saved is Json

pub fn Saved.after(self, register: Register, entry: Entry) -> Saved {
  claim result.register == register and result.is_sample == @is_sample
  claim result.history.size == min(@history.size + 1, 200) and result.history[0] == entry
  claim every at in 1..result.history.size { result.history[at] == @history[at - 1] }

  var history: List<Entry> = [entry] + @history
  history.truncate(max_entries)
  Saved { register, is_sample: @is_sample, history }
}

// Why text isn't a saved register.
pub type Problem = not_a_register | unreadable_date | refused(Fault)

// Text may have been edited by hand, so it's checked as after any change. Its dates aren't held
// against today's here, or a wrong clock would hide the saved register. Restore does that itself.
pub fn read(text: Str) -> Saved fails Problem {
  claim if succeeds { checks.is_valid(result.register) }

  // `decode` would skip a byte-order mark. The page saves none, and a file's has already gone.
  if text.starts_with("\u{feff}") { fail Problem.not_a_register }
  found = json.decode<Saved>(text) catch error {
    // When a type turns a value down, the reason is that type's `misfit`.
    if "{error.reason}" == Day.misfit { fail Problem.unreadable_date }
    fail Problem.not_a_register
  }

  if checks.main_fault(found.register) is some(fault) { fail Problem.refused(fault) }
  found
}

// What Restore tells the office, beyond that the file isn't a valid backup.
pub fn Problem.reason(self) -> Text? {
  match self {
    :unreadable_date => "Every date has to be from 1980 to 2099."
    :refused(fault) if fault.is_in_visit =>
      "One of its return visits is refused. {fault.refusal.message}"
    :refused(fault) if fault.refusal.restore_gives => "{fault.refusal.message}"
    :refused(_) | :not_a_register => none
  }
}

// The same as `read`, for the browser's own copy, where no reason is given.
pub fn from_text(text: Str) -> Saved? {
  claim if result is some(it) { checks.is_valid(it.register) }

  read(text) catch _ { return none }
}
