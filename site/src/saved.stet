// All that the page keeps about a firm.
import json { Json }
import ./effects { Effect }
import ./rules/checks
import ./rules/records { Register }

// A browser only has a few megabytes for a site, and the register needs most of them.
pub const max_entries = 200

// A change that was made, and what the recheck found at the time.
pub data Entry { at: Moment, summary: Text, effects: List<Effect> }

// The history has its newest entry first.
pub data Saved { register: Register, is_sample: Bool = false, history: List<Entry> = [] }

pub Saved is Json

pub fn Saved.after(self, register: Register, entry: Entry) -> Saved {
  var history: List<Entry> = [entry] + @history
  history.truncate(max_entries)
  Saved { register, is_sample: @is_sample, history }
}

// Text may have been edited by hand, so it gets the same checks as any change.
pub fn from_text(text: Str) -> Saved? {
  found = try json.try_decode<Saved>(text)
  checks.check(found.register) catch _ { return none }
  found
}
