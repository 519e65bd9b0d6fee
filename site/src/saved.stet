// All that the page keeps about a firm.
import json { Json }
import ./effects { Effect }
import ./rules/checks
import ./rules/records { Register }

// A browser only has a few megabytes for a site, and the register needs most of them.
pub const max_entries = 200

// A change that was made, and what the recheck found at the time.
pub data Entry { at: Moment, summary: Text, effects: List<Effect> }

// The history has its newest entry first.
pub data Saved { register: Register, is_sample: Bool = false, history: List<Entry> = [] }

pub Saved is Json

pub fn Saved.after(self, register: Register, entry: Entry) -> Saved {
  claim result.register == register and result.is_sample == @is_sample
  claim result.history.size == min(@history.size + 1, 200) and result.history[0] == entry
  claim every at in 1..result.history.size { result.history[at] == @history[at - 1] }

  var history: List<Entry> = [entry] + @history
  history.truncate(max_entries)
  Saved { register, is_sample: @is_sample, history }
}

// Text may have been edited by hand, so it's checked as after any change. Its dates aren't held
// against today's here, or a wrong clock would hide the saved register. Restore does that itself.
pub fn from_text(text: Str) -> Saved? {
  claim if result is some(it) { checks.is_valid(it.register) }

  found = try json.try_decode<Saved>(text)
  checks.check(found.register) catch _ { return none }
  found
}

// What's wrong with the dates or the return visits in text that `from_text` turned away, if that
// was why.
pub fn problem(text: Str) -> Text? {
  found = json.decode<Saved>(text) catch error {
    is_date = "{error.reason}".contains("1980 to 2099")
    return if is_date { some("Every date has to be from 1980 to 2099.") } else { none }
  }

  checks.check(found.register) catch refusal {
    if refusal is :closes_before_open | :keeping_too_short | :overlapping_routes | :repeated_limit {
      return "{refusal.message}"
    }

    jobs = found.register.jobs.filter(it => it.return_to is none)
    checks.check(Register { ..found.register, jobs }) catch _ { return none }
    return "One of its return visits is refused. {refusal.message}"
  }

  none
}
