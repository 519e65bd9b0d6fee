// The register as this browser has saved it, and all that follows from it.
import json { Json }
import locale
import storage
import ./calendar
import ./rules/findings { Findings }
import ./rules/records { Installer, Register }
import ./sample

data Saved { register: Register, is_sample: Bool }

Saved is Json

var first_visit = Saved { register: sample.firm(calendar.today), is_sample: true }

live saved = storage.slot("register", @first_visit, area: :unsent)

pub live register = @saved.value.register
pub live installers_by_name = by_name(@register.installers)
pub live findings = Findings(@register, calendar.today)

// The ledgers that the chosen date is read from.
pub live ledgers = if calendar.is_forecast { @findings.forecast } else { @findings.recorded }

fn by_name(take installers: List<Installer>) -> List<Installer> {
  locale.sort_by(edit installers, it => it.name)
  installers
}
