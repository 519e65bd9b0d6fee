// Saving the whole register to a file, and replacing it.
import browser
import icons { Icon }
import uploads
import widgets/dialog
import widgets/menus
import widgets/toasts
import ../calendar
import ../office
import ../rules/changes
import ../rules/checks
import ../rules/records { Register }
import ../sample
import ../saved { Saved }
import ../words

pub view BackupButtons() {
  <div class="row">
    <button on.click={download(office.backup())}>
      <Icon name={icons.download}/>"Download backup"
    </button>
    <uploads.FileButton
      accept=".json"
      multiple={false}
      on.files={for file in value { restore(file) }}
    >
      <Icon name={icons.upload}/>"Restore"
    </uploads.FileButton>
    <menus.Menu class="icon" aria-label="More">
      view label() { <Icon name={icons.ellipsis}/> }
      <menus.MenuItem on.click={start_empty()}>"Start an empty register"</menus.MenuItem>
      <menus.MenuItem on.click={load_sample()}>"Load the sample firm"</menus.MenuItem>
    </menus.Menu>
  </div>
}

// Says so whenever what's on the screen isn't the office's own saved register, or can't be right.
pub view StorageNotice() {
  if office.is_unreadable {
    <div class="alert danger row" role="alert">
      if office.is_stand_in {
        "The register in this browser can't be read, so this is the sample firm."
      } else {
        "The register in this browser can't be read, so this is the last one that could be. Download a backup of it from History."
      }
      <button class="small end" on.click={download(office.saved_text())}>
        "Download what was saved"
      </button>
    </div>
  } else if office.is_sample {
    <div class="alert row">
      "This is a sample firm. Try correcting one of Maya Okafor's certificates, and see who depended on it."
      <button class="small end" on.click={start_empty()}>"Start your own register"</button>
    </div>
  }
  <FutureNotice/>
}

pub view FutureNotice() {
  if office.future_records.is_empty() { return }

  named = words.record_list(office.register, office.future_records)

  <div class="alert warning" role="alert">
    "Some records are completed or issued after today: {named}. "
    if office.future_records.any(it => it is :certificate(_, _)) {
      "A certificate isn't counted until its date of issue. "
    }
    "Correct them, or this computer's date."
  </div>
}

pub view BackupWarning() {
  if office.future_records.is_empty() { return }

  named = words.record_list(office.register, office.future_records)

  <div class="alert warning" role="alert">
    "A backup made now can't be restored until these are corrected or their days arrive, since they're completed or issued after today: {named}."
  </div>
}

fn download(text: Str) {
  Files.download(File([text], "installer-register-{calendar.today}.json"))
}

action restore(file: File) {
  skip if running

  text = await Files.read_text(file) else ""
  found = saved.read(text) catch problem {
    reason = problem.reason().map(it => " {it}") else ""
    toasts.show("That file isn't a valid backup, so nothing was changed.{reason}", kind: :error)
    return
  }

  future = changes.future_records(found.register, calendar.today)
  if future.is_empty() {
    await replace_register(found, "this backup")
  } else {
    named = words.record_list(found.register, future)
    toasts.show(
      "Nothing was changed, since that backup has records completed or issued after today: {named}.",
      kind: :error,
    )
  }
}

action start_empty() {
  skip if running

  await replace_register(Saved { register: Register() }, "an empty one")
}

action load_sample() {
  skip if running

  // Its days are counted from the clock's.
  register = sample.firm(calendar.today)
  checks.check(register) catch refusal {
    toasts.show(refusal.message, kind: :error)
    return
  }

  await replace_register(Saved { register, is_sample: true }, "the sample firm")
}

fn replace_register(next: Saved, name: Str) {
  proved require checks.is_valid(next.register)

  is_unreadable = office.catch_up() is some(:unreadable)
  detail = if is_unreadable {
    "What's saved now can't be read, and will be lost unless you've downloaded it. The register will have {contents(next.register)}."
  } else {
    "It has {contents(office.register)} now, and will have {contents(next.register)}."
  }

  title = "Replace the register with {name}?"
  if not await dialog.confirm(title, detail, accept: "Replace", is_destructive: true) { return }

  // Another tab may have saved while the question was open.
  if office.catch_up() is some(found) and not (found == :unreadable and is_unreadable) {
    return office.report(found)
  }

  office.store(next, "Replaced the register with {name}")
}

fn contents(register: Register) -> Text {
  installers = register.installers.size.with_noun("installer", "installers")
  visits = register.jobs.count(it => it.return_to is not none)
  jobs = (register.jobs.size - visits).with_noun("job", "jobs")
  if visits == 0 { return "{installers} and {jobs}" }
  "{installers}, {jobs} and {visits.with_noun("return visit", "return visits")}"
}
