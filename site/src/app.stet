// Each screen has a file in views/, and is drawn inside views/frame.stet.
import calls { CallError }
import site
import widgets/dialog
import ./office
import ./rules/changes
import ./rules/records { Register }
import ./sample
import ./saved
import ./views/at_risk
import ./views/board
import ./views/courses
import ./views/frame { Frame }
import ./views/history
import ./views/installers
import ./views/jobs
import ./views/models
import ./views/saved_views

const config = site.Config { language: "en-GB" }

// A new register is only stored if it came from a checked change, or if someone agreed to replace
// the old one with the sample, an empty one, or a valid backup that has nothing done in the future.
claim before office.store(next, _) {
  changes.apply returned (next.register)
    or (dialog.confirm returned true
      and (sample.firm returned (next.register)
        or next.register == Register()
        or (saved.read returned (next) and changes.future_records(next.register, _) returned [])))
}

// Nor is one stored without a look at what's in the browser. Text that can't be read is only
// overwritten if someone has agreed to that.
claim before office.store(_, _) {
  office.catch_up() returned none
    or (office.catch_up() returned some(:unreadable) and dialog.confirm returned true)
}

// Nothing goes round `store` but Undo and Redo. The saved views have a slot of their own.
claim never uses Storage.set except [
  office.store,
  office.undo_change,
  office.redo_change,
  saved_views.SavedViews,
]

view NotFound(error: CallError) at else in Frame {
  <title>"Not found"</title>
  <main class="flow">
    <h1>{error.message}</h1>
    <p><a href="/">"Go to the board"</a></p>
  </main>
}
