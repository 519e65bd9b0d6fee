// Each screen has a file in views/, and is drawn inside views/frame.stet.
import calls { CallError }
import site
import ./views/at_risk
import ./views/board
import ./views/courses
import ./views/frame { Frame }
import ./views/history
import ./views/installers
import ./views/jobs
import ./views/models

const config = site.Config { language: "en-GB" }

view NotFound(error: CallError) at else in Frame {
  <title>"Not found"</title>
  <main class="flow">
    <h1>{error.message}</h1>
    <p><a href="/">"Go to the board"</a></p>
  </main>
}
