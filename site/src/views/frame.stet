// What surrounds every screen.
import icons { Icon }
import router
import widgets/dialog
import widgets/toasts
import widgets/tooltips
import ../forms/editor { Editor }
import ../office

pub view Frame(children: view()) {
  <div class="shell side">
    <header class="dark">
      <a class="brand" href="/"><Icon name={icons.zap}/>"Installer Register"</a>
      <nav>
        <NavLink section="" href="/"><Icon name={icons.layout_grid}/>"Board"</NavLink>
        <NavLink section="installers" href="/installers">
          <Icon name={icons.users}/>"Installers"
        </NavLink>
        <NavLink section="jobs" href="/jobs"><Icon name={icons.wrench}/>"Jobs"</NavLink>
        <NavLink section="at-risk" href="/at-risk">
          <Icon name={icons.triangle_alert}/>"At risk"
          if not office.at_risk.is_empty() {
            <span class="badge warning tally">"{office.at_risk.size}"</span>
          }
        </NavLink>
        <NavLink section="models" href="/models"><Icon name={icons.plug_zap}/>"Models"</NavLink>
        <NavLink section="courses" href="/courses"><Icon name={icons.award}/>"Courses"</NavLink>
        <NavLink section="history" href="/history"><Icon name={icons.history}/>"History"</NavLink>
      </nav>
      <div class="row">
        <button
          class="ghost icon"
          aria-label="Undo"
          data-tip="Undo"
          disabled={not office.can_undo}
          on.click={office.undo_change()}
        >
          <Icon name={icons.undo_2}/>
        </button>
        <button
          class="ghost icon"
          aria-label="Redo"
          data-tip="Redo"
          disabled={not office.can_redo}
          on.click={office.redo_change()}
        >
          <Icon name={icons.redo_2}/>
        </button>
        if office.is_unsaved { <a class="badge danger" href="/history">"Not saved"</a> }
        if office.is_unreadable { <a class="badge danger" href="/">"Can't be read"</a> }
      </div>
    </header>
    children()
    <Editor/>
    <dialog.ConfirmDialog/>
    <toasts.ToastList/>
    <tooltips.Tooltips/>
  </div>
}

view NavLink(section: Str, children: view(), ...a) {
  <a aria-current={if (router.segments().first() else "") == section { "page" }} ...>
    children()
  </a>
}
