// What surrounds every screen.
import icons { Icon }
import router
import widgets/tooltips

pub view Frame(children: view()) {
  <div class="shell side">
    <header class="dark">
      <a class="brand" href="/"><Icon name={icons.zap}/>"Installer Register"</a>
      <nav>
        <NavLink section="" href="/"><Icon name={icons.layout_grid}/>"Board"</NavLink>
        <NavLink section="installers" href="/installers">
          <Icon name={icons.users}/>"Installers"
        </NavLink>
      </nav>
      <small class="muted wide-only">"Saved in this browser"</small>
    </header>
    children()
    <tooltips.Tooltips/>
  </div>
}

view NavLink(section: Str, children: view(), ...a) {
  <a aria-current={if (router.segments().first() else "") == section { "page" }} ...>
    children()
  </a>
}
