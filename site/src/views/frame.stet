// What surrounds every screen.
import icons { Icon }
import router

pub view Frame(children: view()) {
  live section = router.segments().first() else ""

  <div class="shell side">
    <header>
      <a class="brand" href="/"><Icon name={icons.zap}/>"Installer Register"</a>
      <nav>
        <a href="/" aria-current={if @section == "" { "page" }}>
          <Icon name={icons.layout_grid}/>"Board"
        </a>
      </nav>
    </header>
    children()
  </div>
}
