// The frame round every screen.
import icons { Icon }
import router
import ./parts/vessel_art { Outlines }

pub view Layout(children: view()) {
  live section = router.segments().first() else ""

  <div class="shell">
    <header>
      <a class="brand" href="/"><Icon name={icons.barrel}/>"What Is in This Barrel"</a>
      <nav>
        <a href="/" aria-current={if @section == "" { "page" }}>
          <Icon name={icons.warehouse}/>"Cellar"
        </a>
      </nav>
    </header>
    <main>children()</main>
    <Outlines/>
  </div>
}
