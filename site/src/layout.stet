// The frame round every screen.
import icons { Icon }
import router
import widgets/tooltips
import ./parts/vessel_art { Outlines }

pub view Layout(children: view()) {
  <div class="shell">
    <header>
      <a class="brand" href="/"><Icon name={icons.barrel}/>"What Is in This Barrel"</a>
      <nav>
        <NavLink href="/" icon={icons.warehouse}>"Cellar"</NavLink>
        <NavLink href="/map" icon={icons.waypoints}>"Map"</NavLink>
      </nav>
    </header>
    <main>children()</main>
    <Outlines/>
    <tooltips.Tooltips/>
  </div>
}

view NavLink(href: Href, icon: icons.Drawing, children: view()) {
  is_current = router.url.cut('?').0 == href.text()

  <a href={href} aria-current={if is_current { "page" }}>
    <Icon name={icon}/>children()
  </a>
}
