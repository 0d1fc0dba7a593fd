// The frame round every screen.
import icons { Icon }
import router
import widgets/dialog
import widgets/toasts
import widgets/tooltips
import ./forms/entry_form
import ./forms/round_form
import ./parts/vessel_art { Outlines }
import ./store

pub view Layout(children: view()) {
  <div class="shell">
    <header>
      <a class="brand" href="/"><Icon name={icons.barrel}/>"What Is in This Barrel"</a>
      <nav>
        <NavLink href="/" icon={icons.warehouse}>"Cellar"</NavLink>
        <NavLink href="/map" icon={icons.waypoints}>"Map"</NavLink>
        <NavLink href="/bench" icon={icons.flask_conical}>"Bench"</NavLink>
        <NavLink href="/labels" icon={icons.tag}>"Labels"</NavLink>
        <NavLink href="/book" icon={icons.book_open}>"Book"</NavLink>
      </nav>
      <Tools/>
    </header>
    <main>
      if store.is_unreadable {
        <p class="alert danger" role="alert">
          "The book that's saved in this browser couldn't be read, so this is the sample. "
          "On the Book screen, you can open a copy, or download the damaged book to be mended."
        </p>
      }
      if store.has_save_failed {
        <p class="alert danger" role="alert">
          "This browser couldn't save your latest changes. "
          "Download a copy from the Book screen before you leave."
        </p>
      }
      children()
    </main>
    <Outlines/>
    <entry_form.EntryDialog/>
    <round_form.RoundDialog/>
    <dialog.ConfirmDialog/>
    <toasts.ToastList/>
    <tooltips.Tooltips/>
  </div>
}

view Tools() {
  fn record() {
    entry_form.open(
      entry_form.new_draft(if store.book.entries.is_empty() { :pressing } else { :transfer })
    )
  }

  <div class="row tools">
    <button
      class="ghost icon"
      aria-label="Undo"
      data-tip="Undo"
      disabled={not store.can_undo}
      on.click={store.undo_change()}
    >
      <Icon name={icons.undo_2}/>
    </button>
    <button
      class="ghost icon"
      aria-label="Redo"
      data-tip="Redo"
      disabled={not store.can_redo}
      on.click={store.redo_change()}
    >
      <Icon name={icons.redo_2}/>
    </button>
    <button
      aria-label="Round"
      data-tip="Fill, top up or empty many vessels at once"
      disabled={store.book.vessels.size < 2}
      on.click={round_form.open_new()}
    >
      <Icon name={icons.list_checks}/><span class="wide-only">"Round"</span>
    </button>
    <button class="primary" disabled={store.book.vessels.is_empty()} on.click={record()}>
      <Icon name={icons.plus}/>"Record"
    </button>
  </div>
}

view NavLink(href: Href, icon: icons.Drawing, children: view()) {
  is_current = router.url.cut('?').0 == href.text()

  <a href={href} aria-current={if is_current { "page" }}>
    <Icon name={icon}/>children()
  </a>
}
