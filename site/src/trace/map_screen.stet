// Every wine's journey in one picture.
import ../layout { Layout }
import ../parts/colors { Legend }
import ../store
import ./trail_map { TrailMap }

pub view MapScreen() at "/map" in Layout {
  <title>"Map · What Is in This Barrel"</title>
  <header>
    <hgroup>
      <h1>"From vines to bottles"</h1>
      <p>"Every pressing, blend and top-up in the book. Pick a stop to follow just its wine."</p>
    </hgroup>
  </header>
  <section class="panel" aria-label="Map">
    if store.book.entries.is_empty() {
      <p class="empty">"The map begins with the first pressing."</p>
    } else {
      <Legend/>
      <TrailMap key="all" start={none}/>
    }
  </section>
}
