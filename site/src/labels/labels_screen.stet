// Each label, with the bottlings that bear it and the wines that could.
import icons { Icon }
import locale
import ../forms/label_form { LabelForm }
import ../layout { Layout }
import ../parts/verdicts { Verdict }
import ../rules/label { Label }
import ../store
import ../words

pub view LabelsScreen() at "/labels" in Layout {
  var is_adding = false

  <title>"Labels · What Is in This Barrel"</title>
  <header>
    <hgroup>
      <h1>"Labels"</h1>
      <p>"Set the percentages that your market asks for, and every wine is tested against them."</p>
    </hgroup>
    <button on.click={@is_adding = true}><Icon name={icons.plus}/>"Add a label"</button>
  </header>
  if store.book.labels.is_empty() {
    <p class="empty">"There are no labels yet. Add one to see which wines could bear it."</p>
  }
  <div class="panels">
    for label in store.book.labels { <LabelCard label={label}/> }
  </div>
  if @is_adding {
    <LabelForm key="new" saved={none} on.close={@is_adding = false}/>
  }
}

view LabelCard(label: Label) {
  var is_editing = false
  live bottled = store.history.stops.filter(
    stop => stop.place is :bottles(bottling) and bottling.label_id == label.id
  )
  live eligible = store.history.wines().filter(wine => label.holds_for(wine.blend))

  <article class="panel">
    <div class="paper">
      <Icon name={icons.mountain_snow}/>
      <h2>{label.name}</h2>
      for at, stated in label.claims key at {
        <p>
          <small>
            if stated.minimum < 100 { "at least " } "{locale.number(stated.minimum)}%"
          </small>
          {words.fruit(stated.fruit)}
        </p>
      }
    </div>
    <button aria-label="Edit {label.name}" on.click={@is_editing = true}>
      <Icon name={icons.pencil}/>"Edit"
    </button>
    if not @bottled.is_empty() {
      <div>
        <h3>"Bottled with it"</h3>
        <ul class="list">
          for stop in @bottled {
            <li>
              <div><a href="/stops/{stop.id}">{words.place(stop.place)}</a></div>
              <Verdict holds={label.holds_for(stop.latest().blend)}/>
            </li>
          }
        </ul>
      </div>
    }
    <div class="eligible">
      <h3>"Could be bottled with it now"</h3>
      if @eligible.is_empty() { <p>"No wine in the cellar meets every claim."</p> }
      <ul class="list">
        for wine in @eligible {
          <li>
            <div><a href="/stops/{wine.stop_id}">{wine.vessel.name}</a></div>
            {words.liters(wine.held)}
          </li>
        }
      </ul>
    </div>
  </article>
  if @is_editing {
    <LabelForm key={label.id} saved={copy label} on.close={@is_editing = false}/>
  }
}
