// What can be done with a vessel from its own screen.
import icons { Icon }
import widgets/menus
import ../forms/entry_draft { EntryDraft, Kind }
import ../forms/entry_form
import ../forms/vessel_form { VesselForm }
import ../rules/entry { Vessel }

pub view VesselButtons(vessel: Vessel, has_wine: Bool) {
  var is_editing = false

  fn begin(kind: Kind) {
    draft = entry_form.new_draft(kind)
    entry_form.open(
      if kind == :top_up {
        EntryDraft { ..draft, into: vessel.id }
      } else {
        EntryDraft { ..draft, from: vessel.id }
      }
    )
  }

  <div class="row">
    <button class="ghost" on.click={@is_editing = true}>"Edit vessel"</button>
    if has_wine {
      <a class="button" href="/bench?into={vessel.id}">
        <Icon name={icons.flask_conical}/>"What can be added?"
      </a>
      <menus.Menu>
        view label() { "Work on this wine" <Icon name={icons.chevron_down}/> }
        for kind in Kind.all if kind.draws {
          <menus.MenuItem on.click={begin(kind)}>{kind.title}</menus.MenuItem>
        }
      </menus.Menu>
    }
  </div>
  if @is_editing {
    <VesselForm key={vessel.id} saved={vessel} on.close={@is_editing = false}/>
  }
}
