// The form that adds a vessel, or changes one.
import ../language
import ../rules/entry { Vessel, VesselKind }
import ../rules/levels { Refusal }
import ../rules/spelling { is_same_name }
import ../store
import ../words
import ./figure { Figure }
import ./form_dialog { FormDialog }
import ./liters_field { LitersField }
import ./typed { Mistake, check_unchanged, needed, tidy_name }

// `saved` is none for a new vessel.
pub view VesselForm(saved: Vessel?, on.close) {
  var original = saved
  var id = saved?.id else store.new_id()
  var name: Text = saved?.name else ""
  var kind = saved?.kind else VesselKind.barrel
  var capacity =
    saved.map(vessel => Figure.of(vessel.capacity, language.notation)) else Figure.blank()
  var problem: Text? = none

  fn put() {
    tidied = needed(tidy_name(@name), "Name the vessel.")
    if store.book.vessels.any(other => other.id != @id and is_same_name(other.name, tidied)) {
      fail Mistake { message: "Another vessel has that name." }
    }

    vessel = Vessel {
      id: @id,
      name: tidied,
      kind: @kind,
      capacity: if @capacity.is_blank() { @kind.usual_capacity } else { @capacity.volume() },
    }

    opened = copy @original
    store.change(book => {
      check_unchanged(opened, book.vessel(vessel.id), "vessel")
      book.put_vessel(vessel)
    })

    on.close()
  }

  fn save() {
    put() catch failure {
      @problem = match failure {
        Mistake(mistake) => mistake.message
        Refusal(refused) => words.refusal(store.book, refused)
      }
    }
  }

  fn remove() {
    removed = @id
    store.change(book => book.remove_vessel(removed)) catch _ {
      @problem = "This vessel has entries, so it can't be removed."
      return
    }

    on.close()
  }

  <FormDialog
    title={if saved is none { "Add a vessel" } else { "Edit this vessel" }}
    problem={@problem}
    on.save={save()}
    on.close={on.close()}
  >
    view other_buttons() {
      if saved is not none and not store.book.uses_vessel(@id) {
        <button type="button" class="danger" on.click={remove()}>"Remove"</button>
      }
    }
    <label>"Name" <input value={edit @name}/></label>
    <div class="fields">
      <label>
        "Kind"
        <select value={edit @kind}>
          for choice in VesselKind.all { <option value={choice.name}>{choice.title}</option> }
        </select>
      </label>
      <LitersField
        title="Capacity in liters"
        placeholder={language.notation.write(@kind.usual_capacity)}
        figure={edit @capacity}
      />
    </div>
  </FormDialog>
}
