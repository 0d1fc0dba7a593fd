// The form that adds vessels, or changes or retires one.
import locale
import time { Date }
import ../language
import ../rules/entry { Vessel, VesselKind }
import ../rules/names { first_taken }
import ../rules/refusal { Refusal }
import ../store
import ../words
import ./figure { Figure }
import ./form_dialog { FormDialog }
import ./liters_field { LitersField }
import ./numbering { numbered_names }
import ./typed { Mistake, check_unchanged, needed, tidy_name }

// `saved` is none for a new vessel.
pub view VesselForm(saved: Vessel?, on.close) {
  var original = saved
  var id = saved?.id else store.new_id()
  var name: Text = saved?.name else ""
  var kind = saved?.kind else VesselKind.barrel
  var capacity =
    saved.map(vessel => Figure.of(vessel.capacity, language.notation)) else Figure.blank()
  var last_day = saved?.last_day
  var count: Int? = 1
  var problem: Text? = none

  fn put() {
    names = numbered_names(needed(tidy_name(@name), "Name the vessel."), @count)
    check_names(names, @id)
    check_not_after_today(@last_day)
    first = Vessel {
      id: @id,
      name: names[0],
      kind: @kind,
      capacity: if @capacity.is_blank() { @kind.usual_capacity } else { @capacity.volume() },
      last_day: @last_day,
    }

    rest = names[1..].map(next => Vessel { ..first, id: store.new_id(), name: next })
    opened = copy @original
    store.change(book => {
      check_unchanged(opened, book.vessel(first.id), "vessel")
      book.put_vessel(first)
      book.add_vessels(rest)
    })

    on.close()
  }

  fn save() {
    put() catch failure {
      @problem = match failure {
        Mistake(mistake) => mistake.message
        Refusal(refused) => explain(refused)
      }
    }
  }

  fn remove() {
    removed = @id
    store.change(book => book.remove_vessel(removed)) catch _ {
      @problem = "This vessel has entries, so it can't be removed."
      return
    }

    on.close()
  }

  <FormDialog
    title={if saved is none { "Add a vessel" } else { "Edit this vessel" }}
    problem={@problem}
    on.save={save()}
    on.close={on.close()}
  >
    view other_buttons() {
      if saved is not none and not store.book.uses_vessel(@id) {
        <button type="button" class="danger" on.click={remove()}>"Remove"</button>
      }
    }
    <div class="fields">
      <label>"Name" <input value={edit @name}/></label>
      if saved is none {
        <label>"How many" <input inputmode="numeric" value={edit @count}/></label>
      }
    </div>
    if @count is some(2..) {
      <p class="muted">"The number at the end of the name counts up, as in B-09, B-10."</p>
    }
    <div class="fields">
      <label>
        "Kind"
        <select value={edit @kind}>
          for choice in VesselKind.all { <option value={choice.name}>{choice.title}</option> }
        </select>
      </label>
      <LitersField
        title="Capacity in liters"
        placeholder={language.notation.write(@kind.usual_capacity)}
        figure={edit @capacity}
      />
    </div>
    if saved is not none {
      <label>"Last day" <input type="date" value={edit @last_day}/></label>
      <small class="muted">
        "A last day retires this vessel. Clear the date to bring it back."
      </small>
    }
  </FormDialog>
}

fn explain(refused: Refusal) -> Text {
  match refused.problem {
    :after_last_day(_, _) => "Its latest entry is on {locale.date(refused.entry.date)},"
      + " so its last day can't be before that."
    :left_in_retired(_, held) =>
      "It still holds {words.liters(held)}. Record where that went before you retire it."
    else => words.refusal(store.book, refused)
  }
}

fn check_not_after_today(last_day: Date?) {
  today = locale.local_date(Clock.now()) else time.date(Clock.now())
  if last_day is some(day) and day > today {
    fail Mistake { message: "Its last day can't be after today." }
  }
}

fn check_names(names: [Text], own_id: Int) {
  others = store.book.vessels.filter(vessel => vessel.id != own_id)
  taken = first_taken(names, others.map(vessel => vessel.name)) else return
  if names.size == 1 { fail Mistake { message: "Another vessel has that name." } }
  fail Mistake { message: "Another vessel has the name {taken}, so none was added." }
}
