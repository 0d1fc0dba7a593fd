// The form that sets a label's claims and their percentages.
import icons { Icon }
import text_search
import widgets/combobox { MultiSelect, Option }
import ../rules/book { Book }
import ../rules/label { Claim, Label }
import ../rules/names { known_names, known_spelling }
import ../rules/origin { Facet, Fruit }
import ../rules/units { Percent }
import ../store
import ./form_dialog { FormDialog }
import ./typed { Mistake, check_unchanged, needed, tidy_name }

data ClaimDraft {
  key id: Int,
  facet: Facet = :grape,
  names: List<Text> = [],
  minimum: Percent? = 85,
}

fn drafts_of(label: Label?) -> List<ClaimDraft> {
  claims = label?.claims else return [ClaimDraft { id: 0 }]
  List.filled_by(claims.size, id => {
    Claim { fruit, minimum } = claims[id]
    ClaimDraft { id, facet: fruit.facet, names: fruit.names, minimum }
  })
}

fn ClaimDraft.to_claim(self, book: Book) -> Claim {
  known = known_names(book, @facet)
  names = Set.of(@names.filter_map(name => known_spelling(try tidy_name(name), known))).keys()
  if names.is_empty() {
    fail Mistake { message: "A claim needs at least one {@facet.name}." }
  }

  if @facet == :year and names.any(name => name.size != 4 or name.parse_digits(10) is none) {
    fail Mistake { message: "Write each year in full, as in 2025." }
  }

  minimum = needed(@minimum, "Give each claim a percentage.")
  Claim { fruit: Fruit { facet: @facet, names }, minimum }
}

// `saved` is none for a new label.
pub view LabelForm(saved: Label?, on.close) {
  var original = saved
  var id = saved?.id else store.new_id()
  var name: Text = saved?.name else ""
  var claims = drafts_of(saved)
  var problem: Text? = none

  fn save() {
    tidied = needed(tidy_name(@name), "Name the label.")
    label = Label {
      id: @id,
      name: tidied,
      claims: @claims.map(draft => draft.to_claim(store.book)),
    }

    opened = copy @original
    store.change(book => {
      check_unchanged(opened, book.label(label.id), "label")
      book.put_label(label)
    })

    on.close()
  }

  fn remove() {
    removed = @id
    store.change(book => book.remove_label(removed)) catch _ {
      @problem = "A bottling has this label, so it can't be removed."
      return
    }

    on.close()
  }

  <FormDialog
    title={if saved is none { "Add a label" } else { "Edit this label" }}
    problem={@problem}
    on.save={save() catch mistake { @problem = mistake.message }}
    on.close={on.close()}
  >
    view other_buttons() {
      if saved is not none {
        <button type="button" class="danger" on.click={remove()}>"Remove"</button>
      }
    }
    <label>"Name" <input value={edit @name}/></label>
    for at, row in @claims {
      <ClaimFields
        title="claim {at + 1}"
        draft={edit @claims[at]}
        can_remove={@claims.size > 1}
        on.remove={@claims.retain(other => other.id != row.id)}
      />
    }
    <div>
      <button type="button" on.click={@claims.push(ClaimDraft { id: store.new_id() })}>
        <Icon name={icons.plus}/>"Add a claim"
      </button>
    </div>
  </FormDialog>
}

fn options(names: [Text]) -> List<Option> { names.map(name => Option { value: name, label: name }) }

// MultiSelect's Enter picks its first option, unless an arrow key has moved to another. So the
// first is what's typed, even if that's nothing, and the style sheet hides it. It has no value,
// since MultiSelect would leave it out if it had that of a name that's chosen already.
fn offers(known: [Text], chosen: [Text], typed: Str) -> List<Option> {
  found = known.filter(name => text_search.contains(name, typed) and not chosen.has(name))
  if found.is_empty() { return [] }
  [Option { value: "", label: known_spelling(typed, known) }] + options(found)
}

fn names_of(chosen: [Option]) -> List<Text> {
  Set.of(chosen.filter_map(option => tidy_name(option.label))).keys()
}

view ClaimFields(title: Str, edit draft: ClaimDraft, can_remove: Bool, on.remove) {
  var search = ""
  live offered = offers(known_names(store.book, @draft.facet), @draft.names, @search)

  <div class="claim">
    <span class="input">
      "At least"
      <input aria-label="Percent for {title}" inputmode="decimal" value={edit @draft.minimum}/>
      "%"
    </span>
    <select aria-label="Subject of {title}" value={edit @draft.facet} on.change={@draft.names = []}>
      for facet in Facet.all {
        <option value={facet.name}>"from these {facet.name}s"</option>
      }
    </select>
    <button
      type="button"
      class="ghost icon"
      aria-label="Remove {title}"
      disabled={not can_remove}
      on.click={on.remove()}
    >
      <Icon name={icons.trash_2}/>
    </button>
    <div class="names">
      <MultiSelect
        aria-label="Names for {title}"
        allows_custom={true}
        no_options=""
        chosen={options(@draft.names)}
        options={@offered}
        on.search={@search = value}
        on.change={@draft.names = names_of(value)}
      >
        view row(option) {
          <span class.as-typed={option.value.is_empty()}>{option.label}</span>
        }
      </MultiSelect>
    </div>
  </div>
}
