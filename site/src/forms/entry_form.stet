// The form that records an entry, or corrects one.
import locale
import text_search
import widgets/combobox
import ../language
import ../rules/entry { BottleSize }
import ../rules/levels { Levels }
import ../rules/names { known_names }
import ../rules/origin { Facet }
import ../rules/refusal { Refusal }
import ../store
import ../words
import ./entry_draft { EntryDraft, Kind }
import ./figure { Figure }
import ./form_dialog { FormDialog }
import ./liters_field { LitersField }
import ./recording { confirm_and_record }
import ./typed { Mistake }
import ./vessel_field { VesselField }
import ./when_fields { WhenFields }

var opened: EntryDraft? = none

pub fn new_draft(kind: Kind) -> EntryDraft {
  EntryDraft { id: store.new_id(), kind, date: locale.local_date(Clock.now()) }
}

pub fn open(draft: EntryDraft) { @opened = draft }

pub fn open_saved(id: Int) {
  if store.book.entry(id) is some(entry) { open(EntryDraft.of(entry, language.notation)) }
}

fn close() { @opened = none }

pub view EntryDialog() {
  if @opened is some(draft) { <EntryForm key={draft.id} start={draft}/> }
}

view EntryForm(start: EntryDraft) {
  var draft = start
  var problem: Text? = none

  // The levels follow only the entry's timing, so that the book isn't added up at every key.
  live timing = @draft.timing()
  live levels = @timing.levels_before(store.book)

  task forget_problem {
    restart on @draft

    @problem = none
  }

  action save() {
    skip if running

    await record(copy @draft) catch failure {
      @problem = match failure {
        Mistake(mistake) => mistake.message
        Refusal(refused) => words.refusal(store.book, refused, own_id: start.id)
      }
    }
  }

  <FormDialog
    title={if start.original is none { "Record cellar work" } else { "Correct this entry" }}
    problem={@problem}
    on.save={save()}
    on.close={close()}
  >
    <div class="segmented" role="group" aria-label="Kind of work">
      for kind in Kind.all {
        <button
          type="button"
          aria-pressed={kind == @draft.kind}
          autofocus={kind == start.kind}
          on.click={@draft.kind = kind}
        >
          {kind.title}
        </button>
      }
    </div>
    <WhenFields timing={@timing} date={edit @draft.date} turn={edit @draft.turn}/>
    if @draft.kind == :pressing { <OriginFields draft={edit @draft}/> }
    <div class="fields">
      if @draft.kind.draws {
        <VesselField title="From" date={@timing.date} levels={@levels} id={edit @draft.from}/>
      }
      if @draft.kind.pours {
        <VesselField title="Into" date={@timing.date} levels={@levels} id={edit @draft.into}/>
      }
    </div>
    if @draft.kind == :bottling { <BottlingFields draft={edit @draft}/> }
    <AmountFields levels={@levels} draft={edit @draft}/>
    <label>"Note" <input placeholder="Optional" value={edit @draft.note}/></label>
  </FormDialog>
}

fn record(draft: EntryDraft) {
  await confirm_and_record(draft.timing(), (edit book) => draft.save_in(edit book), close)
}

view OriginFields(edit draft: EntryDraft) {
  <div class="fields">
    <NameField facet={:field} name={edit @draft.field}/>
    <NameField facet={:grape} name={edit @draft.grape}/>
    <label>
      "Harvest year"
      <input
        inputmode="numeric"
        placeholder={@draft.date.map(date => "{date.year}")}
        value={@draft.shown_year()}
        on.input={@draft.year = :written(value)}
      />
    </label>
  </div>
}

view NameField(facet: Facet, edit name: Text) {
  live offered = known_names(store.book, facet).filter(known => text_search.contains(known, @name))

  <label>
    {facet.title}
    <combobox.Combobox
      text={@name}
      options={@offered}
      no_options=""
      on.input={@name = value}
      on.pick={@name = value}
    >
      view row(known) { {known} }
    </combobox.Combobox>
  </label>
}

view BottlingFields(edit draft: EntryDraft) {
  <div class="fields">
    <label>"Name of the bottling" <input value={edit @draft.name}/></label>
    <label>
      "Label"
      <select value={edit @draft.label_id}>
        <option value="">"None yet"</option>
        for label in store.book.labels { <option value="{label.id}">{label.name}</option> }
        if @draft.label_id is some(id) and store.book.label(id) is none {
          <option value="{id}">"A removed label"</option>
        }
      </select>
    </label>
  </div>
}

view AmountFields(levels: Levels?, edit draft: EntryDraft) {
  live most = if levels is some(then) { @draft.most_possible(store.book, then) } else { none }

  fn use_most() {
    liters = @most else return
    if @draft.kind == :bottling {
      @draft.bottles = @draft.size.count_in(liters)
    } else {
      @draft.liters = Figure.of(liters, language.notation)
    }
  }

  <div class="fields">
    if @draft.kind == :bottling {
      <label>
        "Size"
        <select value={edit @draft.size}>
          for size in BottleSize.all { <option value={size.name}>{size.title}</option> }
        </select>
      </label>
      <label>"Bottles" <input inputmode="numeric" value={edit @draft.bottles}/></label>
    } else {
      <LitersField title="Liters" figure={edit @draft.liters}/>
    }
    <button type="button" disabled={@most is none} on.click={use_most()}>
      "As much as possible"
    </button>
  </div>
}
