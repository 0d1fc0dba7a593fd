// The form that records a round, or corrects one.
import locale
import ../language
import ../rules/entry { Job }
import ../rules/levels { Levels }
import ../rules/sheet { Sheet }
import ../store
import ../words
import ./form_dialog { FormDialog }
import ./liters_field { LitersField }
import ./outlook { Obstacle, Outlook, attempt }
import ./recording { confirm_and_record }
import ./round_draft { RoundDraft }
import ./round_sheet { LabelWarnings, RoundSheet }
import ./ticks { Ticks }
import ./vessel_field { VesselField }
import ./when_fields { WhenFields }

var opened: RoundDraft? = none

pub fn open_new() {
  @opened = RoundDraft {
    id: store.new_id(),
    first_entry_id: store.new_id(),
    job: :fill,
    date: locale.local_date(Clock.now()),
  }
}

pub fn open_saved(id: Int) {
  @opened = RoundDraft.of(store.book, id, store.new_id(), language.notation)
}

fn close() { @opened = none }

pub view RoundDialog() {
  if @opened is some(draft) { <RoundForm key={draft.id} start={draft}/> }
}

table explanation(job: Job) -> Str {
  :fill   => "Each ticked vessel gets all it has room for, until the wine runs out."
  :top_up => "Each ticked vessel ends full. Liters beyond the room in the book are evaporation."
  :empty  => "Each ticked vessel loses its share of the lees, and gives all the rest."
}

view RoundForm(start: RoundDraft) {
  var draft = start
  var problem: Text? = none

  // The cellar follows only the round's timing, so that its wines aren't mixed again at every key.
  live timing = @draft.timing()
  live cellar = @timing.cellar_before(store.book)
  live levels = @cellar?.levels
  live later = @timing.later_entries(store.book)

  // Nor is the round worked out again at every key of its note.
  live unnoted = RoundDraft { ..@draft, note: "" }
  live outlook = Outlook.of(@unnoted, store.book, @levels, @later)

  task forget_problem {
    restart on @draft

    @problem = none
  }

  action save() {
    skip if running

    match copy @outlook {
      :blocked(obstacle) => @problem = obstacle.sentence(store.book)
      :ready(shown) => await attempt(() => record(copy @draft, shown)) catch obstacle {
        @problem = obstacle.sentence(store.book)
      }
    }
  }

  <FormDialog
    title={if start.original.is_empty() { "Record a round" } else { "Correct this round" }}
    problem={@problem}
    on.save={save()}
    on.close={close()}
  >
    <div class="round">
      <div class="stack">
        <div class="segmented" role="group" aria-label="Job">
          for job in Job.all {
            <button
              type="button"
              aria-pressed={job == @draft.job}
              autofocus={job == start.job}
              on.click={@draft.job = job}
            >
              {job.title}
            </button>
          }
        </div>
        <WhenFields timing={@timing} date={edit @draft.date} turn={edit @draft.turn}/>
        <MainFields levels={@levels} draft={edit @draft}/>
        <Ticks
          round_id={start.id}
          date={@timing.date}
          main={@draft.main}
          levels={@levels}
          ticks={edit @draft.ticks}
        />
        <label>"Note" <input placeholder="Optional" value={edit @draft.note}/></label>
      </div>
      <section class="stack outlook" aria-label="What will be saved">
        <h3>"What will be saved"</h3>
        <p class="muted">
          if @unnoted.keeps_liters(store.book) {
            "These liters stay as they were saved, unless you change more than the note."
          } else {
            {explanation(@draft.job)}
          }
        </p>
        if @outlook is :blocked(obstacle) { <ObstacleNotice obstacle={obstacle}/> }
        if @outlook is :ready(sheet) | :blocked(:leaves_wine(sheet, _)) {
          if @cellar is some(before) { <LabelWarnings before={before} entries={sheet.entries}/> }
          <RoundSheet sheet={sheet}/>
        }
      </section>
    </div>
  </FormDialog>
}

fn record(draft: RoundDraft, shown: Sheet) {
  await confirm_and_record(draft.timing(), (edit book) => draft.save_in(edit book, shown), close)
}

view ObstacleNotice(obstacle: Obstacle) {
  match obstacle {
    :unfinished(_) => <p class="empty" role="status">{obstacle.sentence(store.book)}</p>
    :unworkable(_) | :refused(_) => <p class="alert danger" role="status">
      {obstacle.sentence(store.book)}
    </p>
    :leaves_wine(_, found) => <div class="alert danger leftovers" role="status" tabindex="0">
      for at, left in found key at { <p>{words.leftover(left)}</p> }
    </div>
  }
}

view MainFields(levels: Levels?, edit draft: RoundDraft) {
  <div class="fields">
    <VesselField
      title={if @draft.job == :empty { "Into" } else { "From" }}
      date={@draft.date}
      levels={levels}
      id={edit @draft.main}
    />
    match @draft.job {
      :fill => {}
      :top_up => <LitersField title="Total liters used" figure={edit @draft.used}/>
      :empty => <LitersField
        title="Total liters of lees"
        placeholder="0"
        figure={edit @draft.lees}
      />
    }
  </div>
}
