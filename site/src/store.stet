// The book that's saved in this browser, and what's worked out from it.
import browser
import json
import storage
import extra/undo
import widgets/toasts
import ./rules/book { Book }
import ./rules/history { History }
import ./rules/judgment { Judgment, judgments_of, to_warn_of }
import ./rules/names { unify_spellings }
import ./sample { sample_book }

const book_key = "cellar-book"

var versions = undo.History<Book>.new(max_steps: 100)

// Undo forgets its steps when another tab saves, since it would erase that tab's work.
live saved = storage.slot(
  book_key,
  sample_book(),
  from_text: read_saved,
  area: :unsent,
  shows_notice: false,
  on.outside_change: @versions.clear(),
)

// An earlier version may have saved a name in two spellings.
fn read_saved(text: Str) -> Book? {
  var read_book = try json.try_decode<Book>(text)
  unify_spellings(edit read_book)
  read_book
}

pub live book = @saved.value
pub live history = History.of(@book)
pub live is_unreadable = @saved.is_unreadable
pub live has_save_failed = @saved.has_failed
pub live can_undo = @versions.can_undo()
pub live can_redo = @versions.can_redo()

// The router's way to ask would also stop the link to the screen where a copy is downloaded.
task ask_before_closing {
  run while @has_save_failed

  window.on_beforeunload(event => event.prevent_default())
}

// Every change to a part of the book goes through here, so none can spoil a bottling unnoticed. One
// that fails saves nothing. `own_id` is the entry that it saves, if there is one.
pub fn change<E>(make_change: pure fn(edit Book) fails E, own_id: Int? = none) fails E {
  (shown, shown_judgments) = (copy @book, judgments_of(@book, @history))
  before = save(make_change)

  // A history is slow to work out, so that's only done again if another tab had got ahead.
  was = if before == shown { shown_judgments } else { judgments_of(before, History.of(before)) }
  warn(to_warn_of(was, judgments_of(@book, @history), own_id))
}

// The book records what was done, so a change isn't refused for a label.
fn warn(failing: [Judgment]) {
  if failing.is_empty() { return }
  sentences = failing.map(it => "{it.bottling} fails its label, {it.label}.")
  toasts.show(sentences.join("\n"), kind: :warning, duration: 15s)
}

pub fn replace_book(replacement: Book) { _ = save((edit book) => book = copy replacement) }

// Returns the book as it was.
fn save<E>(make_change: pure fn(edit Book) fails E) -> Book fails E {
  before = @saved.change(newest => {
    was = copy newest
    make_change(edit newest)
    unify_spellings(edit newest)
    was
  })

  if before != @book { @versions.record(before) }
  before
}

pub fn undo_change() {
  var version = copy @book
  if @versions.undo(edit version) { restore(version) }
}

pub fn redo_change() {
  var version = copy @book
  if @versions.redo(edit version) { restore(version) }
}

// The slot's `set` would write over another tab's work if this tab hadn't heard of it, as it
// doesn't once a save has failed.
fn restore(version: Book) {
  shown = copy @book
  @saved.change((edit newest) => if newest == shown { newest = copy version })
}

// The text of each saved book that couldn't be read. The slot sets one aside when it saves over it.
pub fn damaged_books() -> List<Text> {
  var keys = Storage.keys(:unsent).filter(key => key.starts_with("{book_key}.unread"))
  if @is_unreadable { keys.push(book_key) }
  keys.filter_map(key => Storage.get(:unsent, key))
}

// Ids are random, so that two tabs don't give out the same one.
pub fn new_id() -> Int { Random.below(1 << 48) }
