// Copies of the whole book, and starting another.
import browser
import icons { Icon }
import json
import uploads
import widgets/dialog
import widgets/menus
import widgets/toasts
import ../rules/book { Book }
import ../sample { sample_book }
import ../store

fn entry_count(book: Book) -> Text { book.entries.size.with_noun("entry", "entries") }

pub action replace_book(replacement: Book, question: Text) {
  skip if running

  detail = "It takes the place of this book and its {entry_count(store.book)}."
    + " You can undo that until you leave the page."
  if await dialog.confirm(question, detail: detail, accept: "Replace", is_destructive: true) {
    store.replace_book(replacement)
  }
}

action open_file(file: File) {
  queue if running

  if await Files.read_text(file) is some(text) and Book.from_file(text) is some(book) {
    replace_book(book, "Open this book of {entry_count(book)}?")
  } else {
    toasts.show("That file isn't a cellar book, or its entries don't add up.", kind: :error)
  }
}

fn download() {
  Files.download(File([json.encode(store.book)], "cellar-book.json"))
}

// It may be the only copy of someone's work, and can perhaps be mended by hand.
view DamagedBookButton() {
  var texts = List<Text>()

  task look {
    restart on store.is_unreadable

    @texts = store.damaged_books()
  }

  if not @texts.is_empty() {
    <button on.click={for text in @texts { Files.download(File([text], "damaged-book.json")) }}>
      <Icon name={icons.triangle_alert}/>"Download the damaged book"
    </button>
  }
}

pub view BackupButtons() {
  <div class="row">
    <DamagedBookButton/>
    <button on.click={download()}><Icon name={icons.download}/>"Download"</button>
    <uploads.FileButton
      accept=".json"
      multiple={false}
      on.files={for file in value { open_file(file) }}
    >
      <Icon name={icons.folder_open}/>"Open a copy"
    </uploads.FileButton>
    <menus.Menu>
      view label() { "Start over" <Icon name={icons.chevron_down}/> }
      <menus.MenuItem on.click={replace_book(Book.empty(), "Start an empty book?")}>
        "With an empty book"
      </menus.MenuItem>
      <menus.MenuItem on.click={replace_book(sample_book(), "Bring back the sample?")}>
        "With the sample estate"
      </menus.MenuItem>
    </menus.Menu>
  </div>
}

// Says whose cellar this is, for as long as it's the untouched sample.
pub view SampleNotice() {
  live is_sample = store.book == sample_book()

  if @is_sample {
    <p class="muted">
      "This is an imaginary estate in Colchagua. Try anything on it, or "
      <button class="link" on.click={replace_book(Book.empty(), "Start an empty book?")}>
        "start your own book"
      </button>
      "."
    </p>
  }
}
