// How a book is written to storage or a file, and read back.
part of book

// A book that's read from storage or from a file is checked as one that's typed in is.
pub Book is StandIn {
  fn stand_in(self) -> Records { @records() }

  fn from_stand_in(take records: Records) -> Book? {
    claim if result is some(book) {
      is_dated_order_of(book.entries, records.entries)
        and book.entries.all_distinct(entry => entry.id)
    }

    // A possible book, by date and with no id repeated, is taken just as it is.
    claim if are_in_date_order(records.entries)
        and are_allowed(records.entries, records.vessels)
        and records.entries.all_distinct(entry => entry.id)
        and records.vessels.all_distinct(vessel => vessel.id)
        and records.labels.all_distinct(label => label.id) {
      result is some(book) and identical(book.records(), records)
    }

    has_distinct_ids = are_distinct(records.vessels.map(vessel => vessel.id))
      and are_distinct(records.entries.map(entry => entry.id))
      and are_distinct(records.labels.map(label => label.id))
    if not has_distinct_ids { return none }
    Book.of(records) catch _ { return none }
  }
}

pub Book is Json

// Records has a default for each list, so by itself it would take any JSON object for a book.
data AllLists is Json {
  vessels: List<json.RawJson>,
  entries: List<json.RawJson>,
  labels: List<json.RawJson>,
}

// Reads a copy that was downloaded. The person may have picked any file.
pub fn Book.from_file(text: Str) -> Book? {
  _ = try json.try_decode<AllLists>(text)
  json.try_decode<Book>(text)
}
