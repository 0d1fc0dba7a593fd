// The book that's saved in this browser, and what's worked out from it.
import storage
import ./rules/history { History }
import ./sample { sample_book }

live saved = storage.slot("cellar-book", sample_book(), area: :unsent)

pub live book = @saved.value
pub live history = History.of(@book)
