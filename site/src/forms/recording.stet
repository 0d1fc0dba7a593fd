// What Save does, in the forms for an entry and for a round.
import locale
import widgets/dialog
import widgets/toasts
import ../rules/book { Book }
import ../store
import ../words
import ./timing { Timing }

// Asks about a date after today, saves, closes the form and says so. If the date is declined, it
// does none of the rest.
pub fn confirm_and_record<E>(timing: Timing, save_in: pure fn(edit Book) fails E, close: fn())
    fails E {
  if timing.date_to_confirm(locale.local_date(Clock.now())) is some(date) {
    // What would be refused isn't worth a question.
    var tried = copy store.book
    save_in(edit tried)
    question = "Save this {words.noun(timing.item)} for {locale.date(date)}?"
    detail = "That date is after today."
    if not await dialog.confirm(question, detail: detail, accept: "Save anyway") { return }
  }

  store.change(save_in, own_id: timing.item.entry_id())
  close()
  if not store.has_save_failed {
    saved = words.item(store.book, timing.item) else panic("it has just been saved")
    toasts.show("Saved the {saved}.", kind: :success)
  }
}
