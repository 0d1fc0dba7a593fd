// How this browser's language writes numbers. The page writes liters and reads them by the same.
import browser
import ./forms/figure { Notation }

pub var notation = browser_notation()

task follow_language {
  window.on_languagechange(_ => @notation = browser_notation())
}

// `locale` can't tell this, since it goes by the page's language and not the browser's.
fn browser_notation() -> Notation {
  // A language that the browser can't make out gets the notation that guesses least.
  format = NumberFormat(navigator.language) catch _ { return :chilean }
  sample = format.format(1234567.5)
  if not sample.ends_with(",5") { :english } else if sample.has('.') { :chilean } else { :french }
}
