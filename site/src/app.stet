// A wine lot browser, which follows blends, splits and top-ups back to the vineyard.
import calls { CallError }
import ./bench/bench_screen
import ./book/book_screen
import ./book/download_screen
import ./cellar/screen
import ./labels/labels_screen
import ./layout { Layout }
import ./trace/map_screen
import ./trace/stop_screen

view NotFound(error: CallError) at else in Layout {
  <title>"Not found"</title>
  <div class="empty"><h1>{error.message}</h1><a href="/">"Back to the cellar"</a></div>
}
