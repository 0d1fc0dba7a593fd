// The date of an entry or a round, and its place in that day.
import time { Date }
import ../rules/summary { round_ending_at }
import ../store
import ../words
import ./timing { Timing }

pub view WhenFields(timing: Timing, edit date: Date?, edit turn: Size?) {
  live others = timing.others_that_day(store.book)

  <div class="fields">
    <label>"Date" <input type="date" value={edit @date} on.input={@turn = none}/></label>
    if not @others.is_empty() {
      <label>
        "Order that day"
        <select value={timing.turn_in(store.book)} on.change={@turn = value}>
          <option value="0">"First"</option>
          for at, other in @others {
            if other.round is none {
              <option value="{at + 1}">"After the {words.entry(store.book, other)}"</option>
            } else if round_ending_at(@others, at) is some(round) {
              <option value="{at + 1}">"After the {words.round(store.book, round)}"</option>
            }
          }
        </select>
      </label>
    }
  </div>
}
