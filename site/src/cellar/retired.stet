// The vessels that have a last day.
import icons { Icon }
import locale
import ../rules/entry { Vessel }
import ../store

pub view RetiredVessels(on.pick: Vessel) {
  live retired = store.book.vessels_as_shown().filter(vessel => vessel.last_day is not none)

  if not @retired.is_empty() {
    <details class="retired">
      <summary>"Retired vessels ({@retired.size})"</summary>
      <ul class="list">
        for vessel in @retired {
          last_day = vessel.last_day else continue
          <li>
            <div>{vessel.name}<small>"Last day {locale.date(last_day)}"</small></div>
            <button class="ghost small" aria-label="Edit {vessel.name}" on.click={on.pick(vessel)}>
              <Icon name={icons.pencil}/>"Edit"
            </button>
          </li>
        }
      </ul>
    </details>
  }
}
