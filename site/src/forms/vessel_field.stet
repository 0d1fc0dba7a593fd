// The field that chooses a vessel, from those that are there on a date.
import time { Date }
import ../rules/entry { VesselId }
import ../rules/levels { Levels }
import ../store
import ../words

// If the date passes the chosen vessel's last day, the field goes blank but `id` stays, so that the
// refusal can name that vessel.
pub view VesselField(title: Str, date: Date?, levels: Levels?, edit id: VesselId?) {
  <label>
    {title}
    <select value={edit @id}>
      <option value="">"Choose a vessel"</option>
      for vessel in store.book.vessels if vessel.is_there_on(date) {
        <option value="{vessel.id}">
          {vessel.name}
          if levels is some(then) { " ({words.fullness(then, vessel)})" }
        </option>
      }
    </select>
  </label>
}
