// The fields that a form reads a Slot from.
import time { Date }
import ../../share/slots { Part, Slot }

pub view SlotFields(dates: List<Date>, today: Date, initial: Slot) {
  // `initial` follows the clock and other people's visits, but an open form mustn't.
  var preset = initial

  <label>
    "Day"
    <select name="date" value={@preset.date}>
      for date in dates key "{date}" {
        <option value="{date}">{slots.day_name(date, today)}</option>
      }
    </select>
  </label>
  <fieldset class="choices across">
    <legend>"Time of day"</legend>
    for part in Part.all {
      <label>
        <input
          type="radio"
          name="part"
          aria-label={part.label}
          value={part.name}
          checked={part == @preset.part}
        />
        <span>{part.label}<small>{part.hours}</small></span>
      </label>
    }
  </fieldset>
}
