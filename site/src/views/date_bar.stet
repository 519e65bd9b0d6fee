// Chooses the day whose standings are shown.
import icons { Icon }
import ../calendar
import ../lanes
import ../words

// The pointer finds this on the label, and the keyboard on the switch.
const bookings_tip = "For a future date, suppose that the jobs booked before it go ahead"

pub view DateBar() {
  live offset = calendar.day.days_since(calendar.today)

  <div class="date-bar" class.is-away={@offset != 0} role="group" aria-label="Date shown">
    <label>
      "Standing on"
      <input type="date" value={calendar.day} on.change={calendar.show(value)}/>
    </label>
    <input
      type="range"
      aria-label="Days from today"
      min={-lanes.days_before}
      max={lanes.days_after}
      value={@offset}
      on.input={calendar.show(calendar.today.plus(value))}
    />
    <output>{words.distance(calendar.day, calendar.today)}</output>
    <label data-tip={bookings_tip}>
      <input
        type="checkbox"
        role="switch"
        data-tip={bookings_tip}
        disabled={@offset <= 0}
        checked={calendar.is_forecast}
        on.change={calendar.count_bookings(checked)}
      />
      "Count bookings"
    </label>
    <button
      class="ghost icon small"
      aria-label="Back to today"
      data-tip="Back to today"
      disabled={@offset == 0}
      on.click={calendar.show(calendar.today)}
    >
      <Icon name={icons.rotate_ccw}/>
    </button>
  </div>
}
