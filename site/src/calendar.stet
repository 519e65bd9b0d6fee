// Today, and the day that the page is showing.
import locale
import time
import ./rules/days { Day }

pub var today = read_clock()

// With none, the page follows today.
var chosen: Day? = none
pub var counts_bookings = false

pub live day = @chosen else @today
pub live is_forecast = @counts_bookings and @day > @today

pub fn show(day: Day) {
  @chosen = if day == @today { none } else { day }
}

pub fn count_bookings(is_on: Bool) { @counts_bookings = is_on }

fn read_clock() -> Day {
  now = Clock.now()
  Day.from_date(locale.local_date(now) else time.date(now))
}

// An office leaves its pages open overnight.
task follow_clock {
  loop {
    await sleep(1m)
    now = read_clock()
    if now != @today { @today = now }
  }
}
