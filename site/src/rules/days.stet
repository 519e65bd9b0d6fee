// Calendar days. The register never needs a time of day.
import time

// A day counted from 1 January 1970, so that the rules can use plain arithmetic. It's saved and
// typed as 2027-03-01. Its range is that of a time.Date.
pub type Day = distinct Int where -719_528 <= it <= 2_932_896

pub Day is Shown, FromText {
  misfit = "must be a date from 1980 to 2099"

  fn text(self) -> Text { "{@date()}" }

  // A date field reports a year such as 0020 while it's half typed, and that's never what's meant.
  fn read(text: Str) -> Day? {
    date = try time.Date.parse(text)
    if 1980 <= date.year <= 2099 { Day.from_date(date) } else { none }
  }
}

pub fn Day.from_date(date: time.Date) -> Day { Day(date.day_number()) }

pub fn Day.date(self) -> time.Date { time.Date.from_day_number(Int(self)) }

const first_readable = Day.from_date(time.Date.parse("1980-01-01") else panic("it's a date"))
const last_readable = Day.from_date(time.Date.parse("2099-12-31") else panic("it's a date"))

// A day that comes from the clock hasn't been through `read`, and might not get through it.
pub fn Day.is_readable(self) -> Bool { first_readable <= self <= last_readable }

pub fn Day.plus(self, days: Int) -> Day { Day(Int(self) + days) }

// This is negative if `earlier` is in fact the later day.
pub fn Day.days_since(self, earlier: Day) -> Int { Int(self) - Int(earlier) }

expect Day.read("2028-02-28")?.plus(2) == Day.read("2028-03-01")
expect Day.read("0020-01-01") is none and Day.read("2027-02-29") is none
