// Dates that may be uncertain, and ages.
part proofs/dates

import time { Date, DayNumber, YearMonth }

pub type Day = DayNumber

// The ends of the calendar, in the years 0 and 9999.
pub const first_day = -719_528
pub const last_day = 2_932_896

// It's the latest date anywhere, so that today is never in the future for a client abroad.
pub fn today() -> Day { time.date(Clock.now() + 14h).day_number() }

// A date that's known to lie between two days, both included. They're the same if it's exact.
pub data Span { first: Day, last: Day } where first <= last

pub fn Span.exactly(day: Day) -> Span { Span { first: day, last: day } }

pub fn Span.has(self, day: Int) -> Bool { @first <= day <= @last }

pub fn Span.overlaps(self, other: Span) -> Bool {
  claim result == any day: Int { @has(day) and other.has(day) }

  @first <= other.last and other.first <= @last
}

pub fn Span.is_exact(self) -> Bool { @first == @last }

// The last day that meets a test which is true up to some day, and false afterward. If none does,
// it's the day before the first.
pub fn Span.last_while(self, is_met: fn(Day) -> Bool) -> Int {
  if not is_met(@first) { return @first - 1 }
  if is_met(@last) { return @last }
  @first - 1 + (@last - @first).partition_point(offset => is_met(@first + offset))
}

// A Span is written as a day, a month or a year, or as two of those with a slash between them.
pub Span is FromText {
  misfit = "must be a date such as 1921-03-04, 1921-03 or 1921, or a range such as 1919/1923-06"

  fn read(text: Str) -> Span? {
    (start, end) = text.cut('/')
    first = (try read_period(start)).first
    last = (try read_period(end else start)).last
    if first <= last { Span { first, last } } else { none }
  }
}

pub Span is Shown {
  fn text(self) -> Text {
    (first, last) = (Date.from_day_number(@first), Date.from_day_number(@last))
    if first == last { return "{first}" }

    are_whole_months = first.day == 1 and last == last.year_month().last_day()
    (start, end) = if are_whole_months and first.month == 1 and last.month == 12 {
      (first.year.zero_pad(4), last.year.zero_pad(4))
    } else if are_whole_months {
      ("{first.year_month()}", "{last.year_month()}")
    } else {
      ("{first}", "{last}")
    }

    if start == end { start } else { "{start}/{end}" }
  }
}

// Reads one day, month or year.
fn read_period(text: Str) -> Span? {
  (first, last) = if Date.parse(text) is some(day) {
    (day, day)
  } else if YearMonth.parse(text) is some(month) {
    (month.first_day(), month.last_day())
  } else {
    (try Date.parse("{text}-01-01"), try Date.parse("{text}-12-31"))
  }

  Span { first: first.day_number(), last: last.day_number() }
}

// The age in whole years. In a common year, someone born on February 29 turns older on March 1.
pub fn age(born: Day, on: Day) -> Int {
  (birth, date) = (Date.from_day_number(born), Date.from_day_number(on))
  has_had_birthday =
    date.month > birth.month or (date.month == birth.month and date.day >= birth.day)
  date.year - birth.year - if has_had_birthday { 0 } else { 1 }
}
