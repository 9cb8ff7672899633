import time { Date }
import ./calendar { Calendar, Period }

pub fn day(text: Str) -> Date { Date.parse(text) else panic("a test has a bad date") }

pub fn period(first: Str, last: Str) -> Period { Period { first: day(first), last: day(last) } }

pub fn days_after(start: Str, count: Int) -> Date {
  day(start).plus_days(count) else panic("a test's date is out of range")
}

// Four weeks of Tuesdays and Thursdays from Monday 11 January, of which the second is a holiday.
pub fn spring() -> Calendar {
  Calendar {
    term: period("2027-01-11", "2027-02-05"),
    weekdays: [:tuesday, :thursday],
    holidays: [period("2027-01-18", "2027-01-22")],
    last_deadline: day("2027-02-05"),
  }
}

// The calendar above, followed by more lines.
pub fn spring_text(more: Str = "") -> Text {
  "term 2027-01-11 to 2027-02-05\ndays Tue Thu\nholiday 2027-01-18 to 2027-01-22\n{more}"
}

pub fn autumn(days: Int) -> Date { days_after("2026-01-05", days) }
