// Moves an assignment's dates so that they keep in step with the lectures.
import time { Date, days_between }
import ./calendar { Calendar, weekday_of }

// A lecture's date last term, and its new one if it has one.
pub data Move { from: Date, to: Date? }

pub data OutOfDates {}

pub OutOfDates is Shown {
  fn text(self) -> LogLine { "a date would fall after the year 9999" }
}

// Moves the dates of one assignment: when it's handed out, when it's due and so on, earliest first.
pub fn move_dates(dates: [Date], lectures: [Move], calendar: Calendar) -> List<Date> {
  claim if succeeds { result.size == dates.size }

  // A lecture that had been given by one of the dates still has been, unless it's gone.
  claim if succeeds {
    every i, moved in result { is_in_step(dates[i], moved, lectures) }
  }

  // Students have at least as long between the dates as they had.
  claim if succeeds { keeps_gaps(dates, result) }

  // Nothing is handed out or due on a holiday.
  claim if succeeds {
    every moved in result { calendar.is_open(moved) }
  }

  var moved = List<Date>()
  for at, date in dates {
    (anchor, days_after) = anchor_for(date, lectures, calendar)
    var earliest = anchor.day_number() + days_after
    if at > 0 {
      earliest = max(earliest, moved[at - 1].day_number() + days_between(dates[at - 1], date))
    } else if next_lecture(anchor, lectures) is some(next) {
      // Otherwise, work that was set at the end of a long break would wait out a break that's gone.
      earliest = min(earliest, next.day_number())
    }

    moved.push(first_open_day(earliest, calendar, allows_weekend: is_weekend(date)))
  }

  moved
}

spec fn is_in_step(date: Date, moved: Date, lectures: [Move]) -> Bool {
  every lecture in lectures {
    if lecture.from <= date and lecture.to is some(given) { days_between(given, moved) >= 0 }
  }
}

spec fn keeps_gaps(dates: [Date], moved: [Date]) -> Bool {
  moved.size <= dates.size and every i in 0..moved.size {
    every j in 0..i {
      days_between(moved[j], moved[i]) >= days_between(dates[j], dates[i])
    }
  }
}

// Returns the new day on which teaching gets as far as it had on `date`, and how long after a
// lecture `date` came.
fn anchor_for(date: Date, lectures: [Move], calendar: Calendar) -> (Date, Int) {
  claim is_in_step(date, result.0, lectures) and result.1 >= 0

  var anchor = calendar.term.first, days_after: Int? = none
  for at, lecture in lectures {
    invariant is_in_step(date, anchor, lectures[..at])

    gap = days_between(lecture.from, date)
    if gap < 0 { continue }
    days_after = min(days_after else gap, gap)
    if lecture.to is some(given) and given > anchor { anchor = given }
  }

  (anchor, days_after else 0)
}

fn next_lecture(after: Date, lectures: [Move]) -> Date? {
  lectures.filter_map(lecture => lecture.to).first_where(given => given > after)
}

fn is_weekend(date: Date) -> Bool { weekday_of(date) is :saturday | :sunday }

fn first_open_day(day_number: Int, calendar: Calendar, allows_weekend: Bool) -> Date {
  claim if succeeds {
    result.day_number() >= day_number and calendar.is_open(result)
  }

  var number = day_number
  loop {
    date = Date.from_day_number(time.DayNumber.of(number) else fail OutOfDates {})
    is_working_day = not is_weekend(date) or calendar.weekdays.has(weekday_of(date))
    if (is_working_day or allows_weekend) and not calendar.is_holiday(date) { return date }
    number += 1
  }
}

// Returns the day on which to release a solution: the one that's wanted, if that's late enough.
pub fn solution_date(wanted: Date, deadlines: [Date]) -> Date {
  claim if succeeds {
    result >= wanted and every deadline in deadlines { result > deadline }
  }

  last = deadlines.max() else return wanted
  if wanted > last { wanted } else { last.plus_days(1) else fail OutOfDates {} }
}
