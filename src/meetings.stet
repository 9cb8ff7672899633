// Finds the days on which the groups meet for a tutorial.
import time { Date }
import ./calendar { Calendar, Weekday, weekday_of }

// Returns a day for each of the calendar's groups, or none if any has no day left. `ready` is when
// the tutorial's lectures have been given, and `previous` is empty or has each group's last
// meeting.
pub fn next(ready: Date, previous: [Date], calendar: Calendar) -> List<Date>? {
  // Each group meets on the first day that suits it, whatever happens to the others.
  claim if result is some(days) {
    days.size == calendar.groups.size and every at, group in calendar.groups {
      is_first_to_suit(days[at], group, ready, previous.get(at), calendar)
    }
  }

  claim if result is none {
    any at, group in calendar.groups {
      every day: Date { not suits(day, group, ready, previous.get(at), calendar) }
    }
  }

  var days = List<Date>()
  for at, group in calendar.groups {
    days.push(try first_day(group, ready, previous.get(at), calendar))
  }

  days
}

spec fn suits(day: Date, group: Weekday, ready: Date, previous: Date?, calendar: Calendar) -> Bool {
  calendar.may_meet_on(group, day) and ready <= day and if previous is some(last) { last < day }
}

spec fn is_first_to_suit(
  day: Date,
  group: Weekday,
  ready: Date,
  previous: Date?,
  calendar: Calendar,
) -> Bool {
  suits(day, group, ready, previous, calendar) and every other: Date {
    if suits(other, group, ready, previous, calendar) { day <= other }
  }
}

fn first_day(group: Weekday, ready: Date, previous: Date?, calendar: Calendar) -> Date? {
  claim match result {
    some(day) => is_first_to_suit(day, group, ready, previous, calendar)
    none => every day: Date { not suits(day, group, ready, previous, calendar) }
  }

  var start: Int = max(ready.day_number(), calendar.term.first.day_number())
  if previous is some(last) { start = max(start, last.day_number() + 1) }
  for number in start..calendar.term.last.day_number() + 1 {
    invariant every other: Date {
      if suits(other, group, ready, previous, calendar) { number <= other.day_number() }
    }

    day = Date.from_day_number(number)
    if weekday_of(day) == group and not calendar.is_holiday(day) { return day }
  }

  none
}
