// The new term's teaching days, tutorial groups and holidays.
import time { Date }

pub type Weekday = monday | tuesday | wednesday | thursday | friday | saturday | sunday

pub fn weekday_of(date: Date) -> Weekday { Weekday.all[date.weekday() - 1] }

// A run of days, including both ends.
pub data Period { first: Date, last: Date } where first <= last

pub fn Period.has(self, date: Date) -> Bool { @first <= date <= @last }

pub data Calendar {
  term: Period,
  weekdays: List<Weekday>,
  holidays: List<Period>,
  last_deadline: Date,         // No assignment may be due after this day.
  groups: List<Weekday> = [],  // A tutorial group is known by the day on which it meets.
}

pub fn Calendar.is_holiday(self, date: Date) -> Bool { @holidays.any(holiday => holiday.has(date)) }

// Returns the days that can each take one lecture.
pub fn Calendar.teaching_days(self) -> List<Date> {
  claim every i in 0..result.size {
    every j in 0..i { result[j] < result[i] }
  }

  claim every day in result { @may_teach_on(day) }
  claim every day: Date {
    if @may_teach_on(day) { result.has(day) }
  }

  @term.first.through(@term.last)
    .filter(day => @weekdays.has(weekday_of(day)) and not @is_holiday(day))
}

pub spec fn Calendar.may_teach_on(self, day: Date) -> Bool {
  @term.first <= day <= @term.last and @weekdays.has(weekday_of(day)) and @is_open(day)
}

pub spec fn Calendar.may_meet_on(self, group: Weekday, day: Date) -> Bool {
  @term.first <= day <= @term.last and weekday_of(day) == group and @is_open(day)
}

pub spec fn Calendar.is_open(self, day: Date) -> Bool {
  every holiday in @holidays { day < holiday.first or day > holiday.last }
}

// Weeks run from Monday, and the term starts in week 1. A week of holidays has a number too.
pub fn Calendar.week_of(self, date: Date) -> Int {
  time.days_between(@term.first.monday(), date).floor_div(7) + 1
}
