// Judges the schedule of a generated course by the facts that it was drawn from.
import time { Date, days_between }
import ./drawn_course { DrawnCourse, Fact, tag_of }
import ./schedule { Schedule }

// A copy's name, and the first day on which students may see it.
data NewFile { fact: Fact, path: Text, day: Date? }

// This is negative if the required lectures don't fit.
pub fn spare_days(drawn: DrawnCourse) -> Int {
  drawn.teaching_days().size - drawn.lectures.count(lecture => not lecture.is_optional)
}

pub fn expect_rules(drawn: DrawnCourse, saved: Schedule) {
  days = lecture_days(drawn)
  for tag, fact in drawn.facts {
    is_wanted = match fact {
      :lecture(at) | :extra(at) => days[at] is not none
      :sheet(_) | :solution(_) | :held => true
      :students_work | :lookalike => false
    }

    expect saved.items.count(item => tag_of(item.path) == tag) == if is_wanted { 1 } else { 0 }
  }

  files = saved.items.map(item => NewFile {
    fact: drawn.facts[tag_of(item.path)],
    path: item.path,
    day: saved.release_date(item),
  })

  for file in files {
    if file.fact is :lecture(at) | :extra(at) { expect file.day == days[at] }
    if file.fact is :lecture(_) { expect first_date(file.path) == file.day }
    if file.fact is :held { expect file.day is none }
  }

  for at in 0..drawn.homework.size {
    own_files = files.filter(file => file.fact == :sheet(at) or file.fact == :solution(at))
    expect_in_step(drawn, at, own_files, days)
    expect_solution_waits(own_files)
  }
}

// The earliest optional lectures get the spare days.
fn lecture_days(drawn: DrawnCourse) -> List<Date?> {
  var days = List<Date?>(), free = drawn.teaching_days(), spare = spare_days(drawn)
  for lecture in drawn.lectures {
    if lecture.is_optional { spare -= 1 }
    days.push(if lecture.is_optional and spare < 0 { none } else { free.remove(0) })
  }

  days
}

// Students go by the deadlines in the files' names, so this does too.
fn expect_in_step(drawn: DrawnCourse, at: Size, files: [NewFile], days: [Date?]) {
  was = drawn.homework[at]
  sheets = files.filter(file => file.fact is :sheet(_))
  set = sheets[0].day else panic("{sheets[0].path} is never released")
  expect sheets.all(sheet => sheet.day == set)

  var dates: List<(Int, Date)> = [(was.set, set)]
  for (word, old_day) in [("due", was.due), ("late", was.late)] {
    if old_day is some(day) { dates.push((day, dates_after(word, files)[0])) }
  }

  for step, (old_day, date) in dates {
    expect not drawn.is_holiday(date)
    if step > 0 {
      expect days_between(dates[step - 1].1, date) >= old_day - dates[step - 1].0
    }

    for n, lecture in drawn.lectures {
      if lecture.day <= old_day and days[n] is some(given) { expect given <= date }
    }
  }
}

fn expect_solution_waits(files: [NewFile]) {
  last = (dates_after("due", files) + dates_after("late", files)).max()
  for solution in files.filter(file => file.fact is :solution(_)) {
    match last {
      some(deadline) => expect solution.day is some(day) and day > deadline
      none => expect solution.day is none
    }
  }
}

fn dates_after(word: Str, files: [NewFile]) -> List<Date> {
  files.filter_map(file => first_date(try file.path.lower_ascii().cut_text(word).1))
}

// Every new date is in 2027, so one that wasn't moved isn't found.
fn first_date(text: Str) -> Date? {
  digits = (try text.cut_text("2027").1).bytes.filter(byte => byte.is_digit())
  Date.of(2027, try digits[..2].to_int(), try digits[2..4].to_int())
}
