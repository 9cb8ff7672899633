import ./helpers { autumn, day, days_after }
import ./stages { plan_for }

const weekly: List<Text> = ["week1-2026-10-05.pdf", "week2-2026-10-12.pdf", "week3-2026-10-19.pdf"]

// Like `weekly`, this has a lecture every Monday.
const same_weeks = "term 2027-01-11 to 2027-03-19\ndays Mon\n"

fn Plan.item_for(self, source: Str) -> Item {
  @copies().first_where(each => each.file.source() == source)?.item else panic("{source} is lost")
}

fn Schedule.item_named(self, start: Str) -> Item? {
  @items.first_where(item => item.path.starts_with(start))
}

fn Misfits.all(self) -> List<Remark> {
  @lectures + @assignments + @shared_names + @folder_names + @tutorials
}

fn misfits_of(paths: [Text], lines: Str = "") -> List<Text> {
  plan_for(paths, lines).misfits().all().map(misfit => misfit.subject)
}

// Names and days

test "each file gets its new name and its day" {
  paths = weekly + [
    "week2/2026-10-12-hw1-due-2026-10-20.pdf",
    "week2/2026-10-12-hw1-key.pdf",
    "week3/2026-10-20-hw1-solution.pdf",
    "2026-08-01-hw1-answers.pdf",
    "syllabus.pdf",
  ]
  expect plan_for(paths, "include syllabus.pdf").schedule() == schedule.parse("""
    release 2027-01-12 week1-2027-01-12.pdf
    release 2027-01-14 week1-2027-01-14.pdf
    release 2027-01-26 week3-2027-01-26.pdf
    sheet hw1 2027-01-14 week1/2027-01-14-hw1-due-2027-01-27.pdf
    solution hw1 2027-01-28 week1/2027-01-14-hw1-key.pdf
    solution hw1 2027-01-28 week3/2027-01-28-hw1-solution.pdf
    solution hw1 2027-01-28 2027-01-28-hw1-answers.pdf
    hold syllabus.pdf
    deadline hw1 2027-01-27
    """)
}

test "assignments with no number keep their own deadlines, even if they now share a day" {
  paths = weekly + [
    "week1-2026-10-09-lab.pdf", "week1-lab-key.pdf", "week2-2026-10-12-lab-due-2026-10-19.pdf",
    "week2-lab-answers.pdf",
  ]
  saved = plan_for(paths).schedule()
  expect saved.scheduled_work().keys() == ["lab-2027-01-14", "lab-2027-01-14-2"]
  expect saved.release_date(try saved.item_named("week1-lab-key")) is none
  expect saved.release_date(try saved.item_named("week1-lab-answers")) == day("2027-01-27")
}

test "a tutorial is named for its earliest meeting, and its solution waits for its last" {
  paths = weekly + [
    "2026-10-02-seminar.pdf", "week01/2026-10-08-tutorial1.pdf",
    "week2/2026-10-08-tutorial1-key.pdf",
  ]
  lines = "tutorials Wed Fri\nholiday 2027-01-20\nlast-deadline 2027-01-12"
  expect plan_for(paths, lines, same_weeks).schedule() == schedule.parse("""
    release 2027-01-11 week01-2027-01-11.pdf
    release 2027-01-18 week02-2027-01-18.pdf
    release 2027-01-25 week03-2027-01-25.pdf
    sheet tutorial-2027-01-13 2027-01-11 2027-01-13-seminar.pdf
    sheet tutorial1 2027-01-11 week02/2027-01-22-tutorial1.pdf
    solution tutorial1 2027-01-28 week02/2027-01-22-tutorial1-key.pdf
    deadline tutorial-2027-01-13 2027-01-13
    deadline tutorial-2027-01-13 2027-01-15
    deadline tutorial1 2027-01-22
    deadline tutorial1 2027-01-27
    """)
}

// Assignments with several sheets

test "a later part of an assignment comes out later, and doesn't delay the first" {
  paths = weekly + ["2026-10-05-hw1-due-2026-10-20.pdf", "2026-10-12-hw1-hints.pdf"]
  saved = plan_for(paths).schedule()
  expect saved.release_date(try saved.item_named("2027-01-12-hw1-due")) == day("2027-01-12")
  expect saved.release_date(try saved.item_named("2027-01-25-hw1-hints")) == day("2027-01-25")
}

test "dated hints don't delay a sheet that has no date" {
  (sheet, handed_out) = each(
    ("week1-hw1-due-2026-10-20.pdf", "2027-01-11"),
    ("week1-hw1.pdf", "2027-01-11"),
    ("hw1-due-2026-10-20.pdf", "2027-01-19"),
  )
  planned = plan_for(weekly + [sheet, "2026-10-19-hw1-hints.pdf"], calendar: same_weeks)
  expect planned.item_for(sheet).timing == :sheet("hw1", day(handed_out))
}

test "a sheet from a later week isn't moved to its assignment's first" {
  later = "week3/exercise1-due-2026-10-23.pdf"
  planned = plan_for(weekly + ["week1/exercise1-due-2026-10-09.pdf", later], calendar: same_weeks)
  expect planned.item_for(later).path == "week3/exercise1-due-2027-01-29.pdf"
  expect planned.item_for(later).timing == :sheet("exercise1", day("2027-01-25"))
}

test "files in one week's folder stay together, whatever their dates" {
  sheets: List<Text> = [
    "week1/2026-10-12-hw1-due-2026-10-20.pdf", "week1/hw1-code.zip",
    "week1/2026-10-19-hw1-hints.pdf",
  ]
  planned = plan_for(weekly + sheets, calendar: same_weeks)
  expect sheets.all(sheet => planned.item_for(sheet).path.starts_with("week2/"))
  expect planned.item_for(sheets[1]).timing == planned.item_for(sheets[0]).timing
}

type SheetWeek = Int where 1 <= it <= 5  // The last two have no lecture.
type SheetNaming = by_week | by_date | by_both
data SheetDraw { week: SheetWeek, naming: SheetNaming }
type SheetDraws = List<SheetDraw> where it.size <= 5

test "in a calendar like last term's, each sheet keeps its week" (
  first: SheetNaming,
  has_deadline: Bool,
  others: SheetDraws,
) {
  sheets = [SheetDraw { week: 1, naming: first }] + others
  var paths = List<Text>()
  for n, sheet in sheets {
    date = days_after("2026-10-06", 7 * (sheet.week - 1))
    start = match sheet.naming {
      :by_week => "week{sheet.week}"
      :by_date => "{date}"
      :by_both => "week{sheet.week}-{date}"
    }

    due = if n == 0 and has_deadline { "-due-2026-11-20" } else { "" }
    paths.push("{start}-hw1-part{n}{due}.pdf")
  }

  planned = plan_for(weekly + paths, calendar: same_weeks)
  for n, sheet in sheets {
    item = planned.item_for(paths[n])
    expect item.timing is :sheet(_, date) and planned.calendar.week_of(date) == sheet.week
    if sheet.naming is not :by_date { expect item.path.starts_with("week{sheet.week}-") }
  }
}

// What doesn't fit

test "a required lecture with no day doesn't fit" {
  expect misfits_of(weekly, "holiday 2027-01-25 to 2027-02-05") == ["lecture of 2026-10-19"]
}

test "an assignment doesn't fit if its last deadline is too late" {
  paths = weekly + ["2026-10-19-hw1-due-2026-10-26-late-2026-11-02.pdf"]
  expect misfits_of(paths, each("", "last-deadline 2027-02-08")) == ["hw1"]
  expect misfits_of(paths, "last-deadline 2027-02-09") == []
}

test "two files can't take the same name" {
  expect misfits_of(weekly + ["week1/notes.pdf", "week2/notes.pdf"]) == ["week1/notes.pdf"]
}

test "once a group runs out of days, no later tutorial has room" {
  paths = weekly + ["week1-tutorial.pdf", "week2-tutorial.pdf", "week3-tutorial.pdf"]
  planned = plan_for(paths, "tutorials Mon Fri\nholiday 2027-02-01")
  expect planned.tutorials.size == 1
  expect planned.tutorials_with_no_room.map(tutorial => tutorial.week) == [2, 3]
}

// Whole courses

type Days = Int where 0 <= it <= 20
data OldHomework { set_after: Days, due_after: Days, late_after: Days, solved_after: Days }
data OldLecture { gap: Days, is_optional: Bool, homework: OldHomework? }
type OldLectures = List<OldLecture> where it.size <= 12

// This goes from the old names to the saved schedule, and judges by the generated facts alone.
test "any course keeps the spec's rules in any calendar" (
  lectures: OldLectures,
  weekday: calendar.Weekday,
  holidays: [(Days, Days); 2],
) {
  var paths = List<Text>(), taught = List<Int>()
  for n, lecture in lectures {
    taught.push((taught.last() else 0) + lecture.gap + 1)
    paths.push(
      "lecture{n}-{autumn(taught[n])}{if lecture.is_optional { "-optional" } else { "" }}.pdf"
    )
    homework = lecture.homework else continue
    set = taught[n] + homework.set_after
    due = set + homework.due_after
    paths.push("hw{n}-{autumn(set)}-due-{autumn(due)}-late-{autumn(due + homework.late_after)}.pdf")
    paths.push("solution{n}-{autumn(set + homework.solved_after)}.pdf")
  }

  var text = "term 2027-01-11 to 2027-02-21\ndays Tue {weekday.name}\n", open_days = List<Date>()
  for (first, length) in holidays {
    text += "holiday {days_after("2027-01-11", first)} to {days_after("2027-01-11", first + length)}\n"
  }

  for n in 0..42 {
    is_holiday = holidays.any(((first, length)) => first <= n <= first + length)
    if (n % 7 == 1 or n % 7 == Int(weekday)) and not is_holiday {
      open_days.push(days_after("2027-01-11", n))
    }
  }

  planned = plan_for(paths.sorted(), "last-deadline 2030-01-01", calendar: text)
  fits = lectures.count(lecture => not lecture.is_optional) <= open_days.size
  expect planned.misfits().all().is_empty() == fits
  if not fits { return }

  saved = schedule.parse(planned.schedule().text())
  var given = List<(Int, Date)>()
  for n, lecture in lectures {
    if saved.item_named("lecture{n}-") is some(item) {
      date = try saved.release_date(item)
      expect item.path.contains("{date}")
      given.push((taught[n], date))
    } else {
      expect lecture.is_optional
    }
  }

  expect given.map(each => each.1) == open_days.first_items(lectures.size)

  for n, lecture in lectures {
    homework = lecture.homework else continue
    deadlines = saved.deadlines.filter(each => each.assignment == "hw{n}").map(each => each.date)
    set = try saved.release_date(try saved.item_named("hw{n}-"))
    (due, late) = (try deadlines.min(), try deadlines.max())
    expect saved.item_named("hw{n}-{set}-due-{due}-late-{late}.pdf") is not none
    expect time.days_between(set, due) >= homework.due_after
    expect time.days_between(due, late) >= homework.late_after
    for (was, date) in given {
      if was <= taught[n] + homework.set_after { expect date <= set }
      if was <= taught[n] + homework.set_after + homework.due_after { expect date <= due }
    }

    solution = try saved.item_named("solution{n}-")
    expect not saved.day_has_come(solution, late)
      and saved.day_has_come(solution, day("2030-01-01"))
  }
}
