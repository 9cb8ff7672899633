// Names the files of a generated course with tutorials, and works out day by day what should become
// of them. It uses none of the program's code. Days are counted from each term's first Monday.
import ./drawn_course { new_date }
import ./helpers { days_after }

type DayOfWeek = Int where 0 <= it <= 6
type Days = Int where 0 <= it <= 40
type KnownBy = number | week | date

data TutorialDraw { known_by: KnownBy, day: DayOfWeek?, is_seminar: Bool }
data WeekDraw { lecture_day: DayOfWeek, is_optional: Bool, tutorial: TutorialDraw? }
type WeekDraws = List<WeekDraw> where 1 <= it.size <= 6
type Weekdays = List<DayOfWeek> where 1 <= it.size <= 4

pub data TutorialsDraw {
  weeks: WeekDraws,
  teaching: Weekdays,
  groups: Weekdays,
  first_day: DayOfWeek,
  days_cut: Days,
  holidays: [(Days, DayOfWeek); 2],
}

pub data NewFile { path: Text, day: Int }

pub data Outcome {
  old_paths: List<Text> = [],
  files: List<NewFile> = [],
  meetings: List<(Text, Int)> = [],
  misfits: Int = 0,
}

const weekdays: List<Text> = ["Mon", "Tue", "Wed", "Thu", "Fri", "Sat", "Sun"]

pub fn TutorialsDraw.calendar_text(self) -> Text {
  var text = "term {new_date(@first_day)} to {new_date(@last_day())}\n"
  text += "days {@teaching.map(day => weekdays[day]).join(" ")}\n"
  text += "tutorials {@groups.map(day => weekdays[day]).join(" ")}\n"
  for (first, length) in @holidays {
    text += "holiday {new_date(first)} to {new_date(first + length)}\n"
  }

  text
}

fn TutorialsDraw.last_day(self) -> Int { 55 - @days_cut }

fn TutorialsDraw.open_days(self) -> List<Int> {
  List.filled_by(@last_day() + 1, day => Int(day)).filter(day => {
    day >= @first_day and not @holidays.any(((first, length)) => first <= day <= first + length)
  })
}

pub fn TutorialsDraw.outcome(self) -> Outcome {
  var outcome = Outcome {}
  given = @add_lectures(edit outcome)
  var last_met = Map.of(@groups, group => (Int(group), -1))
  for at, week in @weeks {
    tutorial = week.tutorial else continue
    old_day = 7 * at + (tutorial.day else week.lecture_day)
    outcome.old_paths += tutorial.paths(at, old_day, old_date(old_day))

    out = given.last_where(((was, _)) => was <= old_day).map(((_, day)) => day) else @first_day
    var days = List<Int>()
    for group in last_met.keys() {
      free = @open_days().filter(day => day % 7 == group and day >= out)
      day = free.first_where(each => last_met.get(group) is some(met) and each > met) else continue
      last_met[group] = day
      days.push(day)
    }

    if days.size < last_met.size {
      outcome.misfits += 1
      continue
    }

    days.sort()
    name = if tutorial.known_by is :number {
      "tutorial{at}"
    } else {
      "tutorial-{new_date(days[0])}"
    }

    paths = tutorial.paths(at, days[0], "{new_date(days[0])}")
    outcome.files.push(NewFile { path: paths[0], day: out })
    outcome.files.push(NewFile { path: paths[1], day: days[days.size - 1] + 1 })
    outcome.meetings += days.map(day => (name, day))
  }

  outcome
}

// Returns the old day and the new one of each lecture that's still given.
fn TutorialsDraw.add_lectures(self, edit outcome: Outcome) -> List<(Int, Int)> {
  var free = @open_days().filter(day => @teaching.any(weekday => weekday == day % 7))
  var spare = free.size - @weeks.count(week => not week.is_optional), given = List<(Int, Int)>()
  for at, week in @weeks {
    old_day = 7 * at + week.lecture_day
    end = if week.is_optional { "-optional.pdf" } else { ".pdf" }
    outcome.old_paths.push("week{at + 1}-{old_date(old_day)}{end}")
    if week.is_optional { spare -= 1 }
    if week.is_optional and spare < 0 { continue }
    if free.is_empty() {
      outcome.misfits += 1
      continue
    }

    day = free.remove(0)
    given.push((old_day, day))
    outcome.files.push(NewFile { path: "week{day / 7 + 1}-{new_date(day)}{end}", day })
  }

  given
}

// Returns its sheet and its solution.
fn TutorialDraw.paths(self, number: Int, day: Int, date: Str) -> List<Text> {
  (word, week) = (if @is_seminar { "Seminar" } else { "tutorial" }, "week{day / 7 + 1}")
  dated = if @day is none { "" } else { "-{date}" }
  match @known_by {
    :number => ["{week}{dated}-{word}{number}.pdf", "tutorial{number}-key.pdf"]
    :week => ["{week}/{word}{dated}.pdf", "{week}/tutorial answers.pdf"]
    :date => ["{word}s/{date}.pdf", "solutions/{word}-{date}.pdf"]
  }
}

fn old_date(day: Int) -> Text { "{days_after("2026-09-07", day)}" }
