// Names the files of a generated course in one of many styles, and remembers what each really is.
// It uses none of the program's code, so that it can judge that code.
import time { Date }
import ./helpers { days_after }

type Layout = flat | by_week | by_kind | shelved
type Letters = small | capitalized | capitals

table Joiner | between_words: Str | in_dates: Str {
  dash       | "-"                | "-"
  underscore | "_"                | "_"
  space      | " "                | "."
  compact    | "-"                | ""
}

table WeekWord | text: Str {
  plain        | "week"
  apart        | "week+"
  padded       | "wk0"
  letter       | "w"
}

data Style { layout: Layout, letters: Letters, joiner: Joiner, week_word: WeekWord }

table Mark    | is_optional: Bool {
  unmarked    | false
  in_titles   | true
  in_calendar | true
  overruled   | false
  on_one_file | false
}

table Kind    | text: Str {
  homework    | "hw"
  lab         | "lab+"
  problem_set | "problem+set+"
}

type Extra = reading | code | week_notes
type SolutionWord = solution | answers | sol | key | model

type SolutionName =
  | after_name(SolutionWord)
  | dated(days_after_set: Days)
  | in_folder
  | by_extension
  | by_number
  | by_week

type LatePlace = on_sheet | on_notice | on_solution
type StudentsWork = in_folder | marked | like_lecture
type Days = Int where 0 <= it <= 20
type Gap = Int where 1 <= it <= 9

data HomeworkDraw {
  kind: Kind,
  is_numbered: Bool,
  set_after: Days?,  // Without this, its name has only a week.
  due_after: Gap?,
  late: (Days, LatePlace)?,
  solution: SolutionName,
  students_work: StudentsWork?,
}

data LectureDraw { gap: Gap, mark: Mark, extra: Extra?, homework: HomeworkDraw? }
type LectureDraws = List<LectureDraw> where 1 <= it.size <= 10

pub data Draw {
  style: Style,
  lectures: LectureDraws,
  has_exam: Bool,
  includes_all: Bool,
  second_weekday: Days,
  holidays: [(Days, Days); 2],
}

// Last term's days are counted from its first Monday.
pub data OldLecture { day: Int, is_optional: Bool }
pub data OldHomework { set: Int, due: Int?, late: Int? }

// A number here is the position of a lecture or a homework.
pub type Fact =
  | lecture(Size)
  | extra(Size)
  | sheet(Size)
  | solution(Size)
  | held
  | students_work
  | lookalike  // This is students' work that's named like a lecture, so the lecturer is asked.

pub type DrawnCourse {
  draw: Draw,
  choices: Text = "",
  pub readonly lectures: List<OldLecture> = [],
  pub readonly homework: List<OldHomework> = [],
  pub readonly paths: List<Text> = [],
  pub readonly facts: List<Fact> = [],  // There's one for each path.
}

data SetWork { draw: HomeworkDraw, set: Int, number: Int? }

pub fn DrawnCourse.new(draw: Draw) -> DrawnCourse {
  var drawn = DrawnCourse { draw }, day = -1
  for lecture in draw.lectures {
    day += lecture.gap
    drawn.lectures.push(OldLecture { day, is_optional: lecture.mark.is_optional })
  }

  for at, lecture in draw.lectures { drawn.add_lecture(at, lecture) }

  all_work = drawn.set_work()
  for work in all_work { drawn.add_homework(work, all_work) }
  if draw.has_exam { drawn.add("exams", 0, "midterm+answers", :held) }
  drawn
}

fn DrawnCourse.add_lecture(edit self, at: Size, lecture: LectureDraw) {
  day = @lectures[at].day
  start = "{if lecture.extra is some(:code) { "l{at + 1}+" } else { "" }}{@date(day)}"
  mark = if lecture.mark is :in_titles | :overruled | :on_one_file { "+optional" } else { "" }
  @add("lectures", day, "{start}+public+key+ciphers{mark}", :lecture(at))
  @choices.add("include {@paths[@paths.size - 1]}\n")
  match lecture.mark {
    :unmarked | :on_one_file => @add("lectures", day, "{start}+demo", :lecture(at), "py")
    :in_titles => @add("lectures", day, "{start}+demo+optional", :lecture(at), "py")
    :in_calendar => @choices.add("optional {old_date(day)}\n")
    :overruled => @choices.add("required {old_date(day)}\n")
  }

  match lecture.extra {
    some(:reading) => @add("handouts", day, "reading+{@date(day)}", :extra(at))
    some(:code) => @add("code", day, "lecture{at + 1}+code", :extra(at), "zip")
    some(:week_notes) if @has_weeks() => @add("", day, "notes", :extra(@main_lecture(day)))
    else => {}
  }
}

// That's the week's first required lecture, or else its first.
fn DrawnCourse.main_lecture(self, day: Int) -> Size {
  @lectures.find_where(each => week_of(each.day) == week_of(day) and not each.is_optional)
    else @first_lecture(day)
}

fn DrawnCourse.first_lecture(self, day: Int) -> Size {
  @lectures.count(each => week_of(each.day) < week_of(day))
}

// Each kind is numbered from 1. Two with no number can't share a kind and a week, since they would
// then be one assignment.
fn DrawnCourse.set_work(self) -> List<SetWork> {
  var found = List<SetWork>()
  for at, lecture in @draw.lectures {
    var draw = lecture.homework else continue
    if not @has_weeks() {
      draw.is_numbered = true
      draw.set_after = draw.set_after else 0
    }

    day = @lectures[at].day
    set = draw.set_after.map(days => day + days) else @lectures[@first_lecture(day)].day
    alike = found.filter(other => other.draw.kind == draw.kind)
    if draw.is_numbered {
      found.push(SetWork { draw, set, number: alike.size + 1 })
    } else if not alike.any(other => other.number is none and week_of(other.set) == week_of(set)) {
      found.push(SetWork { draw, set, number: none })
    }
  }

  found
}

fn DrawnCourse.add_homework(edit self, work: SetWork, all_work: [SetWork]) {
  (at, draw, set) = (@homework.size, work.draw, work.set)
  name = "{draw.kind.text}{work.number.map(number => "{number}") else ""}"
  (solution, matches) = @solution_name(name, work, all_work)

  // A solution that could be another assignment's is held, so it's no place for a deadline.
  due = draw.due_after.map(days => set + days)
  var late: Int? = none, sheet = copy name, solution_end = ""
  if draw.set_after is not none { sheet.add("+{@date(set)}") }
  if due is some(due_day) {
    sheet.add("+due+{@date(due_day)}")
    if draw.late is some((days, place)) {
      late = due_day + days
      written = "+late+{@date(due_day + days)}"
      match place {
        :on_notice => @add("assignments", set, name + written, :sheet(at))
        :on_solution if matches == 1 => solution_end = written
        else => sheet.add(written)
      }
    }
  }

  @homework.push(OldHomework { set, due, late })
  @add("assignments", set, sheet, :sheet(at))
  fact: Fact = if matches == 1 { :solution(at) } else { :held }
  extension = if draw.solution is :by_extension { "sol" } else { "pdf" }
  @add("materials", set, solution + solution_end, fact, extension)
  match draw.students_work {
    some(:in_folder) => @add("assignments", set, "{name}/submissions/{sheet}", :students_work)
    some(:marked) => @add("assignments", set, "{sheet}+marked", :students_work)
    some(:like_lecture) => @add("lectures", set, "handins/{@date(set)}+zoe", :lookalike)
    none => {}
  }
}

// Returns the solution's name, and how many assignments a reader could take it to be for.
fn DrawnCourse.solution_name(self, name: Str, work: SetWork, all_work: [SetWork]) -> (Text, Int) {
  same_week = all_work.filter(other => week_of(other.set) == week_of(work.set))
  matches = if work.number is none {
    same_week.count(other => other.draw.kind == work.draw.kind)
  } else {
    1
  }

  match work.draw.solution {
    :after_name(word) => ("{name}+{word.name}", matches)
    :dated(days) => ("{@date(work.set + days)}+solutions+to+{name}", matches)
    :by_extension => ("{name}", matches)
    :by_number if work.number is some(number) =>
      ("solution{number}", all_work.count(other => other.number == number))
    :by_week if @has_weeks() => ("solutions", same_week.size)
    else => ("solutions/{name}", matches)
  }
}

// A + in `name` stands for the style's joiner. The file's own name gets a tag such as v7, which is
// its position in `paths`, so that it can be found once it has been renamed.
fn DrawnCourse.add(edit self, kind: Str, day: Int, name: Str, fact: Fact, extension: Str = "pdf") {
  style = @draw.style
  week = "{style.week_word.text}{week_of(day)}"
  untagged = match style.layout {
    :flat => "{week}+{name}"
    :by_week => "{week}/{name}"
    :by_kind => "{kind}/{name}"
    :shelved => "{if fact is :solution(_) { "private" } else { "public" }}/{week}+{name}"
  }

  at = untagged.find_last('/').map(slash => slash + 1) else 0
  var path = ""
  for word in "{untagged[..at]}v{@paths.size}+{untagged[at..]}".split('+') {
    path.add(match style.letters {
      _ if path.is_empty() or word.is_empty() => "{word}"
      :small => style.joiner.between_words + word
      :capitalized => style.joiner.between_words + word[..1].upper_ascii() + word[1..]
      :capitals => style.joiner.between_words + word.upper_ascii()
    })
  }

  @paths.push("{path}.{extension}")
  @facts.push(fact)
  if fact is :held { @choices.add("include {path}.{extension}\n") }
}

pub fn DrawnCourse.lookalikes(self) -> List<Text> {
  @paths.filter(path => @facts[tag_of(path)] is :lookalike).sorted()
}

// Returns which old file a renamed one is a copy of.
pub fn tag_of(path: Str) -> Int {
  name = path.split('/').last() else path
  name[1..name.bytes.skip(1, digits)].to_int() else panic("{path} has lost its tag")
}

const digits = ascii_set("0123456789")

fn DrawnCourse.has_weeks(self) -> Bool { @draw.style.layout is not :by_kind }

fn DrawnCourse.date(self, day: Int) -> Text {
  "{old_date(day)}".replace("-", @draw.style.joiner.in_dates)
}

fn week_of(day: Int) -> Int { day / 7 + 1 }
fn old_date(day: Int) -> Date { days_after("2026-09-07", day) }
pub fn new_date(day: Int) -> Date { days_after("2027-01-11", day) }

const weekdays: List<Text> = ["Mon", "Tue", "Wed", "Thu", "Fri", "Sat", "Sun"]
const term_days = 42

pub fn DrawnCourse.calendar_text(self) -> Text {
  var text = "term {new_date(0)} to {new_date(term_days - 1)}\nlast-deadline 2030-01-01\n"
  text.add("days Tue {weekdays[@draw.second_weekday % 7]}\n")
  for (first, length) in @draw.holidays {
    text.add("holiday {new_date(first)} to {new_date(first + length)}\n")
  }

  text + @choices + if @draw.includes_all { "include *\n" } else { "" }
}

pub fn DrawnCourse.is_holiday(self, date: Date) -> Bool {
  @draw.holidays.any(((first, length)) => new_date(first) <= date <= new_date(first + length))
}

pub fn DrawnCourse.teaching_days(self) -> List<Date> {
  List
    .filled_by(term_days, day => day)
    .filter(day => day % 7 == 1 or day % 7 == @draw.second_weekday % 7)
    .map(day => new_date(day))
    .filter(date => not @is_holiday(date))
}
