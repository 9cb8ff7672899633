// Infers last term's sequence of lectures, tutorials and assignments from the names of its files.
part course_solutions, course_tutorials

import time { Date }
import ./label { Label }
import ./selection { File, Remark }
import ./setup { Choices }
import ./stray_deadlines
import ./tutorial_names { Identity, key_of }

pub type Lecture {
  pub readonly date: Date,
  pub readonly week: Int?,
  pub readonly is_optional: Bool,
  pub readonly files: List<File>,
}
  // A solution doesn't go out with a lecture, even if it was shown in one.
  claim every file in @files { file.label.role is :lecture | :material }
  claim every file in @files {
    if file.label.role is :lecture { file.label.taught_on == @date }
  }

pub type Assignment {
  pub readonly kind: Text,
  pub readonly number: Int?,
  pub readonly week: Int?,
  pub readonly handed_out: Date,
  pub readonly files: List<File>,            // Its sheets, and then its solutions.
  pub readonly later_weeks: Map<Int, Date>,  // A day for each week that follows the hand-out's.
}
  // It never has another assignment's sheet or solution.
  claim every file in @files { @owns_sheet(file.label) or @fits_solution(file.label) }

pub spec fn Assignment.owns_sheet(self, sheet: Label) -> Bool {
  sheet.role is :sheet
    and not sheet.is_tutorial
    and (sheet.kind else unnamed_kind) == @kind
    and sheet.number == @number
    and (@number is not none or sheet.week == @week)
}

// Returns when one of its files came out last term, as far as its name says.
pub fn Assignment.day_of(self, label: Label) -> Date {
  if label.date is some(date) { return date }
  if label.role is :sheet
      and label.week is some(week)
      and @later_weeks.get(week) is some(day)
      and label.deadlines.all(deadline => day < deadline) {
    day
  } else {
    @handed_out
  }
}

// Returns the deadlines that any of its files name, earliest first.
pub fn Assignment.deadlines(self) -> List<Date> {
  claim every date in result { @has_deadline(date) }
  claim every file in @files {
    every date in file.label.deadlines { result.has(date) }
  }

  Set.of(@files.flat_map(file => file.label.deadlines)).keys().sorted()
}

pub spec fn Assignment.has_deadline(self, date: Date) -> Bool {
  opaque
  any file in @files { file.label.deadlines.has(date) }
}

// A solution can't come out if one of its sheets never does.
pub fn stays_back(file: File, among: [File]) -> Bool {
  file.was_kept_back
    or (file.label.role is :solution
      and among.any(each => each.label.role is :sheet and each.was_kept_back))
}

pub data Course {
  lectures: List<Lecture>,
  tutorials: List<Tutorial> = [],
  assignments: List<Assignment> = [],
  held: List<File> = [],  // These were included, but have no place in the sequence.
  problems: List<Remark>,
  sheet_kinds: Set<Text>,  // Each kind of work that any sheet names, even one that's held.
}

// Returns all of its files but those that are held.
pub fn Course.placed_files(self) -> List<File> {
  @lectures.flat_map(lecture => lecture.files)
    + @tutorials.flat_map(tutorial => tutorial.files)
    + @assignments.flat_map(assignment => assignment.files)
}

pub fn infer(files: [File], choices: Choices) -> Course {
  claim in_order(result.lectures)

  // A lecture is only optional if the lecturer has marked it so.
  claim every lecture in result.lectures {
    if lecture.is_optional { is_marked_optional(lecture.date, files, choices) }
  }

  // No file is lost on the way, unless the copy is stopped.
  claim every file in files { result.accounts_for(file) }

  // An assignment has all of its sheets, and so all of their deadlines.
  claim have_their_sheets(result.assignments, files)

  // A solution is only tied to an assignment if it could be no other's.
  claim are_unambiguous(result.assignments)
  claim are_ordered_and_unambiguous(result.tutorials)
  claim leave_tutorials_their_weeks(result.assignments, result.tutorials, result.lectures)
  claim keep_to_their_kinds(result.assignments, files)

  var course = Course {
    lectures: find_lectures(files, choices),
    problems: week_conflicts(files),
    sheet_kinds: kinds_of_sheets(files),
  }

  for date in choices.optional + choices.required {
    if not course.lectures.any(lecture => lecture.date == date) {
      course.report("{date}", "the calendar marks a lecture on this day, but none was found")
    }
  }

  sheets = files.filter(file => file.label.role is :sheet)
  course.add_assignments(sheets.filter(file => not file.label.is_tutorial))
  course.add_tutorials(sheets.filter(file => file.label.is_tutorial))
  rivals = course.tutorials_with_deadlines(sheets)
  for at, file in files {
    invariant every i, each in files {
      if i < at or each.label.role is :lecture | :sheet { course.accounts_for(each) }
    }

    // The sheets are all placed by now, and placing other files takes none away.
    invariant have_their_sheets(course.assignments, files)
    invariant every each in course.assignments { each.keeps_to_its_kinds(course.sheet_kinds) }

    match file.label.role {
      :lecture | :sheet => {}
      :material => course.add_material(file)
      :solution if file.label.is_tutorial => course.add_tutorial_solution(file, rivals)
      :solution => course.add_solution(file)
      :other => course.add_unplaced(file, "it may be an exam")
    }
  }

  course.problems += early_deadlines(course.assignments) + stray_deadlines.in_course(files, course)
  course
}

pub spec fn Course.accounts_for(self, file: File) -> Bool {
  not @problems.is_empty()
    or @held.has(file)
    or (any lecture in @lectures { lecture.files.has(file) })
    or (any tutorial in @tutorials { tutorial.files.has(file) })
    or any assignment in @assignments { assignment.files.has(file) }
}

spec fn Course.keeps_files_of(self, earlier: Course) -> Bool {
  @problems.size >= earlier.problems.size
    and earlier.held.all(file => @accounts_for(file))
    and earlier.lectures.all(lecture => lecture.files.all(file => @accounts_for(file)))
    and earlier.tutorials.all(tutorial => tutorial.files.all(file => @accounts_for(file)))
    and earlier.assignments.all(assignment => assignment.files.all(file => @accounts_for(file)))
}

pub spec fn have_their_sheets(assignments: [Assignment], files: [File]) -> Bool {
  every assignment in assignments {
    every file in files {
      if assignment.owns_sheet(file.label) { assignment.files.has(file) }
    }
  }
}

pub spec fn in_order(lectures: [Lecture]) -> Bool {
  every i in 0..lectures.size {
    every j in 0..i { lectures[j].date < lectures[i].date }
  }
}

pub spec fn is_marked_optional(date: Date, files: [File], choices: Choices) -> Bool {
  not choices.required.has(date)
    and (choices.optional.has(date) or every file in files {
      if file.label.taught_on == date { file.label.is_optional }
    })
}

fn find_lectures(files: [File], choices: Choices) -> List<Lecture> {
  claim in_order(result)
  claim every lecture in result {
    if lecture.is_optional { is_marked_optional(lecture.date, files, choices) }
  }

  claim every file in files {
    if file.label.role is :lecture {
      any lecture in result { lecture.files.has(file) }
    }
  }

  files_by_day = files.group_by(file => file.label.taught_on)
  var lectures = List<Lecture>()
  for taught_on, group in files_by_day {
    invariant every lecture in lectures { not _rest.has(lecture.date) }
    invariant lectures.all_distinct(lecture => lecture.date)
    invariant every file in files {
      if file.label.role is :lecture and file.label.taught_on is some(day) and not _rest.has(day) {
        any lecture in lectures { lecture.files.has(file) }
      }
    }

    date = taught_on else continue

    // One optional extra mustn't make the whole lecture optional.
    is_marked = group.all(file => file.label.is_optional) or choices.optional.has(date)
    lectures.push(Lecture {
      date,
      week: group.filter_map(file => file.label.week).first(),
      is_optional: is_marked and not choices.required.has(date),
      files: group.filter(file => file.label.role is :lecture),
    })
  }

  lectures.sorted_by(lecture => lecture.date)
}

// A mistyped date would reorder the lectures, so their weeks have to tell the same story.
fn week_conflicts(files: [File]) -> List<Remark> {
  dated = files
    .filter_map(file => (try file.label.taught_on, try file.label.week, file.source()))
    .sorted()
  var conflicts = List<Remark>()
  for at in 1..dated.size {
    (earlier_date, earlier_week, earlier_path) = dated[at - 1]
    (date, week, path) = dated[at]
    if week < earlier_week or (date == earlier_date and week != earlier_week) {
      text = "its week and date disagree with {earlier_path}; rename or exclude one"
      conflicts.push(Remark { subject: path, text })
    }
  }

  conflicts
}

fn Course.add_material(edit self, file: File) {
  proved require file.label.role is :material
  claim @accounts_for(file) and @keeps_files_of(old self)

  if @lecture_for(file.label) is some(at) {
    @lectures[at].files.push(file)
  } else {
    @add_unplaced(file, "no lecture with a date such as 2026-10-05 matches it")
  }
}

fn Course.lecture_for(self, label: Label) -> Size? {
  if label.date is some(date) {
    // A reading may be set ahead of its week's first lecture.
    if label.week is some(own_week)
        and @lectures.find_where(lecture => lecture.week == own_week) is some(first)
        and date < @lectures[first].date {
      return first
    }

    return @lectures.find_last_where(lecture => lecture.date <= date)
  }

  if label.lecture_number is some(number) {
    return @lectures.find_where(
      lecture => lecture.files.any(file => file.label.lecture_number == number)
    )
  }

  // A week's notes shouldn't be dropped along with its optional lecture.
  week = try label.week
  @lectures.find_where(lecture => lecture.week == week and not lecture.is_optional)
    else @lectures.find_where(lecture => lecture.week == week)
}

const unnamed_kind = "assignment"

// An assignment with no number is known by its week.
fn assignment_key(label: Label) -> (Text, Int?, Int?) {
  (label.kind else unnamed_kind, label.number, if label.number is none { label.week } else { none })
}

fn Course.add_assignments(edit self, sheets: [File]) {
  proved require @assignments.is_empty()
  proved require sheets.all(file => file.label.role is :sheet and not file.label.is_tutorial)
  claim @keeps_files_of(old self)
  claim every file in sheets { @accounts_for(file) }
  claim have_their_sheets(@assignments, sheets)
  claim every assignment in @assignments { assignment.files.all(file => file.label.role is :sheet) }

  groups = sheets.group_by(file => assignment_key(file.label))
  for _, group in groups {
    invariant every file in sheets { _rest.has(assignment_key(file.label)) or @accounts_for(file) }
    invariant have_their_sheets(@assignments, sheets)

    @add_assignment(group)
  }

  @assignments.sort_by(assignment => assignment.handed_out)
}

fn Course.add_assignment(edit self, sheets: [File]) {
  proved require not sheets.is_empty() and sheets.all(file => not file.label.is_tutorial)
  proved require every file in sheets {
    file.label.role is :sheet and assignment_key(file.label) == assignment_key(sheets[0].label)
  }

  claim @keeps_files_of(old self)
  claim every file in sheets { @accounts_for(file) }
  claim every assignment in @assignments {
    (old @assignments).has(assignment) or assignment.files == sheets
  }

  week = sheets.filter_map(file => file.label.week).min()
  handed_out = @hand_out_day(sheets) else {
    @add_undated(sheets)
    return
  }

  (kind, number, _) = assignment_key(sheets[0].label)
  later_weeks = @later_weeks(sheets, handed_out)
  @assignments.push(Assignment { kind, number, week, handed_out, files: copy sheets, later_weeks })
}

// The earliest date may only be that of some hints. So a sheet with no date can overrule it, by
// having the deadline or an earlier week.
fn Course.hand_out_day(self, sheets: [File]) -> Date? {
  due = sheets.flat_map(file => file.label.deadlines).min()
  week = sheets.filter(file => file.label.date is none).filter_map(file => file.label.week).min()
  guess = @guess_hand_out(week, due)
  named = sheets.filter_map(file => file.label.date).min() else return guess
  guessed = guess else return named
  has_deadline = due is some(deadline)
    and sheets.all(file => file.label.date is none or not file.label.deadlines.has(deadline))
  has_earlier_week = week is not none
    and guessed < named.monday()
    and sheets.all(file => file.label.date != named or file.label.week != week)
  if guessed < named and (has_deadline or has_earlier_week) { guessed } else { named }
}

fn Course.later_weeks(self, sheets: [File], handed_out: Date) -> Map<Int, Date> {
  weeks = sheets.filter_map(file => file.label.week)
  first = weeks.min() else return Map()
  is_guessed = not sheets.any(file => file.label.date == handed_out)
  var days = Map<Int, Date>()
  for week in weeks {
    if week == first and is_guessed { continue }
    day = @day_in_week(week) else handed_out.plus_days(7 * (week - first)) else continue
    if day.monday() > handed_out { days[week] = day }
  }

  days
}

// That's its first lecture, or else its Monday, counting on from an earlier week's lecture.
fn Course.day_in_week(self, week: Int) -> Date? {
  if @lectures.first_where(lecture => lecture.week == week) is some(first) { return first.date }
  earlier = try @lectures.last_where(lecture => lecture.week is some(number) and number < week)
  earlier.date.monday().plus_days(7 * (week - try earlier.week))
}

// That's the first lecture of its week, or else a week before it was due.
fn Course.guess_hand_out(self, week: Int?, due: Date?) -> Date? {
  lecture_day = @lectures.first_where(lecture => week is not none and lecture.week == week)?.date
  deadline = due else return lecture_day
  if lecture_day is some(day) and day < deadline { day } else { deadline.plus_days(-7) }
}

fn early_deadlines(assignments: [Assignment]) -> List<Remark> {
  text = "it was due before it was handed out; rename or exclude it"
  assignments
    .filter(assignment => assignment.deadlines().any(date => date < assignment.handed_out))
    .map(assignment => Remark { subject: assignment.files[0].source(), text })
}

fn Course.add_undated(edit self, sheets: [File]) {
  claim @keeps_files_of(old self)
  claim every file in sheets { @accounts_for(file) }

  for file in sheets {
    @add_unplaced(file, "nothing says when it was handed out or due")
  }
}

fn Course.add_unplaced(edit self, file: File, reason: Str) {
  claim @accounts_for(file) and @keeps_files_of(old self)

  if file.is_included {
    @held.push(file)
  } else {
    @report(file.source(), "{reason}; rename or exclude it, or include it to keep it private")
  }
}

fn Course.report(edit self, subject: Str, text: Str) { @problems.push(Remark { subject, text }) }
