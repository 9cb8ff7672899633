// Gathers the sheets of each of last term's assignments, and works out when they were handed out.
part of course

pub type Assignment {
  pub readonly kind: Text,
  pub readonly number: Int?,
  pub readonly week: Int?,
  pub readonly handed_out: Date,
  pub readonly files: List<File>,            // Its sheets, and then its solutions.
  pub readonly later_weeks: Map<Int, Date>,  // A day for each week that follows the hand-out's.
}
  // It never has another assignment's sheet or solution.
  claim every file in @files { @owns_sheet(file.label) or @fits_solution(file.label) }

pub spec fn Assignment.owns_sheet(self, sheet: Label) -> Bool {
  sheet.role is :sheet
    and not sheet.is_tutorial
    and (sheet.kind else unnamed_kind) == @kind
    and sheet.number == @number
    and (@number is not none or sheet.week == @week)
}

pub spec fn have_their_sheets(assignments: [Assignment], files: [File]) -> Bool {
  every assignment in assignments {
    every file in files {
      if assignment.owns_sheet(file.label) { assignment.files.has(file) }
    }
  }
}

// Returns when one of its files came out last term, as far as its name says.
pub fn Assignment.day_of(self, label: Label) -> Date {
  if label.date is some(date) { return date }
  if label.role is :sheet
      and label.week is some(week)
      and @later_weeks.get(week) is some(day)
      and label.deadlines.all(deadline => day < deadline) {
    day
  } else {
    @handed_out
  }
}

// Returns the deadlines that any of its files name, earliest first.
pub fn Assignment.deadlines(self) -> List<Date> {
  claim every date in result { @has_deadline(date) }
  claim every file in @files {
    every date in file.label.deadlines { result.has(date) }
  }

  Set.of(@files.flat_map(file => file.label.deadlines)).keys().sorted()
}

pub spec fn Assignment.has_deadline(self, date: Date) -> Bool {
  opaque
  any file in @files { file.label.deadlines.has(date) }
}

const unnamed_kind = "assignment"

// An assignment with no number is known by its week.
fn assignment_key(label: Label) -> (Text, Int?, Int?) {
  (label.kind else unnamed_kind, label.number, if label.number is none { label.week } else { none })
}

fn Course.add_assignments(edit self, sheets: [File]) {
  proved require @assignments.is_empty()
  proved require sheets.all(file => file.label.role is :sheet and not file.label.is_tutorial)
  claim @keeps_files_of(old self)
  claim every file in sheets { @accounts_for(file) }
  claim have_their_sheets(@assignments, sheets)
  claim every assignment in @assignments { assignment.files.all(file => file.label.role is :sheet) }

  groups = sheets.group_by(file => assignment_key(file.label))
  for _, group in groups {
    invariant every file in sheets { _rest.has(assignment_key(file.label)) or @accounts_for(file) }
    invariant have_their_sheets(@assignments, sheets)

    @add_assignment(group)
  }

  @assignments.sort_by(assignment => assignment.handed_out)
}

fn Course.add_assignment(edit self, sheets: [File]) {
  proved require not sheets.is_empty() and sheets.all(file => not file.label.is_tutorial)
  proved require every file in sheets {
    file.label.role is :sheet and assignment_key(file.label) == assignment_key(sheets[0].label)
  }

  claim @keeps_files_of(old self)
  claim every file in sheets { @accounts_for(file) }
  claim every assignment in @assignments {
    (old @assignments).has(assignment) or assignment.files == sheets
  }

  week = sheets.filter_map(file => file.label.week).min()
  handed_out = @hand_out_day(sheets) else {
    @add_undated(sheets)
    return
  }

  (kind, number, _) = assignment_key(sheets[0].label)
  later_weeks = @later_weeks(sheets, handed_out)
  @assignments.push(Assignment { kind, number, week, handed_out, files: copy sheets, later_weeks })
}

// The earliest date may only be that of some hints. So a sheet with no date can overrule it, by
// having the deadline or an earlier week.
fn Course.hand_out_day(self, sheets: [File]) -> Date? {
  due = sheets.flat_map(file => file.label.deadlines).min()
  week = sheets.filter(file => file.label.date is none).filter_map(file => file.label.week).min()
  guess = @guess_hand_out(week, due)
  named = sheets.filter_map(file => file.label.date).min() else return guess
  guessed = guess else return named
  has_deadline = due is some(deadline)
    and sheets.all(file => file.label.date is none or not file.label.deadlines.has(deadline))
  has_earlier_week = week is not none
    and guessed < named.monday()
    and sheets.all(file => file.label.date != named or file.label.week != week)
  if guessed < named and (has_deadline or has_earlier_week) { guessed } else { named }
}

fn Course.later_weeks(self, sheets: [File], handed_out: Date) -> Map<Int, Date> {
  weeks = sheets.filter_map(file => file.label.week)
  first = weeks.min() else return Map()
  is_guessed = not sheets.any(file => file.label.date == handed_out)
  var days = Map<Int, Date>()
  for week in weeks {
    if week == first and is_guessed { continue }
    day = @day_in_week(week) else handed_out.plus_days(7 * (week - first)) else continue
    if day.monday() > handed_out { days[week] = day }
  }

  days
}

// That's its first lecture, or else its Monday, counting on from an earlier week's lecture.
fn Course.day_in_week(self, week: Int) -> Date? {
  if @lectures.first_where(lecture => lecture.week == week) is some(first) { return first.date }
  earlier = try @lectures.last_where(lecture => lecture.week is some(number) and number < week)
  earlier.date.monday().plus_days(7 * (week - try earlier.week))
}

// That's the first lecture of its week, or else a week before it was due.
fn Course.guess_hand_out(self, week: Int?, due: Date?) -> Date? {
  lecture_day = @lectures.first_where(lecture => week is not none and lecture.week == week)?.date
  deadline = due else return lecture_day
  if lecture_day is some(day) and day < deadline { day } else { deadline.plus_days(-7) }
}

fn early_deadlines(assignments: [Assignment]) -> List<Remark> {
  text = "it was due before it was handed out; rename or exclude it"
  assignments
    .filter(assignment => assignment.deadlines().any(date => date < assignment.handed_out))
    .map(assignment => Remark { subject: assignment.files[0].source(), text })
}
