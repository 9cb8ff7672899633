// Puts last term's course into the new calendar, giving each file its new name and its day.
part plan_misfits, plan_tutorials

import time { Date, days_between }
import ./calendar { Calendar }
import ./course { Assignment, Course, Lecture, Tutorial }
import ./fit { Place }
import ./meetings
import ./names { Padding }
import ./schedule { Deadline, Item, Schedule, Timing }
import ./selection { File, Remark }
import ./timing { Move }

pub data FileCopy {
  file: File,
  item: Item,
  unmoved_date: Date? = none,  // The first date that renaming left in its path.
}

pub type PlannedLecture {
  pub readonly was: Lecture,
  pub readonly place: Place,
  pub readonly copies: List<FileCopy>,
}
  // Only an optional lecture is dropped.
  claim if @place is :dropped { @was.is_optional }
  // If it has a day, each of its files is copied, and is released then unless it was kept back.
  claim @copies.size == if @place is :on(_) { @was.files.size } else { 0 }
  claim every i, each in @copies {
    @was.files.get(i) == each.file and @place is :on(day) and each.is_timed_for(day)
  }

spec fn FileCopy.is_timed_for(self, day: Date) -> Bool {
  if @file.was_kept_back { @item.timing is :hold } else { @item.timing == :release(day) }
}

pub type PlannedAssignment {
  pub readonly was: Assignment,
  pub readonly name: Text,
  pub readonly moved: Map<Date, Date>,  // This maps each of its old dates to the new one.
  pub readonly handed_out: Date,
  pub readonly deadlines: List<Date>,
  pub readonly copies: List<FileCopy>,
}
  claim @moved.get(@was.handed_out) == @handed_out
  // It has every deadline that any of its files named, and no other.
  claim every file in @was.files {
    every date in file.label.deadlines { @moved.get(date) is some(new) and @deadlines.has(new) }
  }
  claim every new in @deadlines {
    any date: Date { @was.has_deadline(date) and @moved.get(date) == new }
  }
  // Students have at least as long between any two of its dates as they had.
  claim keeps_gaps(@moved)
  claim every each in @copies { @is_timed_right(each) }

// Unless it's kept back, a solution is tied to its own deadlines, and a sheet goes out on the new
// date of its old day.
spec fn PlannedAssignment.is_timed_right(self, each: FileCopy) -> Bool {
  if course.stays_back(each.file, @was.files) {
    each.item.timing is :hold
  } else if each.file.label.role is :solution {
    each.item.timing is :solution(name, day) and name == @name and @deadlines.all(due => due < day)
  } else {
    each.item.timing is :sheet(name, day)
      and name == @name
      and @moved.get(sheet_day(each.file, @was)) == day
  }
}

// Returns whether a deadline follows all of its sheets. Until one does, its solutions are held.
pub fn PlannedAssignment.has_final_deadline(self) -> Bool {
  last = @deadlines.max() else return false
  not @copies.any(each => each.item.timing is :sheet(_, day) and day > last)
}

// The schedule then doesn't name their assignment or tutorial, and so can't give it a deadline.
fn are_all_held(copies: [FileCopy]) -> Bool { copies.all(each => each.item.timing is :hold) }

pub spec fn PlannedAssignment.copies_every_file(self) -> Bool {
  @copies.size == @was.files.size and every i, file in @was.files { @copies[i].file == file }
}

spec fn sheet_day(sheet: File, assignment: Assignment) -> Date {
  day = assignment.day_of(sheet.label)
  if day > assignment.handed_out { day } else { assignment.handed_out }
}

spec fn keeps_gaps(moved: Map<Date, Date>) -> Bool {
  every start, new_start in moved {
    every end, new_end in moved {
      if start <= end { days_between(new_start, new_end) >= days_between(start, end) }
    }
  }
}

pub type Plan {
  pub readonly calendar: Calendar,
  pub readonly lectures: List<PlannedLecture>,
  pub readonly tutorials: List<PlannedTutorial>,
  pub readonly tutorials_with_no_room: List<Tutorial>,
  pub readonly assignments: List<PlannedAssignment>,
  pub readonly held: List<FileCopy>,
}
  // Of any two lectures that have days, the one that was given first still is.
  claim every first in @lectures {
    every second in @lectures {
      if first.was.date < second.was.date and first.place is :on(a) and second.place is :on(b) {
        a < b
      }
    }
  }
  // No lecture lands on a holiday, outside the term or on the wrong day of the week.
  claim every lecture in @lectures {
    if lecture.place is :on(day) { @calendar.may_teach_on(day) }
  }
  // No lecture goes without a day while one is free.
  claim @lectures.all(lecture => lecture.place is :on(_)) or every day: Date {
    if @calendar.may_teach_on(day) { @lectures.any(lecture => lecture.place == :on(day)) }
  }
  // Nothing is handed out or due on a holiday, or before a lecture that it used to follow.
  claim every assignment in @assignments { is_in_step(assignment.moved, @lectures, @calendar) }
  // Each file of an assignment is copied, and no two assignments can be confused in the schedule.
  claim every assignment in @assignments { assignment.copies_every_file() }
  claim @assignments.all_distinct(assignment => assignment.name)
  // Every group has each tutorial, in order, and never before a lecture that it follows.
  claim are_met_in_order(@tutorials)
  claim every each in @tutorials {
    each.has_every_group(@calendar) and is_ready_on(each.handed_out, each.was, @lectures)
  }
  // Nor can a tutorial be confused with another, or with an assignment.
  claim @tutorials.all_distinct(tutorial => tutorial.name)
  claim every each in @tutorials { @assignments.all(other => other.name != each.name) }
  claim every each in @held { each.item.timing is :hold }

spec fn is_in_step(moved: Map<Date, Date>, lectures: [PlannedLecture], calendar: Calendar) -> Bool {
  opaque
  every date, new in moved {
    calendar.is_open(new) and every lecture in lectures {
      if lecture.was.date <= date and lecture.place is :on(day) { days_between(day, new) >= 0 }
    }
  }
}

pub fn Plan.new(last_term: Course, calendar: Calendar) -> Plan {
  proved require course.in_order(last_term.lectures)
  claim if succeeds { result.calendar == calendar }

  // Every lecture, assignment and tutorial is accounted for.
  claim if succeeds { result.lectures.size == last_term.lectures.size }
  claim if succeeds {
    every i, lecture in result.lectures { lecture.was == last_term.lectures[i] }
  }

  claim if succeeds { result.assignments.size == last_term.assignments.size }
  claim if succeeds {
    every i, assignment in result.assignments { assignment.was == last_term.assignments[i] }
  }

  claim if succeeds {
    result.tutorials.map(each => each.was) + result.tutorials_with_no_room == last_term.tutorials
  }

  claim if succeeds { result.held.map(each => each.file) == last_term.held }

  padding = Padding.of(last_term.placed_files().map(file => file.own.path))
  places = fit.place_lectures(last_term.lectures.map(lecture => lecture.is_optional), calendar)
  var lectures = List<PlannedLecture>()
  for at, lecture in last_term.lectures {
    place = places[at]
    lectures.push(PlannedLecture {
      was: lecture,
      place,
      copies: lecture_copies(lecture, place, calendar, padding),
    })
  }

  var assignments = List<PlannedAssignment>()
  for assignment in last_term.assignments {
    assignments.push(plan_assignment(assignment, assignments, lectures, calendar, padding))
  }

  tutorials = plan_tutorials(last_term.tutorials, assignments, lectures, calendar, padding)
  Plan {
    calendar,
    lectures,
    tutorials_with_no_room: copy last_term.tutorials[tutorials.size..],
    tutorials,
    assignments,
    held: last_term.held.map(file => FileCopy {
      file,
      item: Item { path: file.own.path, timing: :hold },
    }),
  }
}

fn lecture_copies(
  lecture: Lecture,
  place: Place,
  calendar: Calendar,
  padding: Padding,
) -> List<FileCopy> {
  :on(day) = place else return []
  lecture.files.map(file => lecture_copy(file, lecture.date, day, calendar, padding))
}

fn lecture_copy(
  file: File,
  was_on: Date,
  day: Date,
  calendar: Calendar,
  padding: Padding,
) -> FileCopy {
  claim result.file == file and result.is_timed_for(day)

  moved = Map.of_pairs([(file.label.date else was_on, day)])
  when: Timing = if file.was_kept_back { :hold } else { :release(day) }
  renamed_copy(file, when, calendar.week_of(day), padding, moved)
}

fn plan_assignment(
  was: Assignment,
  earlier: [PlannedAssignment],
  lectures: [PlannedLecture],
  calendar: Calendar,
  padding: Padding,
) -> PlannedAssignment {
  claim if succeeds {
    result.was == was and is_in_step(result.moved, lectures, calendar)
  }

  claim if succeeds { result.copies_every_file() }
  claim if succeeds { earlier.all(other => other.name != result.name) }

  moved = move_milestones(was, lectures, calendar)
  handed_out = new_date(moved, was.handed_out)
  var planned = PlannedAssignment {
    was,
    name: free_name(
      was.kind,
      was.number,
      handed_out,
      name => earlier.any(other => other.name == name),
    ),
    moved,
    handed_out,
    deadlines: was.deadlines().map(deadline => new_date(moved, deadline)),
    copies: [],
  }

  var copies = List<FileCopy>()
  for file in was.files { copies.push(planned.copy_of(file, calendar, padding)) }
  planned.copies = copies
  planned
}

// The schedule ties a solution to its deadlines by this name, so no two may be the same.
fn free_name(kind: Str, number: Int?, day: Date, is_taken: fn(Str) -> Bool) -> Text {
  claim not is_taken(result)

  wanted = if number is some(known) { "{kind}{known}" } else { "{kind}-{day}" }
  var name = copy wanted, count = 1
  while is_taken(name) {
    count += 1
    name = "{wanted}-{count}"
  }

  name
}

// Maps each of an assignment's old dates to its new one.
fn move_milestones(
  assignment: Assignment,
  lectures: [PlannedLecture],
  calendar: Calendar,
) -> Map<Date, Date> {
  claim if succeeds {
    keeps_gaps(result) and is_in_step(result, lectures, calendar)
  }

  // An earlier date than the assignment's can only say when a solution was written.
  file_dates = assignment.files
    .map(file => assignment.day_of(file.label))
    .filter(date => date > assignment.handed_out)
  var milestones = file_dates + assignment.deadlines() + [assignment.handed_out]
  milestones.sort()
  milestones.dedup()

  moves = lectures.map(lecture => Move {
    from: lecture.was.date,
    to: if lecture.place is :on(day) { day } else { none },
  })

  new_dates = timing.move_dates(milestones, moves, calendar)
  var moved = Map<Date, Date>()
  for at, date in new_dates {
    invariant every from, to in moved {
      any i in 0..at { milestones[i] == from and new_dates[i] == to }
    }

    moved[milestones[at]] = date
  }

  moved
}

fn new_date(moved: Map<Date, Date>, milestone: Date) -> Date {
  moved.get(milestone) else panic("every milestone is moved")
}

fn PlannedAssignment.copy_of(self, file: File, calendar: Calendar, padding: Padding) -> FileCopy {
  claim if succeeds { result.file == file and @is_timed_right(result) }

  // Its name is given the same new deadlines as the schedule, since students go by the name.
  claim before names.rename(_, _, _, dates) {
    every deadline in file.label.deadlines { dates.get(deadline) == @moved.get(deadline) }
  }

  label = file.label
  old_day = @was.day_of(label)
  wanted = if old_day > @was.handed_out { new_date(@moved, old_day) } else { @handed_out }
  day = if label.role is :solution { timing.solution_date(wanted, @deadlines) } else { wanted }

  // A date or a week that the file shared with its assignment is still shared, so that they stay in
  // one folder. Any other says when the file is released.
  var moved = copy @moved
  if old_day != @was.handed_out and not label.deadlines.has(old_day) { moved[old_day] = day }
  shares_week = label.week is some(own) and own == @was.week and not @was.later_weeks.has(own)
  week = calendar.week_of(if shares_week { @handed_out } else { day })
  renamed_copy(file, work_timing(file, @was.files, @name, day), week, padding, moved)
}

// Returns the timing of one of an assignment's or a tutorial's files.
fn work_timing(file: File, among: [File], name: Str, day: Date) -> Timing {
  match file.label.role {
    _ if course.stays_back(file, among) => :hold
    :solution => :solution(name, day)
    else => :sheet(name, day)
  }
}

// `moved` has the new date for each of the old ones that are to be rewritten.
fn renamed_copy(
  file: File,
  take when: Timing,
  week: Int,
  padding: Padding,
  moved: Map<Date, Date>,
) -> FileCopy {
  FileCopy {
    file,
    item: Item { path: names.rename(file.own.path, week, padding, moved), timing: when },
    unmoved_date: names.first_unmoved_date(file.own.path, moved),
  }
}

pub fn Plan.copies(self) -> List<FileCopy> {
  claim result == @all_copies()

  @lectures.flat_map(lecture => lecture.copies)
    + @tutorials.flat_map(tutorial => tutorial.copies)
    + @assignments.flat_map(assignment => assignment.copies)
    + @held
}

pub fn Plan.schedule(self) -> Schedule {
  claim @is_scheduled_by(result)

  var deadlines = List<Deadline>()
  for tutorial in @tutorials { deadlines += tutorial.meeting_lines() }
  for each in @assignments {
    deadlines += deadline_lines(each.name, each.deadlines, each.copies)
  }

  Schedule { items: @copies().map(each => each.item), deadlines }
}

fn deadline_lines(name: Str, dates: [Date], copies: [FileCopy]) -> List<Deadline> {
  claim are_lines_for(result, name, dates, copies)

  if are_all_held(copies) { [] } else { dates.map(date => Deadline { assignment: name, date }) }
}

spec fn are_lines_for(lines: [Deadline], name: Str, dates: [Date], copies: [FileCopy]) -> Bool {
  lines.all(line => line.assignment == name and dates.has(line.date))
    and (are_all_held(copies) or dates.all(date => lines.has(Deadline { assignment: name, date })))
}

// There's a line for each copy. Each assignment that isn't all held has all of its own deadlines,
// and none has any others. A tutorial's are its meetings.
pub spec fn Plan.is_scheduled_by(self, saved: Schedule) -> Bool {
  saved.items == @all_copies().map(each => each.item)
    and (every assignment in @assignments {
      are_all_held(assignment.copies) or every date in assignment.deadlines {
        saved.deadlines.has(Deadline { assignment: assignment.name, date })
      }
    })
    and (every tutorial in @tutorials {
      are_all_held(tutorial.copies) or every date in tutorial.meetings {
        saved.deadlines.has(Deadline { assignment: tutorial.name, date })
      }
    })
    and (every line in saved.deadlines {
      every tutorial in @tutorials {
        if tutorial.name == line.assignment { tutorial.meetings.has(line.date) }
      }
    })
    and every line in saved.deadlines {
      every assignment in @assignments {
        if assignment.name == line.assignment { assignment.deadlines.has(line.date) }
      }
    }
}

pub spec fn Plan.all_copies(self) -> [FileCopy] {
  @lectures.flat_map(lecture => lecture.copies)
    + @tutorials.flat_map(tutorial => tutorial.copies)
    + @assignments.flat_map(assignment => assignment.copies)
    + @held
}
