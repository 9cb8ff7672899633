// Infers last term's sequence of lectures, tutorials and assignments from the names of its files.
part course_assignments, course_lectures, course_solutions, course_tutorials

import time { Date }
import ./label { Label }
import ./selection { File, Remark }
import ./setup { Choices }
import ./stray_deadlines
import ./tutorial_names { Identity, key_of }

// A solution can't come out if one of its sheets never does.
pub fn stays_back(file: File, among: [File]) -> Bool {
  file.was_kept_back
    or (file.label.role is :solution
      and among.any(each => each.label.role is :sheet and each.was_kept_back))
}

pub data Course {
  lectures: List<Lecture>,
  tutorials: List<Tutorial> = [],
  assignments: List<Assignment> = [],
  held: List<File> = [],  // These were included, but have no place in the sequence.
  problems: List<Remark>,
  sheet_kinds: Set<Text>,  // Each kind of work that any sheet names, even one that's held.
}

// Returns all of its files but those that are held.
pub fn Course.placed_files(self) -> List<File> {
  @lectures.flat_map(lecture => lecture.files)
    + @tutorials.flat_map(tutorial => tutorial.files)
    + @assignments.flat_map(assignment => assignment.files)
}

pub fn infer(files: [File], choices: Choices) -> Course {
  claim in_order(result.lectures)

  // A lecture is only optional if the lecturer has marked it so.
  claim every lecture in result.lectures {
    if lecture.is_optional { is_marked_optional(lecture.date, files, choices) }
  }

  // No file is lost on the way, unless the copy is stopped.
  claim every file in files { result.accounts_for(file) }

  // An assignment has all of its sheets, and so all of their deadlines.
  claim have_their_sheets(result.assignments, files)

  // A solution is only tied to an assignment if it could be no other's.
  claim are_unambiguous(result.assignments)
  claim are_ordered_and_unambiguous(result.tutorials)
  claim leave_tutorials_their_weeks(result.assignments, result.tutorials, result.lectures)
  claim keep_to_their_kinds(result.assignments, files)

  var course = Course {
    lectures: find_lectures(files, choices),
    problems: week_conflicts(files),
    sheet_kinds: kinds_of_sheets(files),
  }

  for date in choices.optional + choices.required {
    if not course.lectures.any(lecture => lecture.date == date) {
      course.report("{date}", "the calendar marks a lecture on this day, but none was found")
    }
  }

  sheets = files.filter(file => file.label.role is :sheet)
  course.add_assignments(sheets.filter(file => not file.label.is_tutorial))
  course.add_tutorials(sheets.filter(file => file.label.is_tutorial))
  rivals = course.tutorials_with_deadlines(sheets)
  for at, file in files {
    invariant every i, each in files {
      if i < at or each.label.role is :lecture | :sheet { course.accounts_for(each) }
    }

    // The sheets are all placed by now, and placing other files takes none away.
    invariant have_their_sheets(course.assignments, files)
    invariant every each in course.assignments { each.keeps_to_its_kinds(course.sheet_kinds) }

    match file.label.role {
      :lecture | :sheet => {}
      :material => course.add_material(file)
      :solution if file.label.is_tutorial => course.add_tutorial_solution(file, rivals)
      :solution => course.add_solution(file)
      :other => course.add_unplaced(file, "it may be an exam")
    }
  }

  course.problems += early_deadlines(course.assignments) + stray_deadlines.in_course(files, course)
  course
}

pub spec fn Course.accounts_for(self, file: File) -> Bool {
  not @problems.is_empty()
    or @held.has(file)
    or (any lecture in @lectures { lecture.files.has(file) })
    or (any tutorial in @tutorials { tutorial.files.has(file) })
    or any assignment in @assignments { assignment.files.has(file) }
}

spec fn Course.keeps_files_of(self, earlier: Course) -> Bool {
  @problems.size >= earlier.problems.size
    and earlier.held.all(file => @accounts_for(file))
    and earlier.lectures.all(lecture => lecture.files.all(file => @accounts_for(file)))
    and earlier.tutorials.all(tutorial => tutorial.files.all(file => @accounts_for(file)))
    and earlier.assignments.all(assignment => assignment.files.all(file => @accounts_for(file)))
}

fn Course.add_undated(edit self, sheets: [File]) {
  claim @keeps_files_of(old self)
  claim every file in sheets { @accounts_for(file) }

  for file in sheets {
    @add_unplaced(file, "nothing says when it was handed out or due")
  }
}

fn Course.add_unplaced(edit self, file: File, reason: Str) {
  claim @accounts_for(file) and @keeps_files_of(old self)

  if file.is_included {
    @held.push(file)
  } else {
    @report(file.source(), "{reason}; rename or exclude it, or include it to keep it private")
  }
}

fn Course.report(edit self, subject: Str, text: Str) { @problems.push(Remark { subject, text }) }
