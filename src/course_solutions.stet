// Matches each solution to its assignment or tutorial. One that's tied to the wrong work waits for
// the wrong deadline, so if there's any doubt, it's tied to none.
part of course

table Doubt           | reason: Str {
  no_assignment       | "no assignment matches this solution"
  no_tutorial         | "no tutorial matches this solution"
  several_assignments | "several assignments match this solution"
  several_tutorials   | "several tutorials match this solution"
  names_assignments   | "it solves several assignments"
  names_tutorials     | "it solves several tutorials"
  week_has_tutorial   | "an assignment and a tutorial both match this solution"
  names_other_work    | "it may solve other work"
}

// If it's sure, it has the position of the assignment or the tutorial.
type Match = sure(Size) | unsure(Doubt)

fn Course.add_solution(edit self, file: File) {
  proved require file.label.role is :solution and not file.label.is_tutorial
  claim @accounts_for(file) and @keeps_files_of(old self)
  claim if are_unambiguous(old @assignments) { are_unambiguous(@assignments) }
  claim if leave_tutorials_their_weeks(old @assignments, old @tutorials, old @lectures) {
    leave_tutorials_their_weeks(@assignments, @tutorials, @lectures)
  }

  claim if (old @assignments).all(each => each.keeps_to_its_kinds(@sheet_kinds)) {
    @assignments.all(each => each.keeps_to_its_kinds(@sheet_kinds))
  }

  claim @assignments.size == old @assignments.size
  claim every i, now in @assignments {
    was = (old @assignments)[i]
    (now.kind, now.number, now.week) == (was.kind, was.number, was.week)
      and was.files.all(each => now.files.has(each))
  }

  match @assignment_for(file.label) {
    :sure(at) => @assignments[at].files.push(file)
    :unsure(doubt) => @add_unplaced(file, doubt.reason)
  }
}

fn Course.assignment_for(self, solution: Label) -> Match {
  var matches = List<Size>()
  for at, assignment in @assignments {
    invariant every i in 0..at {
      if @assignments[i].fits_solution(solution) { matches.has(i) }
    }

    if may_solve(solution, assignment) { matches.push(at) }
  }

  if matches.is_empty() { return :unsure(:no_assignment) }
  [at] = matches else return :unsure(:several_assignments)
  if @doubt_about(solution, @assignments[at]) is some(doubt) { :unsure(doubt) } else { :sure(at) }
}

// A solution's week may be when it came out, so that only counts if there's no number.
fn may_solve(solution: Label, assignment: Assignment) -> Bool {
  if solution.kind is some(kind) and kind != assignment.kind { return false }
  if solution.number is not none { return solution.number == assignment.number }
  if solution.week is not none {
    solution.week == assignment.week
  } else {
    solution.kind is not none
  }
}

// A match goes by one kind and one number or week, and the solution's path may say more than that,
// or too little. The lecturer is told the first of these doubts.
fn Course.doubt_about(self, solution: Label, assignment: Assignment) -> Doubt? {
  // hw1-hw2-key.pdf matches hw1, and would be out while hw2 was still open.
  if solution.names_several { return :names_assignments }

  // week1/solutions.pdf matches that week's assignment, and may be out before every group has met.
  if @names_only_a_tutorials_week(solution) { return :week_has_tutorial }

  // project-solution-1.pdf matches hw1 by its number, and may be out while the project is open.
  if solution.kinds.any(kind => @is_other_work(kind, assignment)) { return :names_other_work }

  none
}

fn Course.names_only_a_tutorials_week(self, solution: Label) -> Bool {
  if solution.kind is not none or solution.number is not none { return false }
  week = solution.week else return false
  mondays =
    @lectures.filter_map(lecture => if lecture.week == week { lecture.date.monday() } else { none })
  @tutorials.any(tutorial => tutorial.week == week or mondays.has(tutorial.date.monday()))
}

// Returns whether some sheet of the course names this kind of work, and none of the assignment's
// does. So hw1/solutions/ex2.py is only in doubt if exercises are set apart from hw1.
fn Course.is_other_work(self, kind: Text, assignment: Assignment) -> Bool {
  @sheet_kinds.has(kind) and not assignment.has_sheet_naming(kind)
}

// Returns the assignments that a solution may be for, going by the other work that it names.
pub fn Course.other_work(self, solution: Label, matches: [Assignment]) -> List<Assignment> {
  kinds = solution.kinds.filter(kind => matches.any(each => @is_other_work(kind, each)))
  @assignments.filter(assignment => kinds.any(kind => assignment.has_sheet_naming(kind)))
}

fn Assignment.has_sheet_naming(self, kind: Text) -> Bool {
  @files.any(file => file.label.role is :sheet and file.label.kinds.has(kind))
}

fn kinds_of_sheets(files: [File]) -> Set<Text> {
  claim every kind: Text {
    if has_sheet_of_kind(files, kind) { result.has(kind) }
  }

  Set.of(files.filter(file => file.label.role is :sheet).flat_map(file => file.label.kinds))
}

fn Course.add_tutorial_solution(edit self, file: File, rivals: [Identity]) {
  proved require file.label.role is :solution and file.label.is_tutorial
  claim @accounts_for(file) and @keeps_files_of(old self)
  claim if are_ordered_and_unambiguous(old @tutorials) { are_ordered_and_unambiguous(@tutorials) }

  match @tutorial_for(file.label, rivals) {
    :sure(at) => @tutorials[at].files.push(file)
    :unsure(doubt) => @add_unplaced(file, doubt.reason)
  }
}

fn Course.tutorial_for(self, solution: Label, rivals: [Identity]) -> Match {
  var matches = List<Size>()
  for at, tutorial in @tutorials {
    invariant every i in 0..at {
      if @tutorials[i].fits_solution(solution) { matches.has(i) }
    }

    identity = Identity { number: tutorial.number, week: tutorial.week, date: tutorial.date }
    if identity.matches(solution) { matches.push(at) }
  }

  if matches.is_empty() { return :unsure(:no_tutorial) }
  [at] = matches else return :unsure(:several_tutorials)

  // tutorial1-2-key.pdf matches tutorial 1, and would be out before the groups had met for 2.
  if solution.names_several { return :unsure(:names_tutorials) }

  // A tutorial with a deadline isn't among the matches, and may still be open.
  if rivals.any(rival => rival.matches(solution)) { return :unsure(:several_tutorials) }

  :sure(at)
}

// These were read as assignments, but a tutorial's solution with no number may still be theirs.
fn Course.tutorials_with_deadlines(self, sheets: [File]) -> List<Identity> {
  if @tutorials.is_empty() { return [] }
  labels = sheets
    .filter(file => not file.label.is_tutorial)
    .filter_map(file => tutorial_names.label_of(file.own.path))
  tutorial_names.identities(labels).values()
}

// The rest says what a match has to be, for the claims. None of it calls the code above.

// A solution's week may be when it came out, so that only counts if there's no number.
pub spec fn Assignment.fits_solution(self, solution: Label) -> Bool {
  solution.role is :solution
    and not solution.is_tutorial
    and not solution.names_several
    and (solution.kind is none or solution.kind == @kind)
    and match (solution.number, solution.week) {
      (some(number), _) => number == @number
      (none, some(week)) => week == @week
      (none, none) => solution.kind is not none
    }
}

spec fn Tutorial.fits_solution(self, solution: Label) -> Bool {
  solution.role is :solution
    and solution.is_tutorial
    and not solution.names_several
    and match (solution.number, solution.week) {
      (some(number), _) => number == @number
      (none, some(week)) => week == @week
      (none, none) => solution.date is none or solution.date == @date
    }
}

pub spec fn are_unambiguous(assignments: [Assignment]) -> Bool {
  every i, assignment in assignments {
    every j, other in assignments {
      i == j or every file in assignment.files { not other.fits_solution(file.label) }
    }
  }
}

// They're in order of old day, and no solution that one has could be another's.
pub spec fn are_ordered_and_unambiguous(tutorials: [Tutorial]) -> Bool {
  every i, tutorial in tutorials {
    every j, other in tutorials {
      (i >= j or tutorial.date <= other.date)
        and (i == j or every file in tutorial.files { not other.fits_solution(file.label) })
    }
  }
}

// No assignment has a solution that says nothing but a tutorial's week.
pub spec fn leave_tutorials_their_weeks(
  assignments: [Assignment],
  tutorials: [Tutorial],
  lectures: [Lecture],
) -> Bool {
  every assignment in assignments {
    every file in assignment.files {
      if file.label.role is :solution and file.label.kind is none and file.label.number is none {
        every tutorial in tutorials { not tutorial.has_week(file.label.week, lectures) }
      }
    }
  }
}

// Its sheets name that week, or it met in the same Monday to Sunday as one of that week's lectures.
spec fn Tutorial.has_week(self, week: Int?, lectures: [Lecture]) -> Bool {
  @week == week or any lecture in lectures {
    lecture.week == week and lecture.date.monday() == @date.monday()
  }
}

// No assignment has a solution that names a kind of work which only other work's sheets name.
pub spec fn keep_to_their_kinds(assignments: [Assignment], files: [File]) -> Bool {
  every assignment in assignments {
    every file in assignment.files {
      every kind in file.label.kinds {
        if file.label.role is :solution and has_sheet_of_kind(files, kind) {
          has_sheet_of_kind(assignment.files, kind)
        }
      }
    }
  }
}

spec fn Assignment.keeps_to_its_kinds(self, sheet_kinds: Set<Text>) -> Bool {
  every file in @files {
    every kind in file.label.kinds {
      if file.label.role is :solution and sheet_kinds.has(kind) { has_sheet_of_kind(@files, kind) }
    }
  }
}

spec fn has_sheet_of_kind(files: [File], kind: Text) -> Bool {
  any file in files { file.label.role is :sheet and file.label.kinds.has(kind) }
}
