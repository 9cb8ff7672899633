// An assignment only has the deadlines that its own files name. This finds one in another file's
// name that may be meant for it, and that its solution wouldn't wait for.
import ./course { Assignment, Course }
import ./label { Label }
import ./selection { File, Remark }
import ./setup { Choices }

pub fn in_course(files: [File], last_term: Course) -> List<Remark> {
  extensions =
    last_term.assignments.filter(is_only_extension).flat_map(assignment => assignment.files)
  strays = Set.of((extensions + last_term.held).map(file => file.source()))

  // A file such as hw1-hw2-resit-2026-10-30 belongs to one assignment at most.
  files
    .filter(
      file => file.label.names_several or file.label.role is :other or strays.has(file.source())
    )
    .filter_map(file => missed_deadline(file.source(), last_term))
}

// By excluding a file, the lecturer says that its deadline doesn't count.
pub fn in_left_out(left_out: [Remark], choices: Choices, last_term: Course) -> List<Remark> {
  left_out
    .filter(each => not choices.excluded.any(pattern => pattern.covers(each.subject)))
    .filter_map(each => missed_deadline(each.subject, last_term))
}

fn missed_deadline(path: Str, last_term: Course) -> Remark? {
  notice = Label.of(path)
  if notice.deadlines.is_empty() and not notice.has_unread_deadline { return none }

  // A marked copy of a sheet only repeats that sheet's deadlines.
  candidates = last_term.assignments.filter(assignment => may_be_for(assignment, notice, path))
  if candidates.any(assignment => accounts_for(assignment, notice)) { return none }

  // The number in project-solution-1 matches hw1, but its deadline may be the project's.
  others = if notice.role is :solution { last_term.other_work(notice, candidates) } else { [] }
  for assignment in reverse others + candidates {
    last = assignment.deadlines().last() else continue
    if (notice.has_unread_deadline or notice.deadlines.any(deadline => deadline > last))
        and assignment.files.first_where(file => file.label.role is :solution) is some(solution) {
      text = "{solution.source()} wouldn't wait for this deadline; "
        + "put it in that assignment's name too, or else rename or exclude this"
      return Remark { subject: path, text }
    }
  }

  none
}

fn may_be_for(assignment: Assignment, notice: Label, path: Str) -> Bool {
  if notice.names_several {
    return assignment.number is some(number) and label.may_cover(path, assignment.kind, number)
  }

  // Any kind of work may be called an assignment.
  if notice.kind is some(kind) and kind != assignment.kind and kind != "assignment" { return false }
  match (notice.number, notice.week) {
    (some(number), _) => number == assignment.number
    // An extension may be named for the week in which it was announced.
    (none, some(week)) if notice.is_extension => (assignment.week else week) <= week
    (none, some(week)) => week == assignment.week
    (none, none) => notice.kind is not none or notice.is_extension
  }
}

fn accounts_for(assignment: Assignment, notice: Label) -> Bool {
  not (notice.names_several or notice.has_unread_deadline or is_only_extension(assignment))
    and notice.deadlines.all(deadline => assignment.deadlines().has(deadline))
}

// Such an assignment is likely to be part of another.
fn is_only_extension(assignment: Assignment) -> Bool {
  assignment.files.all(file => file.label.is_extension)
}
