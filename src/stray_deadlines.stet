// An assignment only has the deadlines that its own files name. This finds one in another file's
// name that may be meant for it, and that its solution wouldn't wait for.
import ./course { Assignment }
import ./label { Label }
import ./selection { File, Remark }
import ./setup { Choices }

pub fn in_course(files: [File], held: [File], assignments: [Assignment]) -> List<Remark> {
  extensions = assignments.filter(is_only_extension).flat_map(assignment => assignment.files)
  strays = Set.of((extensions + held).map(file => file.source()))

  // A file such as hw1-hw2-resit-2026-10-30 belongs to one assignment at most.
  files
    .filter(
      file => file.label.names_several or file.label.role is :other or strays.has(file.source())
    )
    .filter_map(file => missed_deadline(file.source(), assignments))
}

// By excluding a file, the lecturer says that its deadline doesn't count.
pub fn in_left_out(
  left_out: [Remark],
  choices: Choices,
  assignments: [Assignment],
) -> List<Remark> {
  left_out
    .filter(each => not choices.excluded.any(pattern => pattern.covers(each.subject)))
    .filter_map(each => missed_deadline(each.subject, assignments))
}

fn missed_deadline(path: Str, assignments: [Assignment]) -> Remark? {
  notice = Label.of(path)
  if notice.deadlines.is_empty() and not notice.has_unread_deadline { return none }

  // A marked copy of a sheet only repeats that sheet's deadlines.
  candidates = assignments.filter(assignment => may_be_for(assignment, notice, path))
  if candidates.any(assignment => accounts_for(assignment, notice)) { return none }

  others = if notice.role is :solution { other_work(notice, candidates, assignments) } else { [] }
  for assignment in reverse others + candidates {
    last = assignment.deadlines().last() else continue
    if (notice.has_unread_deadline or notice.deadlines.any(deadline => deadline > last))
        and assignment.files.first_where(file => file.label.role is :solution) is some(solution) {
      text = "{solution.source()} wouldn't wait for this deadline; "
        + "put it in that assignment's name too, or else rename or exclude this"
      return Remark { subject: path, text }
    }
  }

  none
}

// The number in project-solution-1 matches hw1, but its deadline may be the project's.
fn other_work(
  solution: Label,
  matches: [Assignment],
  assignments: [Assignment],
) -> List<Assignment> {
  kinds = solution.kinds.filter(kind => matches.any(each => not each.names(kind)))
  assignments.filter(assignment => kinds.any(kind => assignment.names(kind)))
}

fn may_be_for(assignment: Assignment, notice: Label, path: Str) -> Bool {
  if notice.names_several {
    return assignment.number is some(number) and label.may_cover(path, assignment.kind, number)
  }

  // Any kind of work may be called an assignment.
  if notice.kind is some(kind) and kind != assignment.kind and kind != "assignment" { return false }
  match (notice.number, notice.week) {
    (some(number), _) => number == assignment.number
    // An extension may be named for the week in which it was announced.
    (none, some(week)) if notice.is_extension => (assignment.week else week) <= week
    (none, some(week)) => week == assignment.week
    (none, none) => notice.kind is not none or notice.is_extension
  }
}

fn accounts_for(assignment: Assignment, notice: Label) -> Bool {
  not (notice.names_several or notice.has_unread_deadline or is_only_extension(assignment))
    and notice.deadlines.all(deadline => assignment.deadlines().has(deadline))
}

// Such an assignment is likely to be part of another.
fn is_only_extension(assignment: Assignment) -> Bool {
  assignment.files.all(file => file.label.is_extension)
}
