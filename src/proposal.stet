// A whole rollover: the plan, and all that the lecturer should know before it's carried out.
import time { Date }
import ./course { Assignment, Course }
import ./plan { Plan }
import ./selection { Entry, File, Remark, Selection }
import ./setup { Setup }
import ./stray_deadlines

pub type Proposal {
  pub readonly plan: Plan,
  pub readonly left_out: List<Remark>,
  pub readonly warnings: List<Remark>,
  pub readonly problems: List<Remark>,  // Each of these stops the copy.
}
  claim if @problems.is_empty() { @plan.fits() and @plan.tutorials_with_no_room.is_empty() }

pub fn Proposal.new(entries: [Entry], selected: Selection, given: Setup) -> Proposal {
  claim if succeeds { result.plan.calendar == given.calendar }

  // A file that's in doubt stops the copy.
  claim if succeeds and result.problems.is_empty() { selected.problems.is_empty() }

  // If nothing stops it, each file that was selected is copied, unless its lecture is dropped.
  claim if succeeds and result.problems.is_empty() {
    every file in selected.files { is_copied_or_dropped(file, result.plan) }
  }

  // Only a lecture that the lecturer marked optional is dropped.
  claim if succeeds {
    every lecture in result.plan.lectures {
      if lecture.place is :dropped {
        course.is_marked_optional(lecture.was.date, selected.files, given.choices)
      }
    }
  }

  // Each assignment has all of its sheets, and so all of their deadlines.
  claim if succeeds {
    course.have_their_sheets(result.plan.assignments.map(each => each.was), selected.files)
  }

  // No solution is tied to one assignment if it could be another's.
  claim if succeeds {
    course.are_unambiguous(result.plan.assignments.map(each => each.was))
  }

  // The same goes for tutorials, which the groups take in last term's order.
  claim if succeeds {
    course.are_ordered_and_unambiguous(result.plan.tutorials.map(each => each.was))
  }

  // Nor is one tied to an assignment by its week alone, if that's a tutorial's week too.
  claim if succeeds {
    course.leave_tutorials_their_weeks(
      result.plan.assignments.map(each => each.was),
      result.plan.tutorials.map(each => each.was),
      result.plan.lectures.map(each => each.was),
    )
  }

  // Nor if it names a kind of work that only other work's sheets name.
  claim if succeeds {
    course.keep_to_their_kinds(result.plan.assignments.map(each => each.was), selected.files)
  }

  last_term = course.infer(selected.files, given.choices)
  planned = Plan(last_term, given.calendar)
  misfits = planned.misfits()
  problems = selected.problems
    + last_term.problems
    + misfits.lectures
    + misfits.assignments
    + misfits.shared_names
    + misfits.folder_names
    + stray_deadlines.in_left_out(selected.left_out, given.choices, last_term)
    + missing_lectures(last_term)
    + misfits.tutorials
  Proposal {
    left_out: dropped_files(planned) + selected.left_out,
    warnings: assignment_warnings(planned)
      + tutorial_warnings(planned)
      + unused_lines(entries, given)
      + unmoved_dates(planned),
    plan: planned,
    problems,
  }
}

spec fn is_copied_or_dropped(file: File, planned: Plan) -> Bool {
  planned.all_copies().any(each => each.file == file)
    or planned.lectures.any(lecture => lecture.place is :dropped and lecture.was.files.has(file))
}

fn missing_lectures(last_term: Course) -> List<Remark> {
  text = "none were found; one is named like week01-2026-10-05-intro.pdf"
  if last_term.lectures.is_empty() { [Remark { subject: "lectures", text }] } else { [] }
}

fn dropped_files(planned: Plan) -> List<Remark> {
  planned.lectures
    .filter(lecture => lecture.place is :dropped)
    .flat_map(lecture => lecture.was.files)
    .map(file => Remark { subject: file.source(), text: "its optional lecture no longer fits" })
}

fn assignment_warnings(planned: Plan) -> List<Remark> {
  var warnings = List<Remark>()
  for assignment in planned.assignments {
    if assignment.deadlines.is_empty() {
      text = "it has no deadline, so any solution stays private until you give it one"
      warnings.push(Remark { subject: assignment.name, text })
    } else if not assignment.has_final_deadline() {
      text = "part of it is handed out after its last deadline, "
        + "so any solution stays private until you give it a later one"
      warnings.push(Remark { subject: assignment.name, text })
    }
  }

  // A dropped lecture is likely to be missed by work that was under way, or was the next due.
  for lecture in planned.lectures.filter(each => each.place is :dropped) {
    date = lecture.was.date
    later = planned.assignments.filter(assignment => cutoff(assignment.was) >= date)
    next_cutoff = later.map(assignment => cutoff(assignment.was)).min()
    for assignment in later {
      if assignment.was.handed_out <= date or cutoff(assignment.was) == next_cutoff {
        warnings.push(misses_lecture(assignment.name, date))
      }
    }
  }

  warnings
}

fn tutorial_warnings(planned: Plan) -> List<Remark> {
  planned.lectures.filter(lecture => lecture.place is :dropped).filter_map(lecture => {
    next = try planned.tutorials.first_where(tutorial => tutorial.was.date >= lecture.was.date)
    misses_lecture(next.name, lecture.was.date)
  })
}

fn misses_lecture(subject: Str, date: Date) -> Remark {
  Remark { subject, text: "it may ask about the dropped lecture of {date}" }
}

// Returns the last day whose lecture the assignment may depend on.
fn cutoff(assignment: Assignment) -> Date {
  assignment.deadlines().first() else assignment.handed_out
}

// A line of the calendar that does nothing is probably mistyped.
fn unused_lines(entries: [Entry], given: Setup) -> List<Remark> {
  var warnings = List<Remark>()
  for pattern in given.choices.included + given.choices.excluded {
    if not entries.any(entry => pattern.covers(entry.path)) {
      warnings.push(Remark { subject: pattern.text, text: "this pattern matches nothing" })
    }
  }

  term = given.calendar.term
  for holiday in given.calendar.holidays {
    if holiday.last < term.first or holiday.first > max(term.last, given.calendar.last_deadline) {
      warnings.push(Remark { subject: "{holiday.first}", text: "this holiday is outside the term" })
    }
  }

  warnings
}

// A name can't tell whether such a date is last term's, or is part of a title.
fn unmoved_dates(planned: Plan) -> List<Remark> {
  planned.copies().filter_map(each => Remark {
    subject: each.item.path,
    text: "{try each.unmoved_date} wasn't changed; rename it if that's last term's date",
  })
}
