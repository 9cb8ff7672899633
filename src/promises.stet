// What the schedule of a new folder promises, in terms of the days on which `release` moves files.
// These follow from the claims on a Plan, but don't depend on how the plan is made.
import time { Date, days_between }
import ./plan { FileCopy, Plan, PlannedAssignment, PlannedLecture, PlannedTutorial }
import ./schedule { Deadline, Schedule }

pub spec fn are_kept(planned: Plan, saved: Schedule) -> Bool {
  opaque
  planned.is_scheduled_by(saved)
    and kept_back_files_are_held(planned, saved)
    and every today: Date {
      lectures_come_out_in_order(planned, saved, today)
        and lectures_come_out_on_teaching_days(planned, saved, today)
        and teaching_precedes_deadlines(planned, saved, today)
        and groups_come_prepared(planned, saved, today)
        and solutions_wait(planned, saved, today)
        and sheets_precede_solutions(planned, saved, today)
    }
}

// Any line with such a copy's path is a `hold`, so the next rollover will keep it back too.
spec fn kept_back_files_are_held(planned: Plan, saved: Schedule) -> Bool {
  every each in planned.all_copies() {
    every item in saved.items {
      if each.file.was_kept_back and item.path == each.item.path { item.timing is :hold }
    }
  }
}

// Students are never due any file of a lecture before the earlier lectures are out.
spec fn lectures_come_out_in_order(planned: Plan, saved: Schedule, today: Date) -> Bool {
  every later in planned.lectures {
    every earlier in planned.lectures {
      if earlier.was.date < later.was.date
          and later.copies.any(each => saved.allows(each.item, today)) {
        is_out(earlier, saved, today)
      }
    }
  }
}

spec fn lectures_come_out_on_teaching_days(planned: Plan, saved: Schedule, today: Date) -> Bool {
  every lecture in planned.lectures {
    every each in lecture.copies {
      lecture.place is :on(day)
        and planned.calendar.may_teach_on(day)
        and saved.allows(each.item, today) == (day <= today and not each.file.was_kept_back)
    }
  }
}

// If an old deadline has moved to today, the lectures that had been given by then are all out.
spec fn teaching_precedes_deadlines(planned: Plan, saved: Schedule, today: Date) -> Bool {
  every assignment in planned.assignments {
    every date, new in assignment.moved {
      every lecture in planned.lectures {
        if new == today and lecture.was.date <= date { is_out(lecture, saved, today) }
      }
    }
  }
}

// If a group meets today, the tutorial's sheets and the lectures that it follows are all out.
spec fn groups_come_prepared(planned: Plan, saved: Schedule, today: Date) -> Bool {
  every tutorial in planned.tutorials {
    if tutorial.meetings.has(today) {
      (every lecture in planned.lectures {
        if lecture.was.date <= tutorial.was.date { is_out(lecture, saved, today) }
      })
        and every each in tutorial.copies {
          if each.file.label.role is :sheet {
            each.file.was_kept_back or saved.allows(each.item, today)
          }
        }
    }
  }
}

// Whichever line of the schedule has a solution's path, it only falls due once that solution's
// own assignment or tutorial is over. So a solution with neither never does.
spec fn solutions_wait(planned: Plan, saved: Schedule, today: Date) -> Bool {
  every each in planned.all_copies() {
    every item in saved.items {
      if each.file.label.role is :solution
          and item.path == each.item.path
          and saved.allows(item, today) {
        if each.file.label.is_tutorial {
          any tutorial in planned.tutorials {
            tutorial.was.files.has(each.file) and all_have_met(tutorial, planned, today)
          }
        } else {
          any assignment in planned.assignments {
            assignment.was.files.has(each.file) and is_over(assignment, today)
          }
        }
      }
    }
  }
}

// Its files named a deadline, and each one that they named has been moved to a day that's past.
spec fn is_over(assignment: PlannedAssignment, today: Date) -> Bool {
  assignment.was.files.any(file => not file.label.deadlines.is_empty())
    and every file in assignment.was.files {
      every date in file.label.deadlines { assignment.moved.get(date) is some(new) and new < today }
    }
}

spec fn all_have_met(tutorial: PlannedTutorial, planned: Plan, today: Date) -> Bool {
  tutorial.has_every_group(planned.calendar) and tutorial.meetings.all(day => day < today)
}

// Once any solution is due, so are all the sheets of its assignment or tutorial.
spec fn sheets_precede_solutions(planned: Plan, saved: Schedule, today: Date) -> Bool {
  planned.assignments.all(each => sheets_come_first(each.copies, saved, today))
    and planned.tutorials.all(each => sheets_come_first(each.copies, saved, today))
}

spec fn sheets_come_first(copies: [FileCopy], saved: Schedule, today: Date) -> Bool {
  every solution in copies {
    every sheet in copies {
      if solution.file.label.role is :solution
          and sheet.file.label.role is :sheet
          and saved.allows(solution.item, today) {
        saved.allows(sheet.item, today)
      }
    }
  }
}

spec fn is_out(lecture: PlannedLecture, saved: Schedule, today: Date) -> Bool {
  every each in lecture.copies { each.file.was_kept_back or saved.allows(each.item, today) }
}

pub proof fn follow_from_plan(planned: Plan, saved: Schedule) {
  require planned.fits() and planned.is_scheduled_by(saved)
  claim are_kept(planned, saved)

  prove kept_back_files_are_held(planned, saved)
  prove every today: Date { lectures_come_out_in_order(planned, saved, today) }
  prove every today: Date { lectures_come_out_on_teaching_days(planned, saved, today) }
  prove every today: Date { teaching_precedes_deadlines(planned, saved, today) }
  prove every today: Date { groups_come_prepared(planned, saved, today) }
  prove every today: Date { sheets_precede_solutions(planned, saved, today) } by {
    no_sheet_is_late(planned, saved, today)
  }

  prove every today: Date { solutions_wait(planned, saved, today) } by {
    no_solution_is_early(planned, saved, today)
  }
}

proof fn no_sheet_is_late(planned: Plan, saved: Schedule, today: Date) {
  require planned.is_scheduled_by(saved)
  claim sheets_precede_solutions(planned, saved, today)

  prove every assignment in planned.assignments {
    every each in assignment.copies { planned.all_copies().has(each) }
  }

  prove every assignment in planned.assignments {
    every each in assignment.copies { saved.items.has(each.item) }
  }
}

proof fn no_solution_is_early(planned: Plan, saved: Schedule, today: Date) {
  require planned.fits() and planned.is_scheduled_by(saved)
  claim solutions_wait(planned, saved, today)

  prove every each in planned.all_copies() {
    every item in saved.items {
      if item.path == each.item.path { item == each.item }
    }
  }

  prove every assignment in planned.assignments {
    every each in assignment.copies {
      if each.file.label.role is :solution and saved.allows(each.item, today) {
        assignment.was.files.has(each.file) and is_over(assignment, today)
      }
    }
  }

  prove every tutorial in planned.tutorials {
    every each in tutorial.copies {
      if each.file.label.role is :solution and saved.allows(each.item, today) {
        tutorial.was.files.has(each.file) and all_have_met(tutorial, planned, today)
      }
    }
  }

  prove every each in planned.all_copies() {
    if each.file.label.role is :solution and saved.allows(each.item, today) {
      if each.file.label.is_tutorial {
        any tutorial in planned.tutorials { tutorial.copies.has(each) }
      } else {
        any assignment in planned.assignments { assignment.copies.has(each) }
      }
    }
  }
}
