import ./helpers { day }
import ./stages { course_of, course_with_group, proposal_for, subjects }

// Deadlines for several assignments

test "a deadline for several assignments can't be missed by one whose solution would be out" {
  paths: List<Str> = ["hw1-due-2026-10-12.pdf", "hw2-due-2026-10-19.pdf", "hw2-solution.pdf"]
  several = each("hw1-hw2", "hw1-2", "hw1-and-2", "hw1-to-3", "hw1-hw2-key", "solutions1-and-2")
  late = "{several}-resit-2026-10-20.pdf"
  expect course_of(paths + [late], "include *").problems.map(problem => problem.subject) == [late]
  expect course_of(paths + ["{several}-resit-2026-10-19.pdf"], "include *").problems.is_empty()
}

test "a deadline for several assignments is no problem if it leaves no solution out early" {
  paths: List<Str> = [
    "hw1-hw2-hw3-due-2026-10-30.pdf", "hw1-key.pdf", "hw2-due-2026-10-19.pdf", "hw3-2026-10-12.pdf",
    "hw3-key.pdf", "hw4-due-2026-10-19.pdf", "hw4-key.pdf", "lab2-due-2026-10-19.pdf",
    "lab2-key.pdf",
  ]
  expect course_of(paths).problems.is_empty()
}

// Deadlines in the names of held files

test "holding a week's solution doesn't lose a later deadline in its name" {
  paths: List<Str> = ["week1-hw1-due-2026-10-12.pdf", "week1-2026-10-08-tutorial1.pdf"]
  late = "week1-solutions-resit-2026-10-30.pdf"
  expect course_with_group(paths + [late], "include *").problems.is_empty()
  expect course_with_group(paths + [late, "hw1-key.pdf"], "include *").problems
      .map(each => each.subject)
    == [late]
}

test "whyever a file is held, a later deadline in its name stops the copy" {
  sheets: List<Str> = [
    "week1-hw1-due-2026-10-09.pdf", "week1-lab1-due-2026-10-09.pdf", "week2-hw2-due-2026-10-16.pdf",
    "week2-2026-10-15-tutorial1.pdf", "week3-project-due-2026-10-23.pdf",
  ]
  (start, key) = each(
    ("exams/hw1", "hw1-key.pdf"),
    ("hw1-hw2-key", "hw2-key.pdf"),
    ("week1-solutions", "lab1-key.pdf"),
    ("solution1", "hw1-key.pdf"),
    ("hw-solutions", "hw2-key.pdf"),
    ("week2-solutions", "hw2-key.pdf"),
    ("week9-solutions", "project-key.pdf"),
    ("project-solution-2", "hw2-key.pdf"),
    ("project-solution-2", "project-key.pdf"),
  )
  for (end, is_later) in [("2026-10-30", true), ("Oct-30", true), ("2026-10-09", false)] {
    path = "{start}-resit-{end}.pdf"
    course = course_with_group(sheets + [key, path[..]], "include {path}")
    expect course.held.map(file => file.source()) == [path]
    expect course.problems.map(problem => problem.text.starts_with("{key} wouldn't wait"))
      == if is_later { [true] } else { [] }
  }
}

// Notices of late deadlines

const first_week: List<Str> = [
  "week1/2026-10-05-intro.pdf", "week1/hw1-due-2026-10-13.pdf", "week1/hw1-solution.pdf",
]

test "a later deadline that a solution wouldn't wait for stops the copy, until it's excluded" {
  notice = each(
    "hw1-late-submission-due-2026-10-30.pdf",
    "exams/hw1-resit-2026-10-30.pdf",
    "week1/late-deadline-2026-10-30.pdf",
    "week2-hw-extended-to-2026-10-30.pdf",
    "week1/extension-2026-10-30.pdf",
    "week1-hw1-late-week4.pdf",
  )
  paths = first_week + [notice]
  expect subjects(proposal_for(paths, "last-deadline 2027-06-01").problems) == [notice]
  expect proposal_for(paths, "exclude {notice}").problems == []
}

test "however a late deadline is announced, the solution waits or the lecturer is asked" {
  subject = each("hw1-", "hw1/", "exams/hw1-", "assignment1-", "hw-", "week1/", "week2-hw-")
  wording = each("late", "extended-to", "resit", "late-deadline", "late-submissions-until")
  when =
    each("2026-10-30", "Fri-2026-10-30", "5pm-2026-10-30", "30-10-2026", "Oct-30", "2026-11-31")
  notice = "{subject}{wording}-{when}.pdf"
  proposed = proposal_for(first_week + [notice[..]], "last-deadline 2027-06-01\ninclude *")
  if proposed.problems.is_empty() {
    saved = proposed.plan.schedule()
    solution = try saved.items.first_where(item => item.path.ends_with("solution.pdf"))

    // It's handed out on 12 January, and students had 25 days for it.
    expect not saved.day_has_come(solution, day("2027-02-06"))
  } else {
    expect subjects(proposed.problems).has(notice)
  }
}

test "a late notice is treated alike, whatever comes before its word for lateness" {
  (before, after) = each(("week1/", ".pdf"), ("week1-", "/a.pdf"), ("", ".pdf"), ("exams/", ".pdf"))
  subject = each("questions", "Report", "tutorial1", "sheet-for-alice")
  for wording in ["late", "extension", "extended-to", "resit"] {
    for when in ["2026-10-30", "5pm-2026-10-30", "30-10-2026", "Oct-30", "30th-Oct", "week4"] {
      (first, later) = ("{wording}-{when}", "{subject}-{wording}-{when}")
      for is_named in [false, true] {
        expect fate_of("{before}{later}{after}", is_named)
          == fate_of("{before}{first}{after}", is_named)
      }
    }
  }
}

// Returns what there is to settle if the first week has this file too.
fn fate_of(notice: Str, is_named: Bool) -> List<Text> {
  lines = "last-deadline 2027-06-01\ninclude {if is_named { notice } else { "*" }}"
  proposal_for(first_week + [notice], lines).problems.map(problem => problem.text)
}

test "a word for lateness is part of a title if it follows \"lecture\", or no date follows it" {
  path = each(
    "week1/lecture-field-extension-2026-10-07.pdf",
    "L02-field-extension-2026-10-07/slides.pdf",
    "week1/2026-10-07-field-extension-2.pdf",
    "week1/2026-10-07-the-late-19th-century.pdf",
    "week1/on-late-binding-2026-10-07.pdf",
  )
  proposed = proposal_for(first_week + [path])
  expect proposed.problems == [] and proposed.plan.lectures.size == 2
}
