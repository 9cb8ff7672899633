import ./helpers { day, days_after }
import ./stages { course_of, course_with_group }

test "lectures are in order of date, and gather their material" {
  course = course_of([
    "week10-2026-12-07-lecture2.pdf", "week9-2026-11-30-lecture1.pdf", "week9-2026-11-30-demo.py",
    "lecture2-code.zip", "week9/notes.pdf", "week9-2026-12-01-reading.pdf",
  ])
  expect course.lectures.map(lecture => (lecture.date, lecture.files.size))
    == [(day("2026-11-30"), 4), (day("2026-12-07"), 2)]
  expect course.problems.is_empty()
}

test "a lecture is optional if all of its own files say so, or the calendar does" {
  marked = "week1-2026-10-05-optional.pdf"
  plain = "week1-2026-10-05.pdf"
  expect course_of([marked, "week1-notes.pdf"]).lectures[0].is_optional
  expect not course_of([marked, plain]).lectures[0].is_optional
  expect course_of([plain], "optional 2026-10-05").lectures[0].is_optional
  expect not course_of([marked], "required 2026-10-05").lectures[0].is_optional
  expect course_of([marked], "required 2026-10-06").problems.size == 1
}

test "a week's material goes with its required lecture" {
  course = course_of(["week1-2026-10-05-optional.pdf", "week1-2026-10-07.pdf", "week1-notes.pdf"])
  expect course.lectures.map(lecture => lecture.files.size) == [1, 2]
}

test "dates that contradict each other are a problem" {
  expect course_of(["week1-2026-10-05.pdf", "week2-2025-10-12.pdf"]).problems.size == 1
  expect course_of(["week1-2026-10-05.pdf", "week2-2026-10-05.pdf"]).problems.size == 1
  expect course_of(["2026-10-12-hw1-due-2026-10-05.pdf"]).problems.size == 1
}

test "an assignment has the deadlines of all its files" {
  course = course_of([
    "hw1-solution-resit-2026-10-30.pdf", "hw1-late-2026-10-14.pdf", "hw1-due-2026-10-12.pdf",
    "hw1-code-due-2026-10-12.zip", "hw10-due-2026-12-01.pdf", "lab1-due-2026-12-02.pdf",
  ])
  expect course.assignments.size == 3
  expect course.assignments[0].deadlines().map(date => Int(date.day)) == [12, 14, 30]
}

test "an undated assignment was handed out in its week, or a week before it was due" {
  (path, handed_out) = each(
    ("week1-hw1.pdf", "2026-10-05"),
    ("week1-hw1-due-2026-10-30.pdf", "2026-10-05"),
    ("week1-hw1-due-2026-10-05.pdf", "2026-09-28"),
    ("hw1-due-2026-10-30.pdf", "2026-10-23"),
  )
  expect course_of(["week1-2026-10-05.pdf", path]).assignments[0].handed_out == day(handed_out)
}

test "a solution finds its assignment by number or by week" {
  solution = each("solution2.pdf", "week1-hw2-answers.pdf", "week2-solutions.pdf")
  course = course_of(["week1-2026-10-05-hw1.pdf", "week2-2026-10-12-hw2.pdf", solution])
  expect course.assignments.map(assignment => assignment.files.size) == [1, 2]
}

test "a file that can't be placed is a problem, or is held if it's included" {
  path = each("solution1.pdf", "hw2-key.pdf", "hw3.pdf", "lecture7.pdf", "week2-midterm.pdf")
  paths = ["2026-10-05-hw1.pdf", "2026-10-05-lab1.pdf", path]
  expect course_of(paths).problems.map(problem => problem.subject) == [path]
  included = course_of(paths, "include *")
  expect included.problems.is_empty() and included.held.map(file => file.source()) == [path]
}

test "a solution to several assignments isn't released with the first" {
  sheets: List<Str> = ["2026-10-05-hw1.pdf", "2026-10-12-hw2.pdf"]
  path = each("hw1-hw2-key.pdf", "hw1-2-key.pdf", "solutions1-and-2.pdf", "hw1-lab1-key.pdf")
  expect course_of(sheets + [path], "include *").held.size == 1
  expect course_of(sheets + ["hw1/hw1-exercise2-key.pdf"]).assignments[0].files.size == 2
}

test "a deadline for several assignments can't be missed by one whose solution would be out" {
  paths: List<Str> = ["hw1-due-2026-10-12.pdf", "hw2-due-2026-10-19.pdf", "hw2-solution.pdf"]
  several = each("hw1-hw2", "hw1-2", "hw1-and-2", "hw1-to-3", "hw1-hw2-key", "solutions1-and-2")
  late = "{several}-resit-2026-10-20.pdf"
  expect course_of(paths + [late], "include *").problems.map(problem => problem.subject) == [late]
  expect course_of(paths + ["{several}-resit-2026-10-19.pdf"], "include *").problems.is_empty()
}

test "a deadline for several assignments is no problem if it leaves no solution out early" {
  paths: List<Str> = [
    "hw1-hw2-hw3-due-2026-10-30.pdf", "hw1-key.pdf", "hw2-due-2026-10-19.pdf", "hw3-2026-10-12.pdf",
    "hw3-key.pdf", "hw4-due-2026-10-19.pdf", "hw4-key.pdf", "lab2-due-2026-10-19.pdf",
    "lab2-key.pdf",
  ]
  expect course_of(paths).problems.is_empty()
}

test "a solution's name can't make its assignment due before it was handed out" {
  course = course_of(["2026-10-12-hw1.pdf", "hw1-solution-due-2026-10-05.pdf"])
  expect course.problems.map(problem => problem.subject) == ["2026-10-12-hw1.pdf"]
}

test "the solutions to several weeks aren't released with the first" {
  sheets: List<Str> = ["week1-2026-10-05-hw1.pdf", "week3-2026-10-19-hw2.pdf"]
  path = "week1-to-week3-solutions.pdf"
  expect course_of(sheets + [path]).problems.map(problem => problem.subject) == [path]
}

test "a solution that names a range or a pair is held, however that's written" {
  sheets: List<Str> = ["week1-2026-10-05-hw1.pdf", "week3-2026-10-19-hw3.pdf"]
  unit = each("week", "Week ", "w0", "hw")
  range = "{unit}1{each("-", "&", "-to-", " and ", "-through-", " thru ")}{each("", unit)}3"
  path = each("*-solutions.pdf", "solutions/*.pdf", "*/answers.pdf").replace("*", range)
  expect course_of(sheets + [path[..]], "include *").held.size == 1
}

test "a solution to two kinds of work is held" {
  sheets: List<Str> = ["week1-2026-10-05-hw1.pdf", "week1-2026-10-05-lab1.pdf"]
  both = each("week1-hw-and-lab", "hw1-and-lab", "lab-and-hw1")
  path = "{both}-solutions.pdf"
  expect course_of(sheets + [path[..]], "include *").held.size == 1
}

test "a reading that's set before its week's lecture doesn't go with the week before" {
  course = course_of([
    "week1-2026-10-08-optional.pdf", "week2-2026-10-12-reading.pdf", "week2-2026-10-13.pdf",
  ])
  expect course.lectures.map(lecture => lecture.files.size) == [1, 2]
}

test "an extra goes with a lecture of its own week, whichever days they're on" {
  lecture_day = each(0..7)
  paths: List<Text> = [
    "week1-{days_after("2026-10-05", lecture_day)}.pdf",
    "week2-{days_after("2026-10-12", lecture_day)}.pdf",
  ]
  for offset in 0..14 {
    extra = "week{offset / 7 + 1}-{days_after("2026-10-05", offset)}-handout.pdf"
    course = course_of((paths + [extra]).map(path => path[..]))
    expect course.lectures[offset / 7].files.size == 2
  }
}

test "a tutorial's old day is its sheets' latest date, or else its week's first lecture" {
  course = course_with_group([
    "week1-2026-10-05.pdf", "week1-2026-10-07.pdf", "week1/seminar1.pdf",
    "2026-10-06-tutorial2-hints.pdf", "week1-2026-10-08-seminar2.pdf",
    "2026-10-20-tutorial2-key.pdf",
  ])
  expect course.tutorials.map(tutorial => (tutorial.date, tutorial.files.size))
    == [(day("2026-10-05"), 1), (day("2026-10-08"), 3)]
  expect course.lectures.size == 2 and course.assignments.is_empty()
}

test "tutorials are in order of old day, then number" {
  course = course_with_group([
    "2026-10-09-tutorial1.pdf", "2026-10-08-tutorial10.pdf", "2026-10-08-tutorial9.pdf",
    "2026-10-08-tutorial.pdf",
  ])
  expect course.tutorials.map(tutorial => tutorial.number) == [none, 9, 10, 1]
}

test "a tutorial and an assignment don't take each other's solutions" {
  ours = each("tutorials/solution1.pdf", "week1-tutorial-key.pdf")
  theirs = each("solution1.pdf", "week1-solution1.pdf", "week1-hw-solutions.pdf")
  course =
    course_with_group(["week1-2026-10-05-hw1.pdf", "week1-2026-10-05-tutorial1.pdf", ours, theirs])
  expect course.tutorials[0].files[1..].map(file => file.source()) == [ours]
  expect course.assignments[0].files[1..].map(file => file.source()) == [theirs]
}

test "a solution that only says its week is asked about if that week has a tutorial too" {
  path = each("week1-solutions.pdf", "Week 1/answers.pdf", "solutions/w01-2026-10-09.pdf")
  tutorial = each("week1-2026-10-08-tutorial1.pdf", "week1/seminar.pdf")
  paths = ["week1-2026-10-05.pdf", each("week1-hw1.pdf", "week1-lab.pdf"), tutorial, path]
  text = "an assignment and a tutorial both match this solution; "
    + "rename or exclude it, or include it to keep it private"
  expect course_with_group(paths).problems == [Remark { subject: path, text }]
  included = course_with_group(paths, "include *")
  expect included.problems.is_empty() and included.held.map(file => file.source()) == [path]
}

test "a week's solution is its assignment's if no tutorial has that week" {
  other = each("week2-2026-10-12-tutorial1.pdf", "2026-10-08-tutorial1.pdf")
  course = course_with_group(["week1-2026-10-05-hw1.pdf", other, "week1-solutions.pdf"])
  expect course.problems.is_empty() and course.assignments[0].files.size == 2
}

test "a week's solution that fits no assignment or several is reported as that" {
  paths: List<Str> = ["week1-2026-10-05-tutorial1.pdf", "week1-solutions.pdf"]
  expect course_with_group(paths).problems[0].text.starts_with("no assignment matches")
  sheets: List<Str> = ["week1-2026-10-05-hw1.pdf", "week1-2026-10-05-lab1.pdf"]
  expect course_with_group(paths + sheets).problems[0].text.starts_with("several assignments match")
}

test "holding a week's solution doesn't lose a later deadline in its name" {
  paths: List<Str> = ["week1-hw1-due-2026-10-12.pdf", "week1-2026-10-08-tutorial1.pdf"]
  late = "week1-solutions-resit-2026-10-30.pdf"
  expect course_with_group(paths + [late], "include *").problems.is_empty()
  expect course_with_group(paths + [late, "hw1-key.pdf"], "include *").problems
      .map(each => each.subject)
    == [late]
}

test "a tutorial's file that can't be placed is a problem, or is held if it's included" {
  (path, reason) = each(
    ("tutorial7.pdf", "nothing says when it was handed out or due"),
    ("week9-tutorial.pdf", "nothing says when it was handed out or due"),
    ("week2-tutorial7-key.pdf", "no tutorial matches this solution"),
    ("tutorial1-seminar2-key.pdf", "it solves several tutorials"),
    ("tutorial1-to-3-key.pdf", "it solves several tutorials"),
    ("week1-tutorial-key.pdf", "several tutorials match this solution"),
    ("week2-tutorial-answers.pdf", "several tutorials match this solution"),
  )
  paths = [
    "week1-2026-10-06-tutorial1.pdf",
    "week1-2026-10-08-tutorial2.pdf",
    "week2-2026-10-13-tutorial3.pdf",
    "week2-tutorial4-due-2026-10-30.pdf",
    path,
  ]
  text = "{reason}; rename or exclude it, or include it to keep it private"
  expect course_with_group(paths, "include *due*").problems == [Remark { subject: path, text }]
  included = course_with_group(paths, "include *")
  expect included.problems.is_empty() and included.held.map(file => file.source()) == [path]
}

test "a tutorial's solution isn't taken for that of its week's homework" {
  path = "week2/tutorial1-solutions.pdf"
  paths = ["week1/tutorial1-due-2026-10-30.pdf", "week2/hw1-due-2026-10-14.pdf", path]
  expect course_with_group(paths, "include *tutorial*").held.map(file => file.source()) == [path]
}

test "whyever a file is held, a later deadline in its name stops the copy" {
  sheets: List<Str> = [
    "week1-hw1-due-2026-10-09.pdf", "week1-lab1-due-2026-10-09.pdf", "week2-hw2-due-2026-10-16.pdf",
    "week2-2026-10-15-tutorial1.pdf", "week3-project-due-2026-10-23.pdf",
  ]
  (start, key) = each(
    ("exams/hw1", "hw1-key.pdf"),
    ("hw1-hw2-key", "hw2-key.pdf"),
    ("week1-solutions", "lab1-key.pdf"),
    ("solution1", "hw1-key.pdf"),
    ("hw-solutions", "hw2-key.pdf"),
    ("week2-solutions", "hw2-key.pdf"),
    ("week9-solutions", "project-key.pdf"),
    ("project-solution-2", "hw2-key.pdf"),
    ("project-solution-2", "project-key.pdf"),
  )
  for (end, is_later) in [("2026-10-30", true), ("Oct-30", true), ("2026-10-09", false)] {
    path = "{start}-resit-{end}.pdf"
    course = course_with_group(sheets + [key, path[..]], "include {path}")
    expect course.held.map(file => file.source()) == [path]
    expect course.problems.map(problem => problem.text.starts_with("{key} wouldn't wait"))
      == if is_later { [true] } else { [] }
  }
}

test "a week has the tutorials from the Monday to the Sunday around any of its lectures" {
  shape = each("tutorials/*.pdf", "week7/tutorial1-*.pdf")
  lecture_day = each(0..7)
  for tutorial_day in -1..15 {
    paths: List<Text> = [
      "week1-{days_after("2026-10-05", lecture_day)}.pdf",
      "week2-2026-10-19.pdf",
      "week1-hw1.pdf",
      "week1/solutions.pdf",
      shape.replace("*", "{days_after("2026-10-05", tutorial_day)}"),
    ]
    course = course_with_group(paths.map(path => path[..]))
    expect course.problems.size == if 0 <= tutorial_day < 7 { 1 } else { 0 }
  }
}
