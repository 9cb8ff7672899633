import ./helpers { day, days_after }
import ./stages { course_of, course_with_group }

// Lectures and their extras

test "lectures are in order of date, and gather their material" {
  course = course_of([
    "week10-2026-12-07-lecture2.pdf", "week9-2026-11-30-lecture1.pdf", "week9-2026-11-30-demo.py",
    "lecture2-code.zip", "week9/notes.pdf", "week9-2026-12-01-reading.pdf",
  ])
  expect course.lectures.map(lecture => (lecture.date, lecture.files.size))
    == [(day("2026-11-30"), 4), (day("2026-12-07"), 2)]
  expect course.problems.is_empty()
}

test "a lecture is optional if all of its own files say so, or the calendar does" {
  marked = "week1-2026-10-05-optional.pdf"
  plain = "week1-2026-10-05.pdf"
  expect course_of([marked, "week1-notes.pdf"]).lectures[0].is_optional
  expect not course_of([marked, plain]).lectures[0].is_optional
  expect course_of([plain], "optional 2026-10-05").lectures[0].is_optional
  expect not course_of([marked], "required 2026-10-05").lectures[0].is_optional
  expect course_of([marked], "required 2026-10-06").problems.size == 1
}

test "a week's material goes with its required lecture" {
  course = course_of(["week1-2026-10-05-optional.pdf", "week1-2026-10-07.pdf", "week1-notes.pdf"])
  expect course.lectures.map(lecture => lecture.files.size) == [1, 2]
}

test "a reading that's set before its week's lecture doesn't go with the week before" {
  course = course_of([
    "week1-2026-10-08-optional.pdf", "week2-2026-10-12-reading.pdf", "week2-2026-10-13.pdf",
  ])
  expect course.lectures.map(lecture => lecture.files.size) == [1, 2]
}

test "an extra goes with a lecture of its own week, whichever days they're on" {
  lecture_day = each(0..7)
  paths: List<Text> = [
    "week1-{days_after("2026-10-05", lecture_day)}.pdf",
    "week2-{days_after("2026-10-12", lecture_day)}.pdf",
  ]
  for offset in 0..14 {
    extra = "week{offset / 7 + 1}-{days_after("2026-10-05", offset)}-handout.pdf"
    course = course_of((paths + [extra]).map(path => path[..]))
    expect course.lectures[offset / 7].files.size == 2
  }
}

// Assignments

test "an assignment has the deadlines of all its files" {
  course = course_of([
    "hw1-solution-resit-2026-10-30.pdf", "hw1-late-2026-10-14.pdf", "hw1-due-2026-10-12.pdf",
    "hw1-code-due-2026-10-12.zip", "hw10-due-2026-12-01.pdf", "lab1-due-2026-12-02.pdf",
  ])
  expect course.assignments.size == 3
  expect course.assignments[0].deadlines().map(date => Int(date.day)) == [12, 14, 30]
}

test "an undated assignment was handed out in its week, or a week before it was due" {
  (path, handed_out) = each(
    ("week1-hw1.pdf", "2026-10-05"),
    ("week1-hw1-due-2026-10-30.pdf", "2026-10-05"),
    ("week1-hw1-due-2026-10-05.pdf", "2026-09-28"),
    ("hw1-due-2026-10-30.pdf", "2026-10-23"),
  )
  expect course_of(["week1-2026-10-05.pdf", path]).assignments[0].handed_out == day(handed_out)
}

// Tutorials

test "a tutorial's old day is its sheets' latest date, or else its week's first lecture" {
  course = course_with_group([
    "week1-2026-10-05.pdf", "week1-2026-10-07.pdf", "week1/seminar1.pdf",
    "2026-10-06-tutorial2-hints.pdf", "week1-2026-10-08-seminar2.pdf",
    "2026-10-20-tutorial2-key.pdf",
  ])
  expect course.tutorials.map(tutorial => (tutorial.date, tutorial.files.size))
    == [(day("2026-10-05"), 1), (day("2026-10-08"), 3)]
  expect course.lectures.size == 2 and course.assignments.is_empty()
}

test "tutorials are in order of old day, then number" {
  course = course_with_group([
    "2026-10-09-tutorial1.pdf", "2026-10-08-tutorial10.pdf", "2026-10-08-tutorial9.pdf",
    "2026-10-08-tutorial.pdf",
  ])
  expect course.tutorials.map(tutorial => tutorial.number) == [none, 9, 10, 1]
}

// Problems

test "dates that contradict each other are a problem" {
  expect course_of(["week1-2026-10-05.pdf", "week2-2025-10-12.pdf"]).problems.size == 1
  expect course_of(["week1-2026-10-05.pdf", "week2-2026-10-05.pdf"]).problems.size == 1
  expect course_of(["2026-10-12-hw1-due-2026-10-05.pdf"]).problems.size == 1
}

test "a solution's name can't make its assignment due before it was handed out" {
  course = course_of(["2026-10-12-hw1.pdf", "hw1-solution-due-2026-10-05.pdf"])
  expect course.problems.map(problem => problem.subject) == ["2026-10-12-hw1.pdf"]
}

test "a file that can't be placed is a problem, or is held if it's included" {
  path = each("solution1.pdf", "hw2-key.pdf", "hw3.pdf", "lecture7.pdf", "week2-midterm.pdf")
  paths = ["2026-10-05-hw1.pdf", "2026-10-05-lab1.pdf", path]
  expect course_of(paths).problems.map(problem => problem.subject) == [path]
  included = course_of(paths, "include *")
  expect included.problems.is_empty() and included.held.map(file => file.source()) == [path]
}

test "a tutorial's file that can't be placed is a problem, or is held if it's included" {
  (path, reason) = each(
    ("tutorial7.pdf", "nothing says when it was handed out or due"),
    ("week9-tutorial.pdf", "nothing says when it was handed out or due"),
    ("week2-tutorial7-key.pdf", "no tutorial matches this solution"),
    ("tutorial1-seminar2-key.pdf", "it solves several tutorials"),
    ("tutorial1-to-3-key.pdf", "it solves several tutorials"),
    ("week1-tutorial-key.pdf", "several tutorials match this solution"),
    ("week2-tutorial-answers.pdf", "several tutorials match this solution"),
  )
  paths = [
    "week1-2026-10-06-tutorial1.pdf",
    "week1-2026-10-08-tutorial2.pdf",
    "week2-2026-10-13-tutorial3.pdf",
    "week2-tutorial4-due-2026-10-30.pdf",
    path,
  ]
  text = "{reason}; rename or exclude it, or include it to keep it private"
  expect course_with_group(paths, "include *due*").problems == [Remark { subject: path, text }]
  included = course_with_group(paths, "include *")
  expect included.problems.is_empty() and included.held.map(file => file.source()) == [path]
}
