// Which assignment or tutorial a solution is tied to.
import ./helpers { days_after }
import ./selection { Remark }
import ./stages { course_of, course_with_group, proposal_for }

test "a solution finds its assignment by number or by week" {
  solution = each("solution2.pdf", "week1-hw2-answers.pdf", "week2-solutions.pdf")
  course = course_of(["week1-2026-10-05-hw1.pdf", "week2-2026-10-12-hw2.pdf", solution])
  expect course.assignments.map(assignment => assignment.files.size) == [1, 2]
}

// Solutions to several pieces of work

test "a solution to several assignments isn't released with the first" {
  sheets: List<Str> = ["2026-10-05-hw1.pdf", "2026-10-12-hw2.pdf"]
  path = each("hw1-hw2-key.pdf", "hw1-2-key.pdf", "solutions1-and-2.pdf", "hw1-lab1-key.pdf")
  expect course_of(sheets + [path], "include *").held.size == 1
  expect course_of(sheets + ["hw1/hw1-exercise2-key.pdf"]).assignments[0].files.size == 2
}

test "the solutions to several weeks aren't released with the first" {
  sheets: List<Str> = ["week1-2026-10-05-hw1.pdf", "week3-2026-10-19-hw2.pdf"]
  path = "week1-to-week3-solutions.pdf"
  expect course_of(sheets + [path]).problems.map(problem => problem.subject) == [path]
}

test "a solution that names a range or a pair is held, however that's written" {
  sheets: List<Str> = ["week1-2026-10-05-hw1.pdf", "week3-2026-10-19-hw3.pdf"]
  unit = each("week", "Week ", "w0", "hw")
  range = "{unit}1{each("-", "&", "-to-", " and ", "-through-", " thru ")}{each("", unit)}3"
  path = each("*-solutions.pdf", "solutions/*.pdf", "*/answers.pdf").replace("*", range)
  expect course_of(sheets + [path[..]], "include *").held.size == 1
}

test "a solution to two kinds of work is held" {
  sheets: List<Str> = ["week1-2026-10-05-hw1.pdf", "week1-2026-10-05-lab1.pdf"]
  both = each("week1-hw-and-lab", "hw1-and-lab", "lab-and-hw1")
  path = "{both}-solutions.pdf"
  expect course_of(sheets + [path[..]], "include *").held.size == 1
}

// Solutions that name another kind of work

test "a tutorial and an assignment don't take each other's solutions" {
  ours = each("tutorials/solution1.pdf", "week1-tutorial-key.pdf")
  theirs = each("solution1.pdf", "week1-solution1.pdf", "week1-hw-solutions.pdf")
  course =
    course_with_group(["week1-2026-10-05-hw1.pdf", "week1-2026-10-05-tutorial1.pdf", ours, theirs])
  expect course.tutorials[0].files[1..].map(file => file.source()) == [ours]
  expect course.assignments[0].files[1..].map(file => file.source()) == [theirs]
}

test "a tutorial's solution isn't taken for that of its week's homework" {
  path = "week2/tutorial1-solutions.pdf"
  paths = ["week1/tutorial1-due-2026-10-30.pdf", "week2/hw1-due-2026-10-14.pdf", path]
  expect course_with_group(paths, "include *tutorial*").held.map(file => file.source()) == [path]
}

test "a solution is hw1's unless it names a kind that only another sheet does" {
  (sheet_word, word) = each(
    ("project", "Projects"),
    ("lab", "labs"),
    ("problem-set", "pset"),
    ("tutorial", "seminar"),
    ("Seminars", "tutorial"),
  )
  other_sheet =
    each("week3/*-due-2026-10-23.pdf", "*/week3-due-2026-10-23.pdf").replace("*", sheet_word)
  for shape in ["*-solution-1.pdf", "*/answers1.py", "*/hw1-key.pdf", "week1/hw1/*/solution.pdf"] {
    path = shape.replace("*", word)
    lines = "include *\n{each("", "tutorials Fri")}"
    own_sheet = "week1/hw1-due-2026-10-09.pdf"
    expect not is_hw1s(path, [own_sheet, other_sheet], lines)
    if path.contains("hw1") {
      expect is_hw1s(path, [own_sheet], lines)
      expect is_hw1s(path, [own_sheet, other_sheet, "hw1/{sheet_word}/data.csv"], lines)
    }
  }
}

fn is_hw1s(solution: Str, sheets: [Str], lines: Str) -> Bool {
  items = proposal_for([solution] + sheets, lines).plan.schedule().items
  items.any(item => item.timing is :solution("hw1", _))
}

// Solutions that only say their week

test "a solution that only says its week is asked about if that week has a tutorial too" {
  path = each("week1-solutions.pdf", "Week 1/answers.pdf", "solutions/w01-2026-10-09.pdf")
  tutorial = each("week1-2026-10-08-tutorial1.pdf", "week1/seminar.pdf")
  paths = ["week1-2026-10-05.pdf", each("week1-hw1.pdf", "week1-lab.pdf"), tutorial, path]
  text = "an assignment and a tutorial both match this solution; "
    + "rename or exclude it, or include it to keep it private"
  expect course_with_group(paths).problems == [Remark { subject: path, text }]
  included = course_with_group(paths, "include *")
  expect included.problems.is_empty() and included.held.map(file => file.source()) == [path]
}

test "a week's solution is its assignment's if no tutorial has that week" {
  other = each("week2-2026-10-12-tutorial1.pdf", "2026-10-08-tutorial1.pdf")
  course = course_with_group(["week1-2026-10-05-hw1.pdf", other, "week1-solutions.pdf"])
  expect course.problems.is_empty() and course.assignments[0].files.size == 2
}

test "a week's solution that fits no assignment or several is reported as that" {
  paths: List<Str> = ["week1-2026-10-05-tutorial1.pdf", "week1-solutions.pdf"]
  expect course_with_group(paths).problems[0].text.starts_with("no assignment matches")
  sheets: List<Str> = ["week1-2026-10-05-hw1.pdf", "week1-2026-10-05-lab1.pdf"]
  expect course_with_group(paths + sheets).problems[0].text.starts_with("several assignments match")
}

test "a week has the tutorials from the Monday to the Sunday around any of its lectures" {
  shape = each("tutorials/*.pdf", "week7/tutorial1-*.pdf")
  lecture_day = each(0..7)
  for tutorial_day in -1..15 {
    paths: List<Text> = [
      "week1-{days_after("2026-10-05", lecture_day)}.pdf",
      "week2-2026-10-19.pdf",
      "week1-hw1.pdf",
      "week1/solutions.pdf",
      shape.replace("*", "{days_after("2026-10-05", tutorial_day)}"),
    ]
    course = course_with_group(paths.map(path => path[..]))
    expect course.problems.size == if 0 <= tutorial_day < 7 { 1 } else { 0 }
  }
}
