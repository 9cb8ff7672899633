import ./helpers { day }

fn labeled(path: Str) -> Label { label_of(path) else panic("{path} isn't a tutorial's") }

test "each word for a tutorial means the same, in a folder's name or the file's" {
  word = each("tutorial", "Tutorials", "SEMINAR", "seminars")
  shape = each("*2.pdf", "week1/* 02/notes.pdf", "lectures/2026-10-08-*2.pdf", "*2-lecture3.pdf")
  label = labeled(shape.replace("*", word))
  expect label.is_tutorial and label.role == :sheet and label.number == 2
  expect label.taught_on is none and label_of_any(shape.replace("*", word)) == label
}

test "a word for a solution is seen as it is beside an assignment's" {
  path = each("tutorial1-key.pdf", "seminars/worked/1.pdf", "tutorialkey.pdf", "solsseminar.pdf")
  expect labeled(path).role == :solution
}

test "an assignment, an exam or a lecture's title isn't a tutorial" {
  path = each(
    "tutorial1-hw1-solution.pdf",
    "labs/tutorial1.pdf",
    "tutorials/quiz.pdf",
    "Lecture 2026-10-21 git tutorial.pdf",
    "tutorials/L05-seminar/notes.pdf",
    "week1-2026-10-05-tutors.pdf",
  )
  expect label_of(path) is none and label_of_any(path) == Label.of(path)
}

test "a tutorial is known by its number, else its week, else its latest date" {
  expect key_of(labeled("week1-2026-10-08-tutorial2.pdf")) == :number(2)
  expect key_of(labeled("week1/tutorials/solution2.pdf")) == :number(2)
  expect key_of(labeled("week1-2026-10-08-tutorial.pdf")) == :week(1)
  expect key_of(labeled("2026-10-08-tutorial/data-2019-01-01.csv")) == :date(day("2026-10-08"))
  expect key_of(labeled("tutorial.pdf")) == :unknown
}

test "a solution is matched by the first of those that it has" {
  known = Identity.of([labeled("week1-2026-10-08-tutorial2.pdf")])
  fitting = each("week3-tutorial2", "week1-2026-10-09-seminar", "2026-10-08-tutorial", "tutorial")
  other = each("week1-tutorial3", "week2-2026-10-08-tutorial", "2026-10-09-tutorial")
  expect known.matches(labeled("{fitting}-key.pdf"))
  expect not known.matches(labeled("{other}-key.pdf"))
}

test "any file of a tutorial is a sheet or a solution" (above: Text, below: Text) {
  if label_of("{above}/tutorial/{below}") is some(label) { expect label.role is :sheet | :solution }
}
