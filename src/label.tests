import ./helpers { day }

test "lectures" {
  label = Label.of(
    each(
      "week03-2026-10-05-public-key-ciphers.pdf",
      "Week 3/2026-10-05 Sorting.pptx",
      "lectures/20261005.pdf",
      "slides/2026-10-05.pdf",
      "L05-2026-10-05/data/prices-2019-01-01.csv",
      "week03-2026-10-05-lecture-assignment-statements.pdf",
      "week03-2026-10-05-lecture-series-solutions.pdf",
      "week03-2026-10-05-lecture-midterm-review.pdf",
    )
  )
  expect label.role == :lecture and label.taught_on == day("2026-10-05")
}

test "material that goes with a lecture" {
  label = Label.of(each("week03/notes.pdf", "lecture05-code.zip", "week03-2026-10-06-reading.pdf"))
  expect label.role == :material and label.taught_on is none
}

test "sheets" {
  label = Label.of(each("hw1.pdf", "assignments/Homework 1/exercise2.py"))
  expect label.role == :sheet and label.kind == "hw" and label.number == 1
  expect Label.of("report-due-2026-10-12-extended-to-2026-10-19.pdf").deadlines.size == 2
}

test "a deadline is seen however it's worded, in a folder's name or the file's" {
  word = each("due", "deadline", "late", "extension", "extended", "resit")
  filler = each("", " on", " by", " to", " until", " date")
  shape = each("hw1 *.pdf", "hw1 */sheet.pdf", "*/hw1/sheet.pdf", "hw1/*.pdf")
  label = Label.of(shape.replace("*", "{word}{filler} 2026-10-12"))
  expect label.deadlines == [day("2026-10-12")] and label.date is none
}

test "each word for an assignment makes a sheet of its own kind" {
  (kind, spellings) = each(
    ("hw", "hw homework homeworks"),
    ("assignment", "assignment assignments assign a"),
    ("pset", "pset psets problemset problems ps problem-set problem-sets"),
    ("exercise", "exercise exercises ex"),
    ("sheet", "worksheet worksheets sheet"),
    ("coursework", "coursework cw"),
    ("lab", "lab labs"),
    ("project", "project projects"),
    ("essay", "essay essays"),
  )
  for word in spellings.words() {
    label = Label.of("week03-2026-10-05-{word}2.pdf")
    expect label.role == :sheet and label.kind == kind and label.number == 2
  }
}

test "a label has every kind of work in its path, even if it isn't read as a tutorial's" {
  (path, kinds) = each(
    ("project/hw1/ex2-key.pdf", "project hw exercise"),
    ("SEMINARS/lab1.pdf", "tutorial lab"),
    ("week1/TutorialKey.pdf", "tutorial"),
    ("hw1-solsseminar.pdf", "hw tutorial"),
    ("week1/tutors.pdf", ""),
  )
  expect Label.of(path, each(Vocabulary.all)).kinds.join(" ") == kinds
}

test "a file of an assignment goes by its own date, and not its folder's" {
  expect Label.of("2026-10-05-hw1/2026-10-09-{each("hints", "key")}.pdf").date == day("2026-10-09")
}

test "solutions" {
  label = Label.of(
    each(
      "hw1sol.pdf",
      "hw1-key.pdf",
      "HW1ModelAnswers.pdf",
      "hw1.sol",
      "solutions/hw1.pdf",
      "homework/solution1.pdf",
      "hw1-due-2026-10-12/with-answers.pdf",
    )
  )
  expect label.role == :solution and label.number == 1
}

test "a solution that was shown in a lecture is still a solution, and the lecture still counts" {
  label = Label.of(each("2026-10-05-lecture-hw1-solutions.pdf", "2026-10-05-lecture-answers.pdf"))
  expect label.role == :solution and label.taught_on == day("2026-10-05")
}

test "exams and undated files have no place in the sequence" {
  path = each("week07-2026-11-02-midterm.pdf", "week07-quiz-solutions.pdf", "syllabus.pdf", "")
  expect Label.of(path).role == :other
}

test "an exam isn't taken for a lecture, whatever it's called" {
  word = each("exam", "exams", "midterm", "quiz", "quizzes")
  expect Label.of("week07-2026-11-02-{word}.pdf").role == :other
}

test "the optional mark" {
  expect Label.of("week03-2026-10-05-history (Optional).pdf").is_optional
  expect Label.of("week03-2026-10-05-lecture5-optional-history.pdf").is_optional
  expect not Label.of(each("lecture-with-optional-proof.pdf", "optional-reading.pdf")).is_optional
  expect not Label.of(each("week03-non-optional.pdf", "week03-optionals.pdf")).is_optional
}

test "any path can be read" (path: Text) { _ = Label.of(path) }
