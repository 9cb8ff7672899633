test "students' work" {
  path = each(
    "submissions/alice/hw1.pdf",
    "Student Work/week03-2026-10-05-lecture.pdf",
    "week03/marked/bob.pdf",
    "week03-2026-10-05-submission-alice.pdf",
    "week03-2026-10-05-hw1-graded.pdf",
    "hw1/Alice Ng_4711_assignsubmission_file_/solution.pdf",
    "grades.csv",
    "week03-grades.csv",
    "week03-marked/bob.pdf",
  )
  expect OwnFile.of(path) is none
}

test "a word that may be a student's name is in doubt" {
  path = each(
    "week03-2026-10-05-hw1-alice.pdf",
    "hw1/Alice/solution.py",
    "alice/week03-2026-10-05-notes.pdf",
    "week03/alice.pdf",
  )
  expect doubtful_word(path) == "alice"
}

test "a title that might mean something else is in doubt, but isn't ruled out" {
  word = each("feedback", "solutions", "homework")
  path = "week03-2026-10-05-lecture-linear-{word}.pdf"
  expect doubtful_word(path) == word and not is_students_work(path)
}

test "the lecturer's plain files are in no doubt" {
  path = each(
    "Week 03 Sorting/2026-10-05-lecture05-quicksort.pdf",
    "week03-2026-10-05-hw1-part2-due-2026-10-12.pdf",
    "assignments/hw1/starter-code.tar.gz",
    "solutions/hw1.pdf",
  )
  expect doubtful_word(path) is none and OwnFile.of(path)?.path == path
}

test "anything in a submissions folder is students' work" (above: Text, below: Text) {
  expect is_students_work("{above}/Submissions/{below}")
}

const telling_words: List<Text> = [
  "submission", "submissions", "submitted", "handin", "handins", "assignsubmission", "turnitin",
  "gradebook", "roster", "student", "students", "feedback", "marked", "marks", "marking", "graded",
  "grades", "grading",
]

test "each word for students' work is seen, however it's written and wherever it is" {
  for word in telling_words {
    for written in [word, word.upper_ascii(), word[..1].upper_ascii() + word[1..]] {
      for shape in [
        "*",
        "*.csv",
        "*/",
        "*/week1-2026-10-05-lecture.pdf",
        "hw1/* 2026/zoë/main.py",
        "hw1*.pdf",
        "hw1_bob_*_v2.tar.gz",
        "Zoë (*).docx",
        "hw1–*–bob.pdf",
        "solutions/*/hw1.pdf",
        "hw1.*",
        "week2-2026-10-12-HW*.zip",
        "week2-2026-10-12-*lab2.zip",
      ] {
        expect OwnFile.of(shape.replace("*", written))?.path == none
      }
    }
  }
}

test "a word that ends in a submission is one, even beside a week and a date" {
  expect is_students_work("week2-2026-10-12-{each("resubmissions", "CSHandins")}.zip")
}
