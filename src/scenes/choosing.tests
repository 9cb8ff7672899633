// Which of the old files are copied, left out or asked about.
import server/scenarios { read_file, run_command, write_file }
import ../main {
  add_line, create_spring, expect_preview, files_in, one_week, three_lectures, three_lectures_moved,
  three_mondays, with_course,
}

// Students' work

test "students' work isn't copied, even if everything is included" with scenarios {
  with_course(() => {
    add_line("spring.txt", "include *")
    for path in ["submissions/hw1.md", "hw1-bob-marked.md", "grades.csv", "student/hw1.md"] {
      write_file("autumn/{path}", "a student's words")
    }

    expect run_command(create_spring).exit_code == 0
    expect files_in("spring/private").size == 7
    for path in files_in("spring") { expect read_file("spring/{path}") != "a student's words" }
  })
}

test "including my sheet by its name doesn't include a student's file of that name" with scenarios {
  paths: List<Str> = [
    "week1/hw1-due-2026-10-09.pdf", "hw1-heaps.pdf", "hw1/alice/hw1-heaps.pdf", "admin/syllabus.md",
    "hw1-marking-scheme.pdf",
  ]
  calendar = "{three_mondays}include hw1-heaps.pdf\ninclude syllabus.md\n"
  expect_preview(three_lectures + paths, calendar, exit_code: 1, output: """
    {three_lectures_moved}

    Assignments
      hw1: out Mon 2027-01-11, due Fri 2027-01-15
        hw1-heaps.pdf -> hw1-heaps.pdf
        week1/hw1-due-2026-10-09.pdf -> week1/hw1-due-2027-01-15.pdf
        hw1-marking-scheme.pdf -> hw1-marking-scheme.pdf (solution, out Sat 2027-01-16)

    Copied, but kept private
      admin/syllabus.md

    To settle before copying
      hw1/alice/hw1-heaps.pdf: "alice" leaves a doubt; include it if it's your own assignment, or else rename or exclude it

    Not ready to copy: 1 thing to settle.
    """)
}

test "a file that has several reasons not to be copied is given the first" with scenarios {
  paths: List<Str> = [
    ".grades.csv", ".notes.txt", "hw1-draft-marked.pdf", "hw1.key", "submissions/hw1.pdf",
    "syllabus.pdf", "week1-2026-10-05-intro.pdf", "week2-2026-10-12-paper-submission.pdf",
  ]
  calendar = """
    term 2027-01-11 to 2027-01-15
    days Tue
    include *
    exclude *draft*
    """
  expect_preview(paths, calendar, exit_code: 1, output: """
    Lectures
      Mon 2026-10-05 -> Tue 2027-01-12
        week1-2026-10-05-intro.pdf -> week1-2027-01-12-intro.pdf

    Copied, but kept private
      syllabus.pdf

    Not copied
      .grades.csv: students' work
      .notes.txt: hidden
      hw1-draft-marked.pdf: excluded
      submissions/: students' work

    To settle before copying
      hw1.key: ".key" may mean a solution; rename or exclude it, or include its whole path if it's just your assignment
      week2-2026-10-12-paper-submission.pdf: it's named like both a lecture and students' work; rename or exclude it

    Not ready to copy: 2 things to settle.
    """)
}

// Names that may be misread

test "a lecture with no week stops the copy" with scenarios {
  paths: List<Str> = [
    "week1-2026-10-05-intro.pdf", "week2-2026-10-12-trees.pdf", "2026-10-22-graphs.pdf",
    "2026-10-29/heaps.md", "2026-09-01-timetable.md", "photos/20261005.jpg", "syllabus.md",
  ]
  choices = "include *.pdf\ninclude 2026-09-01-timetable.md\nexclude photos/\n"
  expect_preview(paths, one_week + choices, exit_code: 1, output: """
    Lectures
      Mon 2026-10-05 -> Tue 2027-01-12
        week1-2026-10-05-intro.pdf -> week1-2027-01-12-intro.pdf
      Mon 2026-10-12 -> Thu 2027-01-14
        week2-2026-10-12-trees.pdf -> week1-2027-01-14-trees.pdf

    Copied, but kept private
      2026-09-01-timetable.md

    Not copied
      photos/: excluded
      syllabus.md: not a lecture or an assignment; include it if you want it

    To settle before copying
      2026-10-22-graphs.pdf: it has a date, so it may be a lecture; put its week in its name or exclude it, or include its whole path to keep it private
      2026-10-29/heaps.md: it has a date, so it may be a lecture; put its week in its name or exclude it, or include its whole path to keep it private

    Not ready to copy: 2 things to settle.
    """)
}

test "a tutorial's key isn't released as a lecture" with scenarios {
  paths: List<Str> = [
    "week1-2026-10-05-intro.key", "week1-2026-10-07-relational-model.pdf",
    "week2-2026-10-12-public-key-ciphers.pdf", "week2-2026-10-14-tutorial.pdf",
    "week2-2026-10-14-tutorial-key.pdf", "week2-2026-10-14-tutorial-solved-v2.pdf",
  ]
  calendar = "term 2027-01-11 to 2027-01-22\ndays Tue Thu\ninclude *\ninclude {paths[2]}\n"
  expect_preview(paths, calendar, exit_code: 1, output: """
    Lectures
      Mon 2026-10-05 -> Tue 2027-01-12
        week1-2026-10-05-intro.key -> week1-2027-01-12-intro.key
      Wed 2026-10-07 -> Thu 2027-01-14
        week1-2026-10-07-relational-model.pdf -> week1-2027-01-14-relational-model.pdf
      Mon 2026-10-12 -> Tue 2027-01-19
        week2-2026-10-12-public-key-ciphers.pdf -> week2-2027-01-19-public-key-ciphers.pdf
      Wed 2026-10-14 -> Thu 2027-01-21
        week2-2026-10-14-tutorial.pdf -> week2-2027-01-21-tutorial.pdf

    To settle before copying
      week2-2026-10-14-tutorial-key.pdf: "key" may mean a solution; rename or exclude it, or include its whole path if it's just your lecture
      week2-2026-10-14-tutorial-solved-v2.pdf: "solved" may mean a solution; rename or exclude it, or include its whole path if it's just your lecture

    Not ready to copy: 2 things to settle.
    """)
}

test "an exam isn't handed out as homework" with scenarios {
  practice = "week3/hw3-exam-practice-due-2026-10-23.pdf"
  paths = [
    "week3/midterm-questions.pdf",
    practice,
    "week2/lab-exam.pdf",
    "week3/midterm-problems.pdf",
    "week3/midterm-problems-answers.pdf",
  ]
  calendar = "{three_mondays}include *\ninclude {practice}\n"
  expect_preview(three_lectures + paths, calendar, exit_code: 1, output: """
    {three_lectures_moved}

    Assignments
      hw3: out Mon 2027-01-25, due Fri 2027-01-29
        week3/hw3-exam-practice-due-2026-10-23.pdf -> week3/hw3-exam-practice-due-2027-01-29.pdf

    Copied, but kept private
      week3/midterm-questions.pdf

    To settle before copying
      week2/lab-exam.pdf: "exam" may mean an exam; rename or exclude it, or include its whole path if it's just your assignment
      week3/midterm-problems-answers.pdf: "midterm" may mean an exam; rename or exclude it, or include its whole path if it's just your solution
      week3/midterm-problems.pdf: "midterm" may mean an exam; rename or exclude it, or include its whole path if it's just your assignment

    Not ready to copy: 3 things to settle.
    """)
}

test "a late deadline isn't taken for a lecture's date" with scenarios {
  paths: List<Str> = [
    "week3/questions-due-2026-10-20.pdf", "week3/questions-late-2026-10-23.pdf",
    "week3/answers.pdf", "week2/lecture-field-extension-2026-10-12.pdf",
  ]
  expect_preview(three_lectures + paths, "{three_mondays}include *\n", exit_code: 1, output: """
    Lectures
      Mon 2026-10-05 -> Mon 2027-01-11
        week1-2026-10-05-intro.pdf -> week1-2027-01-11-intro.pdf
      Mon 2026-10-12 -> Mon 2027-01-18
        week2-2026-10-12-lists.pdf -> week2-2027-01-18-lists.pdf
        week2/lecture-field-extension-2026-10-12.pdf -> week2/lecture-field-extension-2027-01-18.pdf
      Mon 2026-10-19 -> Mon 2027-01-25
        week3-2026-10-19-trees.pdf -> week3-2027-01-25-trees.pdf

    Assignments
      assignment-2027-01-25: out Mon 2027-01-25, due Tue 2027-01-26
        week3/questions-due-2026-10-20.pdf -> week3/questions-due-2027-01-26.pdf
        week3/answers.pdf -> week3/answers.pdf (solution, out Wed 2027-01-27)

    To settle before copying
      week3/questions-late-2026-10-23.pdf: it may have a deadline that isn't written like hw1-due-2026-10-13; rename or exclude it, or include its whole path if it's just your lecture

    Not ready to copy: 1 thing to settle.
    """)
}

test "a date after a word such as late may be a deadline, in doubt or part of a title"
    with scenarios {
  paths: List<Str> = [
    "hw1-key.pdf", "week1/2026-10-05-intro.pdf", "week1/hw1-due-Fri-2026-10-09.pdf",
    "week1/hw1-late-until-2026-10-13.pdf", "week2/2026-10-12-the-late-19th-century.pdf",
    "week2/hw2-due-Oct-16.pdf", "week3/2026-10-19-field-extension-2.pdf",
  ]
  expect_preview(paths, three_mondays, exit_code: 1, output: """
    Lectures
      Mon 2026-10-05 -> Mon 2027-01-11
        week1/2026-10-05-intro.pdf -> week1/2027-01-11-intro.pdf
      Mon 2026-10-12 -> Mon 2027-01-18
        week2/2026-10-12-the-late-19th-century.pdf -> week2/2027-01-18-the-late-19th-century.pdf
      Mon 2026-10-19 -> Mon 2027-01-25
        week3/2026-10-19-field-extension-2.pdf -> week3/2027-01-25-field-extension-2.pdf

    Assignments
      hw1: out Mon 2027-01-11, due Fri 2027-01-15, then Tue 2027-01-19
        week1/hw1-due-Fri-2026-10-09.pdf -> week1/hw1-due-Fri-2027-01-15.pdf
        week1/hw1-late-until-2026-10-13.pdf -> week1/hw1-late-until-2027-01-19.pdf
        hw1-key.pdf -> hw1-key.pdf (solution, out Wed 2027-01-20)

    To settle before copying
      week2/hw2-due-Oct-16.pdf: it may have a deadline that isn't written like hw1-due-2026-10-13; rename or exclude it, or include its whole path if it's just your assignment

    Not ready to copy: 1 thing to settle.
    """)
}
