// Rolling over a course whose calendar has a `tutorials` line.
import server/scenarios { CommandResult, run_command }
import ../drawn_course { new_date }
import ../drawn_tutorials { TutorialsDraw }
import ../main {
  add_line, expect_output, expect_preview, files_in, mondays, schedule_of, set_time, with_files,
}
import ../schedule { Deadline }

test "a mistyped day for tutorials is refused" with scenarios {
  with_files(["week1-2026-10-05-intro.pdf"], "{mondays}tutorials Wed Fryday", () => {
    stderr = "rollover: new.txt: line 3: expected a day such as Tue, not \"Fryday\"\n"
    expect run_command("preview old new.txt") == CommandResult { exit_code: 2, stderr }
  })
}

test "tutorials use no teaching days, and their solutions come out" with scenarios {
  paths: List<Str> = [
    "week1-2026-10-05-intro.pdf", "week1-2026-10-07-lists.pdf", "week1-2026-10-08-tutorial1.pdf",
    "tutorial1-solutions.pdf", "week2-2026-10-12-trees.pdf", "week2-2026-10-14-heaps.pdf",
    "week2-2026-10-15-tutorial2.pdf", "tutorial2-key.pdf", "2026-10-07-hw1-due-2026-10-14.pdf",
    "hw1-solution.pdf",
  ]
  calendar = """
    term 2027-01-11 to 2027-01-22
    days Tue Thu
    tutorials Fri
    """
  expect_preview(paths, calendar, output: """
    Lectures
      Mon 2026-10-05 -> Tue 2027-01-12
        week1-2026-10-05-intro.pdf -> week1-2027-01-12-intro.pdf
      Wed 2026-10-07 -> Thu 2027-01-14
        week1-2026-10-07-lists.pdf -> week1-2027-01-14-lists.pdf
      Mon 2026-10-12 -> Tue 2027-01-19
        week2-2026-10-12-trees.pdf -> week2-2027-01-19-trees.pdf
      Wed 2026-10-14 -> Thu 2027-01-21
        week2-2026-10-14-heaps.pdf -> week2-2027-01-21-heaps.pdf

    Tutorials
      tutorial1: out Thu 2027-01-14, meets Fri 2027-01-15
        week1-2026-10-08-tutorial1.pdf -> week1-2027-01-15-tutorial1.pdf
        tutorial1-solutions.pdf -> tutorial1-solutions.pdf (solution, out Sat 2027-01-16)
      tutorial2: out Thu 2027-01-21, meets Fri 2027-01-22
        week2-2026-10-15-tutorial2.pdf -> week2-2027-01-22-tutorial2.pdf
        tutorial2-key.pdf -> tutorial2-key.pdf (solution, out Sat 2027-01-23)

    Assignments
      hw1: out Thu 2027-01-14, due Thu 2027-01-21
        2026-10-07-hw1-due-2026-10-14.pdf -> 2027-01-14-hw1-due-2027-01-21.pdf
        hw1-solution.pdf -> hw1-solution.pdf (solution, out Fri 2027-01-22)

    Ready to copy 10 files.
    """)
}

test "two groups' tutorials are created, extended and released" with scenarios {
  paths: List<Str> = [
    "Week 01/2019-10-07 intro.pdf",
    "Week 01/Seminar 2019-10-10.pdf",
    "Week 01/Seminar answers.pdf",
    "Week 02/2019-10-14 trees.pdf",
    "Week 02/Tutorial 2.pdf",
    "Week 03/Tutorial 2 solutions.pdf",
    "Week 03/Lecture 2019-10-21 git tutorial.pdf",
  ]
  calendar = """
    term 2020-01-13 to 2020-02-03
    days Tue
    tutorials Mon Wed
    holiday 2020-01-20
    """
  with_files(paths, calendar, () => {
    expect_output("create old new.txt spring", output: """
      Lectures
        Mon 2019-10-07 -> Tue 2020-01-14
          Week 01/2019-10-07 intro.pdf -> Week 01/2020-01-14 intro.pdf
        Mon 2019-10-14 -> Tue 2020-01-21
          Week 02/2019-10-14 trees.pdf -> Week 02/2020-01-21 trees.pdf
        Mon 2019-10-21 -> Tue 2020-01-28
          Week 03/Lecture 2019-10-21 git tutorial.pdf -> Week 03/Lecture 2020-01-28 git tutorial.pdf

      Tutorials
        tutorial-2020-01-15: out Tue 2020-01-14, meets Wed 2020-01-15, Mon 2020-01-27
          Week 01/Seminar 2019-10-10.pdf -> Week 01/Seminar 2020-01-15.pdf
          Week 01/Seminar answers.pdf -> Week 01/Seminar answers.pdf (solution, out Tue 2020-01-28)
        tutorial2: out Tue 2020-01-21, meets Wed 2020-01-22, Mon 2020-02-03
          Week 02/Tutorial 2.pdf -> Week 02/Tutorial 2.pdf
          Week 03/Tutorial 2 solutions.pdf -> Week 02/Tutorial 2 solutions.pdf (solution, out Tue 2020-02-04)

      Copied 7 files. They stay private until they're released.
      """)

    set_time("2027-01-08T12:00")
    expect run_command("extend spring tutorial2 2099-01-05")
      == CommandResult { stdout: "Solutions to tutorial2 stay private until 2099-01-05 is over.\n" }
    expect_output("release spring", output: """
      released Week 01/2020-01-14 intro.pdf
      released Week 02/2020-01-21 trees.pdf
      released Week 03/Lecture 2020-01-28 git tutorial.pdf
      released Week 01/Seminar 2020-01-15.pdf
      released Week 01/Seminar answers.pdf
      released Week 02/Tutorial 2.pdf
      """)
  })
}

test "a tutorial may miss a dropped lecture, or have no day left" with scenarios {
  paths: List<Str> = [
    "week1-2026-10-05-intro.pdf", "week2-2026-10-12-history-optional.pdf",
    "week3-2026-10-19-graphs.pdf", "tutorials/2026-10-15.pdf", "tutorials/2026-10-15-solutions.pdf",
    "tutorials/2026-10-22.pdf",
  ]
  calendar = """
    term 2027-01-11 to 2027-01-22
    days Tue
    tutorials Mon Tue
    """
  with_files(paths, calendar, () => {
    expect_output("preview old new.txt", exit_code: 1, output: """
      Lectures
        Mon 2026-10-05 -> Tue 2027-01-12
          week1-2026-10-05-intro.pdf -> week1-2027-01-12-intro.pdf
        Mon 2026-10-12 -> dropped (optional)
        Mon 2026-10-19 -> Tue 2027-01-19
          week3-2026-10-19-graphs.pdf -> week2-2027-01-19-graphs.pdf

      Tutorials
        tutorial-2027-01-12: out Tue 2027-01-12, meets Tue 2027-01-12, Mon 2027-01-18
          tutorials/2026-10-15.pdf -> tutorials/2027-01-12.pdf
          tutorials/2026-10-15-solutions.pdf -> tutorials/2027-01-12-solutions.pdf (solution, out Tue 2027-01-19)

      Not copied
        week2-2026-10-12-history-optional.pdf: its optional lecture no longer fits

      To check
        tutorial-2027-01-12: it may ask about the dropped lecture of 2026-10-12

      To settle before copying
        tutorial of 2026-10-22: a group has no day left for it; lengthen the term, or exclude it

      Not ready to copy: 1 thing to settle.
      """)
    expect run_command("create old new.txt spring").exit_code == 1 and files_in("spring").is_empty()
  })
}

test "a tutorial's name may be on students' work, or an assignment's solution" with scenarios {
  paths: List<Str> = [
    "week1-2026-10-05-intro.pdf", "week1-2026-10-08-tutorial1.pdf", "tutorial1-alice.pdf",
    "tutorial1-feedback.pdf", "tutorial7-solutions.pdf", "2026-10-05-hw1-due-2026-10-12.pdf",
    "tutorial1-hw1-solution.pdf",
  ]
  calendar = """
    term 2027-01-11 to 2027-01-15
    days Tue
    tutorials Wed
    last-deadline 2027-01-22
    include tutorial1-hw1-solution.pdf
    """
  expect_preview(paths, calendar, exit_code: 1, output: """
    Lectures
      Mon 2026-10-05 -> Tue 2027-01-12
        week1-2026-10-05-intro.pdf -> week1-2027-01-12-intro.pdf

    Tutorials
      tutorial1: out Tue 2027-01-12, meets Wed 2027-01-13
        week1-2026-10-08-tutorial1.pdf -> week1-2027-01-13-tutorial1.pdf

    Assignments
      hw1: out Tue 2027-01-12, due Tue 2027-01-19
        2026-10-05-hw1-due-2026-10-12.pdf -> 2027-01-12-hw1-due-2027-01-19.pdf

    Copied, but kept private
      tutorial1-hw1-solution.pdf

    Not copied
      tutorial1-feedback.pdf: students' work

    To settle before copying
      tutorial1-alice.pdf: "alice" leaves a doubt; include it if it's your own tutorial, or else rename or exclude it
      tutorial7-solutions.pdf: no tutorial matches this solution; rename or exclude it, or include it to keep it private

    Not ready to copy: 2 things to settle.
    """)
}

test "a tutorial with a deadline is read as if there were no groups" with scenarios {
  paths: List<Str> = [
    "week1-2026-10-05.pdf", "week1-2026-10-08-tutorial1.pdf", "week1-tutorial1-due-2026-10-15.pdf",
    "week1-tutorial1-solutions.pdf", "week1-tutorial1-marked/bob.pdf", "tutorial1-key.pdf",
  ]
  with_files(paths, mondays + each("", "include *\n"), () => {
    before = run_command("preview old new.txt")
    add_line("new.txt", "tutorials Fri")
    expect run_command("preview old new.txt") == before
    add_line("new.txt", "exclude *due*")
    after = run_command("preview old new.txt")
    expect after.exit_code == 0 and after.stdout.contains("tutorial1-marked/: students' work")
  })
}

test "any tutorials get the model's names and days, in any calendar" (draw: TutorialsDraw)
    with scenarios {
  set_time_limit(120s)
  wanted = draw.outcome()
  with_files(wanted.old_paths.map(path => path[..]), draw.calendar_text(), () => {
    ran = run_command("create old new.txt spring")
    if wanted.misfits > 0 {
      expect ran.exit_code == 1 and files_in("spring").is_empty()
      expect ran.stdout.contains("Not ready to copy: {wanted.misfits} thing")
      return
    }

    expect ran.exit_code == 0
    saved = schedule_of("spring")
    expect saved.items.map(item => item.path) == wanted.files.map(file => file.path)
    for at, item in saved.items {
      expect saved.release_date(item) == new_date(wanted.files[at].day)
    }

    expect saved.deadlines
      == wanted.meetings.map(((name, day)) => Deadline { assignment: name, date: new_date(day) })
  })
}
