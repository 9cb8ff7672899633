// Which work a solution is tied to, and which deadlines it waits for.
import server/scenarios { run_command }
import ../main {
  add_line, expect_output, expect_preview, files_in, mondays, schedule_of, set_time, three_lectures,
  three_lectures_moved, three_mondays, with_files,
}
import ../schedule

test "a project's solution isn't taken for hw1's by the number after the word" with scenarios {
  paths: List<Str> = [
    "week1/hw1-due-2026-10-09.pdf", "week2/project-due-2026-10-23.pdf", "project-solution-1.pdf",
    "project-solution.pdf", "project/solution1.py", "hw1/solutions/ex2.py",
  ]
  expect_preview(three_lectures + paths, three_mondays, exit_code: 1, output: """
    {three_lectures_moved}

    Assignments
      hw1: out Mon 2027-01-11, due Fri 2027-01-15
        week1/hw1-due-2026-10-09.pdf -> week1/hw1-due-2027-01-15.pdf
        hw1/solutions/ex2.py -> hw1/solutions/ex2.py (solution, out Sat 2027-01-16)
      project-2027-01-18: out Mon 2027-01-18, due Fri 2027-01-29
        week2/project-due-2026-10-23.pdf -> week2/project-due-2027-01-29.pdf
        project-solution.pdf -> project-solution.pdf (solution, out Sat 2027-01-30)

    To settle before copying
      project-solution-1.pdf: it may solve other work; rename or exclude it, or include it to keep it private
      project/solution1.py: it may solve other work; rename or exclude it, or include it to keep it private

    Not ready to copy: 2 things to settle.
    """)
}

test "a week's solutions may be its assignment's or its tutorial's" with scenarios {
  paths: List<Str> = [
    "week1/2026-10-05-intro.pdf", "week1/tutorial1.pdf", "week1/hw1-due-2026-10-06.pdf",
    "week1/solutions.pdf",
  ]
  with_files(paths, "term 2027-01-11 to 2027-01-15\ndays Tue\ntutorials Wed Fri\n", () => {
    expect_output("preview old new.txt", exit_code: 1, output: """
      Lectures
        Mon 2026-10-05 -> Tue 2027-01-12
          week1/2026-10-05-intro.pdf -> week1/2027-01-12-intro.pdf

      Tutorials
        tutorial1: out Tue 2027-01-12, meets Wed 2027-01-13, Fri 2027-01-15
          week1/tutorial1.pdf -> week1/tutorial1.pdf

      Assignments
        hw1: out Tue 2027-01-12, due Wed 2027-01-13
          week1/hw1-due-2026-10-06.pdf -> week1/hw1-due-2027-01-13.pdf

      To settle before copying
        week1/solutions.pdf: an assignment and a tutorial both match this solution; rename or exclude it, or include it to keep it private

      Not ready to copy: 1 thing to settle.
      """)

    add_line("new.txt", "include week1/solutions.pdf")
    expect run_command("create old new.txt spring").exit_code == 0
    expect schedule_of("spring").items.has(schedule.Item { path: paths[3], timing: :hold })
  })
}

test "a week has a tutorial that's only known by its date" with scenarios {
  paths: List<Str> = [
    "week1/tutorial1-due-2026-10-23.pdf", "week2/hw1-due-2026-10-14.pdf",
    "week2/tutorial1-solutions.pdf", "hw1-solution.pdf", "tutorials/2026-10-15.pdf",
    "week2/solutions.pdf",
  ]
  calendar = "{three_mondays}tutorials Wed Fri\ninclude tutorial1*\n"
  expect_preview(three_lectures + paths, calendar, exit_code: 1, output: """
    {three_lectures_moved}

    Tutorials
      tutorial-2027-01-20: out Mon 2027-01-18, meets Wed 2027-01-20, Fri 2027-01-22
        tutorials/2026-10-15.pdf -> tutorials/2027-01-20.pdf

    Assignments
      assignment-2027-01-11: out Mon 2027-01-11, due Fri 2027-01-29
        week1/tutorial1-due-2026-10-23.pdf -> week1/tutorial1-due-2027-01-29.pdf
      hw1: out Mon 2027-01-18, due Wed 2027-01-20
        week2/hw1-due-2026-10-14.pdf -> week2/hw1-due-2027-01-20.pdf
        hw1-solution.pdf -> hw1-solution.pdf (solution, out Thu 2027-01-21)

    Copied, but kept private
      week2/tutorial1-solutions.pdf

    To settle before copying
      week2/solutions.pdf: an assignment and a tutorial both match this solution; rename or exclude it, or include it to keep it private

    Not ready to copy: 1 thing to settle.
    """)
}

test "a resit in a held solution's name stops the copy" with scenarios {
  resit = "week1-solutions-resit-2026-10-30.pdf"
  paths = ["week1-hw1-due-2026-10-09.pdf", "week1-lab1-due-2026-10-09.pdf", "hw1-key.pdf", resit]
  calendar = "{three_mondays}include {resit}\n"
  expect_preview(three_lectures + paths, calendar, exit_code: 1, output: """
    {three_lectures_moved}

    Assignments
      hw1: out Mon 2027-01-11, due Fri 2027-01-15
        week1-hw1-due-2026-10-09.pdf -> week1-hw1-due-2027-01-15.pdf
        hw1-key.pdf -> hw1-key.pdf (solution, out Sat 2027-01-16)
      lab1: out Mon 2027-01-11, due Fri 2027-01-15
        week1-lab1-due-2026-10-09.pdf -> week1-lab1-due-2027-01-15.pdf

    Copied, but kept private
      week1-solutions-resit-2026-10-30.pdf

    To settle before copying
      week1-solutions-resit-2026-10-30.pdf: hw1-key.pdf wouldn't wait for this deadline; put it in that assignment's name too, or else rename or exclude this

    Not ready to copy: 1 thing to settle.
    """)
}

test "a resit in the name of a solution to other work counts for that work" with scenarios {
  paths: List<Str> = [
    "week1/hw1-due-2026-10-09.pdf", "week2/project-due-2026-10-23.pdf", "project-key.pdf",
    "project-solution-1-resit-2026-10-30.pdf",
  ]
  calendar = "{three_mondays}include project-solution-1-resit-2026-10-30.pdf\n"
  expect_preview(three_lectures + paths, calendar, exit_code: 1, output: """
    {three_lectures_moved}

    Assignments
      hw1: out Mon 2027-01-11, due Fri 2027-01-15
        week1/hw1-due-2026-10-09.pdf -> week1/hw1-due-2027-01-15.pdf
      project-2027-01-18: out Mon 2027-01-18, due Fri 2027-01-29
        week2/project-due-2026-10-23.pdf -> week2/project-due-2027-01-29.pdf
        project-key.pdf -> project-key.pdf (solution, out Sat 2027-01-30)

    Copied, but kept private
      project-solution-1-resit-2026-10-30.pdf

    To settle before copying
      project-solution-1-resit-2026-10-30.pdf: project-key.pdf wouldn't wait for this deadline; put it in that assignment's name too, or else rename or exclude this

    Not ready to copy: 1 thing to settle.
    """)
}

test "a part that's handed out after the last deadline holds the solutions back" with scenarios {
  paths: List<Str> = [
    "week1-2026-10-05.pdf", "2026-10-05-hw1-due-2026-10-13.pdf", "2026-10-19-hw1-part2.pdf",
    "hw1-part2-solution.pdf",
  ]
  with_files(paths, mondays, () => {
    created = run_command("create old new.txt spring")
    set_time("2027-02-02T12:00")
    expect run_command("release spring").exit_code == 0
    expect files_in("spring/private") == ["hw1-part2-solution.pdf"]
    expect created.stdout.contains("(solution, kept private)")
    expect created.stdout.contains("hw1: part of it is handed out after its last deadline")

    expect run_command("extend spring hw1 2027-02-01").exit_code == 0
    expect run_command("release spring").stdout == "released hw1-part2-solution.pdf\n"
  })
}

test "a solution stays private if no deadline follows all of its sheets" with scenarios {
  paths: List<Str> = [
    "2026-10-05-hw1-due-2026-10-09.pdf", "2026-10-13-hw1-part2.pdf", "hw1-solution.pdf",
    "week3/lab1.pdf", "week3/lab1-answers.pdf",
  ]
  expect_preview(three_lectures + paths, three_mondays, output: """
    {three_lectures_moved}

    Assignments
      hw1: out Mon 2027-01-11, due Fri 2027-01-15
        2026-10-05-hw1-due-2026-10-09.pdf -> 2027-01-11-hw1-due-2027-01-15.pdf
        2026-10-13-hw1-part2.pdf -> 2027-01-19-hw1-part2.pdf (out Tue 2027-01-19)
        hw1-solution.pdf -> hw1-solution.pdf (solution, kept private)
      lab1: out Mon 2027-01-25
        week3/lab1.pdf -> week3/lab1.pdf
        week3/lab1-answers.pdf -> week3/lab1-answers.pdf (solution, kept private)

    To check
      hw1: part of it is handed out after its last deadline, so any solution stays private until you give it a later one
      lab1: it has no deadline, so any solution stays private until you give it one

    Ready to copy 8 files.
    """)
}
