// While a sheet is held, `release`, `give` and `status` all keep its solutions back.
import server/scenarios { CommandResult, run_command, write_file }
import ../main {
  Whereabouts, add_line, expect_output, files_in, released_lines, schedule_of, with_schedule,
  with_spring,
}

test "a solution doesn't come out while I hold its sheet" with scenarios {
  lines = """
    release 2020-01-13 week1-2020-01-13-intro.pdf
    hold hw1-due-2020-01-20.pdf
    solution hw1 2020-01-21 hw1-solution.pdf
    hold hw2-due-2020-01-27.pdf
    hold hw2-solution.pdf
    solution hw3 2020-02-04 hw3-solution.pdf
    deadline hw1 2020-01-20
    deadline hw3 2020-02-03

    """
  with_schedule(lines, () => {
    add_line("spring/schedule.txt", "hold hw3-due-2020-02-03.pdf")
    write_file("spring/student/hw3-due-2020-02-03.pdf", "")
    stderr = "rollover: not released: \"spring/private/hw1-solution.pdf\": "
      + "it's a solution, and students don't have hw1-due-2020-01-20.pdf yet\n"
    expect run_command("give spring hw1-solution.pdf") == CommandResult { exit_code: 1, stderr }

    add_line("spring/schedule.txt", "deadline hw2 2020-01-27")
    released = released_lines(["week1-2020-01-13-intro.pdf", "hw3-solution.pdf"])
    expect run_command("release spring") == CommandResult { stdout: released }
    expect_output("status spring", output: """
      released  Mon 2020-01-13  week1-2020-01-13-intro.pdf
      released  Tue 2020-02-04  hw3-solution.pdf
      held                      hw1-due-2020-01-20.pdf
      held                      hw1-solution.pdf
      held                      hw2-due-2020-01-27.pdf
      held                      hw2-solution.pdf
      released                  hw3-due-2020-02-03.pdf
      """)

    expect run_command("give spring hw1-due-2020-01-20.pdf").exit_code == 0
    expect run_command("release spring")
      == CommandResult { stdout: released_lines(["hw1-solution.pdf"]) }
  })
}

table Work  | sheet: Str              | solution: Str {
  hw1       | "week1/Homework 01.pdf" | "solution1.pdf"
  hw10      | "hw10/starter/ex1.py"   | "hw10-key.pdf"
  lab1      | "tutorial1/lab1.pdf"    | "lab1/answers.pdf"
  tutorial1 | "Seminar 1.pdf"         | "tutorial1-key.pdf"
}

data WorkDraw { holds_sheet: Bool, sheet_place: Whereabouts, holds_solution: Bool }

test "a solution comes out unless it's held, or its own sheet is held in private/" (
  draws: [WorkDraw; 4],
  is_given: Bool,
) with scenarios {
  set_time_limit(120s)
  with_schedule("", () => {
    for work in Work.all { add_closed_work(work, draws[Int(work)]) }
    rows = run_command("status spring").stdout.lines().map(row => row.words().list().join(" "))
    if not is_given {
      expect not run_command("release spring").stderr.contains("solution")
    }

    for work in Work.all {
      draw = draws[Int(work)]
      is_held = draw.holds_solution or (draw.holds_sheet and draw.sheet_place is :private | :both)
      awaits_sheet = is_given and not draw.holds_sheet and draw.sheet_place is :private | :neither
      if is_given { _ = run_command("give spring {work.solution}") }
      expect files_in("spring/student").has(work.solution) == not (is_held or awaits_sheet)
      expect rows.has("{if is_held { "held" } else { "due Tue 2020-01-21" }} {work.solution}")
    }
  })
}

fn add_closed_work(work: Work, draw: WorkDraw) {
  sheet = if draw.holds_sheet { "hold" } else { "sheet {work.name} 2020-01-13" }
  solution = if draw.holds_solution { "hold" } else { "solution {work.name} 2020-01-21" }
  add_line("spring/schedule.txt", "{solution} {work.solution}\n{sheet} {work.sheet}")
  add_line("spring/schedule.txt", "deadline {work.name} 2020-01-20")
  write_file("spring/private/{work.solution}", "")
  if draw.sheet_place is :private | :both { write_file("spring/private/{work.sheet}", "") }
  if draw.sheet_place is :student | :both { write_file("spring/student/{work.sheet}", "") }
}

test "holding a sheet and its solution leaves their deadlines in force" with scenarios {
  with_spring("2027-02-01T09:00", () => {
    var edited = schedule_of("spring")
    for edit item in edited.items {
      if item.path.contains("hw1") { item.timing = :hold }
    }

    write_file("spring/schedule.txt", edited.text())
    expect run_command("release spring").exit_code == 0 and files_in("spring/student").size == 4
    expect run_command("extend spring hw1 2027-01-28").stderr.ends_with("until 2027-01-29\n")
    expect run_command("extend spring hw1 2027-02-03").exit_code == 0
  })
}
