// `release`, which moves files as they fall due, and `extend`, which makes a solution wait longer.
import server/scenarios { CommandResult, read_file, run_command, write_file }
import ../main { add_line, extend_hw1, files_in, mondays, set_time, with_files, with_spring }

const solution_released = "released hw1-solution.md\n"

// Releasing

test "files move as they fall due, and only once" with scenarios {
  with_spring("2027-01-11T23:58", () => {
    expect run_command("release spring") == CommandResult {}
    set_time("2027-01-12T00:01")
    expect run_command("release spring")
      == CommandResult { stdout: "released week1-2027-01-12-intro.md\n" }
    expect run_command("release spring") == CommandResult {}

    set_time("2027-01-29T23:58")
    expect run_command("release spring").exit_code == 0
    expect files_in("spring/private") == ["hw1-solution.md", "syllabus.md"]
    set_time("2027-01-30T00:01")
    expect run_command("release spring") == CommandResult { stdout: solution_released }
    expect read_file("spring/student/hw1-solution.md") == "autumn/hw1-solution.md"
  })
}

test "a deadline lasts until local midnight" with scenarios {
  with_spring("2027-01-30T07:58", () => {
    expect run_command("TZ=PST8 release spring").exit_code == 0
    expect run_command("TZ=Nowhere/Land release spring").exit_code == 2
    set_time("2027-01-30T08:01")
    expect run_command("TZ=PST8 release spring").stdout == solution_released
  })
}

test "a mistake in the schedule stops every release" with scenarios {
  with_spring("2027-02-01T09:00", () => {
    add_line("spring/schedule.txt", "deadline hw01 2027-02-03")
    expect run_command("release spring").exit_code == 2
    expect files_in("spring/student").is_empty()
  })
}

test "a file that can't be moved is reported, and the rest go ahead" with scenarios {
  with_spring("2027-02-01T09:00", () => {
    write_file("spring/student/week1-2027-01-12-intro.md", "corrected")
    write_file("spring/private/extras/hw2-solution.md", "")
    add_line("spring/schedule.txt", "release 2027-01-01 extras\nrelease 2027-01-01 gone.md")
    ran = run_command("release spring")
    expect ran.exit_code == 1 and ran.stderr.lines().size == 3 and ran.stdout.lines().size == 5
    expect read_file("spring/student/week1-2027-01-12-intro.md") == "corrected"
    expect files_in("spring/private")
      == ["extras/hw2-solution.md", "syllabus.md", "week1-2027-01-12-intro.md"]
  })
}

test "a release that's cut short loses nothing, and the next one finishes it" with scenarios {
  set_time_limit(120s)
  with_spring("2027-01-29T09:00", () => {
    contents =
      Map.of(files_in("spring/private"), path => (path, read_file("spring/private/{path}")))
    simulate(() => { _ = run_command("release spring") })
    expect run_command("release spring").exit_code == 0
    expect files_in("spring/private") == ["hw1-solution.md", "syllabus.md"]
    expect files_in("spring/student").size == 5
    for path in files_in("spring/student") {
      expect read_file("spring/student/{path}") == try contents.get(path)
    }
  })
}

// Extending

test "an extension holds the solution back" with scenarios {
  with_spring("2027-02-03T12:00", () => {
    expect run_command(extend_hw1).exit_code == 0
    expect not run_command("release spring").stdout.contains(solution_released)
    set_time("2027-02-04T00:01")
    expect run_command("release spring").stdout == solution_released
  })
}

test "an extension isn't lost in a last line that has no line break" with scenarios {
  last_line = each("# Ask about hw1", "hold notes.md")
  with_spring("2027-02-03T12:00", () => {
    text = read_file("spring/schedule.txt") else panic("there's no schedule")
    write_file("spring/schedule.txt", text + last_line)
    expect run_command(extend_hw1).exit_code == 0
    expect run_command("release spring").exit_code == 0
    expect files_in("spring/private") == ["hw1-solution.md", "syllabus.md"]
  })
}

test "an extension that would do no good is refused" with scenarios {
  with_spring("2027-02-01T12:00", () => {
    before = read_file("spring/schedule.txt")
    expect run_command("extend spring hw2 2027-02-03").stderr.ends_with("the schedule has: hw1\n")
    expect run_command("extend spring hw1 2026-02-03").stderr.ends_with("until 2027-01-29\n")
    expect run_command("release spring").exit_code == 0
    expect run_command(extend_hw1).stderr.contains("students already have hw1-solution.md")
    expect read_file("spring/schedule.txt") == before
  })
}

test "a first deadline with last year's date is refused" with scenarios {
  with_files(["week1-2026-10-05.pdf", "week1-hw1.pdf", "hw1-solution.pdf"], mondays, () => {
    expect run_command("create old new.txt spring").exit_code == 0
    expect run_command("extend spring hw1 2026-01-20").stderr
      == "rollover: hw1 isn't all handed out until 2027-01-11\n"
  })
}

test "whatever fails, an extension is saved whole or not at all" with scenarios {
  set_time_limit(120s)
  with_spring("2027-01-29T12:00", () => scenarios.check_all_or_nothing(extend_hw1))
}

test "two commands at once act as if one ran after the other" with scenarios {
  set_time_limit(120s)
  first = each("release spring", extend_hw1)
  second = each("release spring", "extend spring hw1 2027-02-04")
  with_spring("2027-02-01T12:00", () => scenarios.check_concurrent(first, second))
}
