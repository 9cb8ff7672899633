// What `preview` and `create` read and refuse, and what `create` leaves on the disk.
import server/scenarios { CommandResult, read_file, run_command, write_file }
import ../main {
  add_line, create_spring, expect_preview, files_in, mondays, with_course, with_files,
}

const example_preview: [u8] = embed "../../test/preview.out"

test "the example's preview" with scenarios {
  with_course(() => {
    expect run_command("preview autumn spring.txt")
      == CommandResult { stdout: example_preview.utf8_lossy() }
  })
}

test "a preview says what doesn't fit" with scenarios {
  with_course(() => {
    add_line("spring.txt", "holiday 2027-01-28")
    ran = run_command("preview autumn spring.txt")
    expect ran.exit_code == 1
    expect ran.stdout.contains("Mon 2026-10-19 -> no room\n")
    expect ran.stdout.ends_with("Not ready to copy: 1 thing to settle.\n")
  })
}

test "things to settle are listed in a fixed order" with scenarios {
  paths: List<Str> = [
    "week1-2026-10-05-intro.pdf", "week2-2026-10-12-trees.pdf", "2026-10-05-hw1-due-2026-10-12.pdf",
    "2026-10-08-tutorial1.pdf", "hw1-alice.pdf", "hw2-solution.pdf",
  ]
  calendar = """
    term 2027-01-11 to 2027-01-15
    days Tue
    tutorials Mon
    holiday 2026-12-25
    exclude drafts/
    """
  expect_preview(paths, calendar, exit_code: 1, output: """
    Lectures
      Mon 2026-10-05 -> Tue 2027-01-12
        week1-2026-10-05-intro.pdf -> week1-2027-01-12-intro.pdf
      Mon 2026-10-12 -> no room

    Assignments
      hw1: out Tue 2027-01-12, due Tue 2027-01-19
        2026-10-05-hw1-due-2026-10-12.pdf -> 2027-01-12-hw1-due-2027-01-19.pdf

    To check
      drafts/: this pattern matches nothing
      2026-12-25: this holiday is outside the term

    To settle before copying
      hw1-alice.pdf: "alice" leaves a doubt; include it if it's your own assignment, or else rename or exclude it
      hw2-solution.pdf: no assignment matches this solution; rename or exclude it, or include it to keep it private
      lecture of 2026-10-12: no teaching day is left for it; add a day, or mark a lecture optional
      hw1: it would run until 2027-01-19, past 2027-01-15; set a later last-deadline, or exclude it
      tutorial of 2026-10-08: a group has no day left for it; lengthen the term, or exclude it

    Not ready to copy: 5 things to settle.
    """)
}

test "input that can't be read" with scenarios {
  with_course(() => {
    expect run_command("preview summer spring.txt")
      == CommandResult { exit_code: 2, stderr: "rollover: \"summer\": no such file or folder\n" }
    add_line("spring.txt", "days Funday")
    message = "rollover: spring.txt: line 6: expected a day such as Tue, not \"Funday\"\n"
    expect run_command("preview autumn spring.txt")
      == CommandResult { exit_code: 2, stderr: message }
  })
}

test "the copies are private, and the old folder stays as it was" with scenarios {
  with_course(() => {
    before = files_in("autumn")
    expect run_command(create_spring).exit_code == 0
    expect files_in("spring/private").size == 7 and files_in("spring/student").is_empty()
    expect read_file("spring/private/week3-2027-01-26-trees.md")
      == "autumn/week2-2026-10-12-trees.md"
    expect files_in("autumn") == before
    for path in before { expect read_file("autumn/{path}") == "autumn/{path}" }
  })
}

test "nothing is copied until a doubtful file is settled" with scenarios {
  with_course(() => {
    write_file("autumn/hw1-bob.md", "")
    expect run_command(create_spring).exit_code == 1 and files_in("spring").is_empty()
    add_line("spring.txt", "exclude *bob*")
    expect run_command(create_spring).exit_code == 0 and files_in("spring/private").size == 7
  })
}

test "nothing is copied until every required lecture has a day" with scenarios {
  with_course(() => {
    add_line("spring.txt", "holiday 2027-01-28")
    expect run_command(create_spring).exit_code == 1 and files_in("spring").is_empty()
    add_line("spring.txt", "optional 2026-10-19")
    expect run_command(create_spring).exit_code == 0 and files_in("spring/private").size == 6
  })
}

test "create copies just what the preview calls ready, however names nest" with scenarios {
  first = each("hw1", "hw1/code", "hw1/code/data")
  second = each("hw1", "hw1.pdf", "hw1/code", "hw1/code/data", "hw1/data")
  paths: List<Text> = [
    "week1-2026-10-05.pdf",
    "2026-10-05-hw1.pdf",
    "private/{first}",
    "public/{second}",
  ]
  with_files(paths.map(path => path[..]), mondays, () => {
    previewed = run_command("preview old new.txt").exit_code
    expect run_command("create old new.txt spring").exit_code == previewed
    if second == "hw1.pdf" { expect previewed == 0 }
  })
}

test "the new folder can't be in use, inside the old one or inside a missing one" with scenarios {
  with_course(() => {
    write_file("spring/mine", "mine")
    expect run_command(create_spring).stderr.contains("already has something in it")
    expect files_in("spring") == ["mine"]
    expect run_command("create autumn spring.txt autumn/next").stderr.contains("inside the old")
    expect run_command("create autumn spring.txt no/such").stderr
      == "rollover: couldn't create no/such: no such file or folder\n"
  })
}

test "whatever fails, the new folder is whole or missing" with scenarios {
  set_time_limit(120s)
  with_course(() => scenarios.check_all_or_nothing(create_spring))
}
