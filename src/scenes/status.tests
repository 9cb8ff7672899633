// `status`, which compares the schedule with where the files are.
import server/scenarios { run_command, write_file }
import ../main { expect_output, files_in, set_time, with_schedule, with_spring }

test "status shows what a release would do, without doing it" with scenarios {
  with_spring("2027-01-12T12:00", () => {
    expect run_command("release spring").exit_code == 0
    set_time("2027-01-14T12:00")
    expect_output("status spring", output: """
      released  Tue 2027-01-12  week1-2027-01-12-intro.md
      due       Thu 2027-01-14  week1-2027-01-14-lists.md
      due       Thu 2027-01-14  week1-2027-01-14-hw1-due-2027-01-27-late-2027-01-29.md
      waiting   Tue 2027-01-26  week3-2027-01-26-trees.md
      waiting   Thu 2027-01-28  week3-2027-01-28-graphs.md
      waiting   Sat 2027-01-30  hw1-solution.md
      held                      syllabus.md
      """)
    expect files_in("spring/student").size == 1
  })
}

test "status asks for attention if someone has put a solution out early" with scenarios {
  with_spring("2027-01-29T12:00", () => {
    write_file("spring/student/hw1-solution.md", "")
    ran = run_command("status spring")
    expect ran.exit_code == 1 and ran.stdout.contains("exposed  Sat 2027-01-30  hw1-solution.md")
  })
}

test "a clash, a missing file and an exposed solution show in status, give and extend"
    with scenarios {
  with_schedule("", () => {
    write_file(
      "spring/schedule.txt",
      """
        release 2099-01-13 intro.pdf
        release 2099-01-15 lists.pdf
        sheet hw1 2099-01-16 hw1/sheet.pdf
        solution hw1 2099-01-23 hw1/key.pdf
        solution hw1 2099-01-23 hw1/solution.py
        deadline hw1 2099-01-22
        """,
    )
    write_file("spring/private/intro.pdf", "a")
    write_file("spring/student/intro.pdf", "b")
    for path in ["private/hw1/sheet.pdf", "private/hw1/key.pdf", "student/hw1/solution.py"] {
      write_file("spring/{path}", "x")
    }

    expect_output("status spring", exit_code: 1, output: """
      clash    Tue 2099-01-13  intro.pdf
      missing  Thu 2099-01-15  lists.pdf
      waiting  Fri 2099-01-16  hw1/sheet.pdf
      waiting  Fri 2099-01-23  hw1/key.pdf
      exposed  Fri 2099-01-23  hw1/solution.py
      """)

    given = run_command("give spring hw1")
    expect given.exit_code == 1 and given.stdout == "released hw1/sheet.pdf\n"
    expect given.stderr.contains("runs until 2099-01-22")

    extended = run_command("extend spring hw1 2099-01-29")
    expect extended.exit_code == 2 and extended.stdout == ""
    expect extended.stderr.contains("students already have hw1/solution.py")
  })
}
