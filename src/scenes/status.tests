// `status`, which compares the schedule with where the files are.
import server/scenarios { run_command, write_file }
import ../main { expect_output, files_in, set_time, with_spring }

test "status shows what a release would do, without doing it" with scenarios {
  with_spring("2027-01-12T12:00", () => {
    expect run_command("release spring").exit_code == 0
    set_time("2027-01-14T12:00")
    expect_output("status spring", output: """
      released  Tue 2027-01-12  week1-2027-01-12-intro.md
      due       Thu 2027-01-14  week1-2027-01-14-lists.md
      due       Thu 2027-01-14  week1-2027-01-14-hw1-due-2027-01-27-late-2027-01-29.md
      waiting   Tue 2027-01-26  week3-2027-01-26-trees.md
      waiting   Thu 2027-01-28  week3-2027-01-28-graphs.md
      waiting   Sat 2027-01-30  hw1-solution.md
      held                      syllabus.md
      """)
    expect files_in("spring/student").size == 1
  })
}

test "status asks for attention if someone has put a solution out early" with scenarios {
  with_spring("2027-01-29T12:00", () => {
    write_file("spring/student/hw1-solution.md", "")
    ran = run_command("status spring")
    expect ran.exit_code == 1 and ran.stdout.contains("exposed  Sat 2027-01-30  hw1-solution.md")
  })
}
