// Rolling over a folder that has a schedule.txt, which may be ours, damaged or the lecturer's own.
import server/scenarios { CommandResult, run_command, write_file }
import ../main { create_spring, files_in, mondays, one_week, with_course, with_files, with_spring }
import ../schedule

const half_released: List<Str> = [
  "student/week1-2026-10-05-intro.pdf", "private/week2-2026-10-12-trees.pdf",
]

const schedule_advice = "; mend the file, or rename it if this program didn't write it\n"

const sound_schedule = """
  release 2026-10-05 week1-2026-10-05-intro.pdf
  hold week2-2026-10-12-trees.pdf
  sheet hw1 2026-10-05 hw1.pdf
  deadline hw1 2026-10-12

  """

// Either the schedule is refused in the words of `release`, or both lectures are copied.
fn expect_read_as_by_release() {
  previewed = run_command("preview old new.txt")
  created = run_command("create old new.txt spring")
  released = run_command("release old")
  if released.exit_code == 2 {
    refusal = CommandResult { exit_code: 2, stderr: released.stderr.trim_end() + schedule_advice }
    expect previewed == refusal and created == refusal and files_in("spring").is_empty()
  } else {
    expect created.exit_code == 0 and files_in("spring/private").size == 2
  }
}

test "a folder that was rolled over can be rolled over again" with scenarios {
  with_spring("2027-01-26T12:00", () => {
    expect run_command("release spring").exit_code == 0
    write_file("spring/student/submissions/hw1.md", "")
    write_file("next.txt", "term 2027-10-04 to 2027-10-29\ndays Mon\ninclude syllabus.md")
    expect run_command("create spring next.txt next").exit_code == 0
    expect files_in("next/private") == [
      "hw1-solution.md",
      "syllabus.md",
      "week1-2027-10-04-intro.md",
      "week2-2027-10-11-hw1-due-2027-10-25-late-2027-10-27.md",
      "week2-2027-10-11-lists.md",
      "week3-2027-10-18-trees.md",
      "week4-2027-10-25-graphs.md",
    ]
  })
}

test "a schedule.txt of the lecturer's own doesn't make student/ theirs" with scenarios {
  own_schedule = each("Week 1: introduction\n", "# To do\n", "")
  with_course(() => {
    write_file("autumn/schedule.txt", own_schedule)
    write_file("autumn/student/hw1.md", "a student's words")
    ran = run_command(create_spring)
    expect ran.exit_code == 0 and ran.stdout.contains("student/: students' work")
    expect files_in("spring/private").size == 7
  })
}

test "a mistyped line in the old schedule doesn't lose the released lectures" with scenarios {
  with_files(half_released, one_week, () => {
    write_file(
      "old/schedule.txt",
      """
        release 2026-10-05 week1-2026-10-05-intro.pdf
        relaese 2026-10-12 week2-2026-10-12-trees.pdf
        """,
    )
    stderr = "rollover: old/schedule.txt: line 2: "
      + "expected release, sheet, solution, deadline or hold, not \"relaese\"{schedule_advice}"
    expect run_command("create old new.txt spring") == CommandResult { exit_code: 2, stderr }
    expect files_in("spring").is_empty()
  })
}

test "each kind of mistake stops the rollover of a folder that looks like ours" with scenarios {
  line = each(
    "hld notes.pdf",
    "release 2026-02-30 notes.pdf",
    "hold ../notes.pdf",
    "hold hw1.pdf",
    "release 2026-10-12 MarkScheme.pdf",
    "deadline hw2 2026-10-19",
  )

  // A student/ that's still empty is easily lost, as it is in git.
  (shelf, heading) = each(("student", ""), ("private", schedule.Schedule {}.text()))
  with_files(half_released[1..], mondays, () => {
    write_file("old/{shelf}/week1-2026-10-05-intro.pdf", "")
    write_file("old/schedule.txt", "{heading}{sound_schedule}{line}")
    expect run_command("status old").exit_code == 2
    expect_read_as_by_release()
  })
}

test "whichever byte of the old schedule slips, it's read as release reads it" (at: u8, byte: u8)
    with scenarios {
  var slipped = copy sound_schedule.bytes
  slipped[Int(at) % slipped.size] = byte
  with_files(half_released, mondays, () => {
    write_file("old/schedule.txt", slipped)
    expect_read_as_by_release()
  })
}
