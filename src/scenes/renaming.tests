// How weeks and dates are written in the copies' names.
import server/scenarios { read_file }
import ../main { expect_output, expect_preview, one_week, set_time, with_files }

test "weeks 9 and 10 become one folder, with no leading zero" with scenarios {
  paths: List<Str> = ["Week 9/2026-11-23 sorting.pdf", "Week 10/2026-11-30 graphs.pdf"]
  expect_preview(paths, one_week, output: """
    Lectures
      Mon 2026-11-23 -> Tue 2027-01-12
        Week 9/2026-11-23 sorting.pdf -> Week 1/2027-01-12 sorting.pdf
      Mon 2026-11-30 -> Thu 2027-01-14
        Week 10/2026-11-30 graphs.pdf -> Week 1/2027-01-14 graphs.pdf

    Ready to copy 2 files.
    """)
}

test "each spelling of a week has its own padding" with scenarios {
  paths: List<Str> = [
    "Week 9/week09-2026-11-23-sorting.pdf",
    "Week 10/week10-2026-11-30-graphs.pdf",
  ]
  expect_preview(paths, one_week, output: """
    Lectures
      Mon 2026-11-23 -> Tue 2027-01-12
        Week 9/week09-2026-11-23-sorting.pdf -> Week 1/week01-2027-01-12-sorting.pdf
      Mon 2026-11-30 -> Thu 2027-01-14
        Week 10/week10-2026-11-30-graphs.pdf -> Week 1/week01-2027-01-14-graphs.pdf

    Ready to copy 2 files.
    """)
}

test "a dropped lecture's leading zero counts" with scenarios {
  paths: List<Str> = [
    "wk1-2026-09-28-intro.pdf", "wk02-2026-10-05-history-optional.pdf",
    "wk10-2026-11-30-graphs.pdf",
  ]
  expect_preview(paths, one_week, output: """
    Lectures
      Mon 2026-09-28 -> Tue 2027-01-12
        wk1-2026-09-28-intro.pdf -> wk01-2027-01-12-intro.pdf
      Mon 2026-10-05 -> dropped (optional)
      Mon 2026-11-30 -> Thu 2027-01-14
        wk10-2026-11-30-graphs.pdf -> wk01-2027-01-14-graphs.pdf

    Not copied
      wk02-2026-10-05-history-optional.pdf: its optional lecture no longer fits

    Ready to copy 2 files.
    """)
}

test "week 0, an excluded file and a held one cause no padding" with scenarios {
  paths: List<Str> = [
    "week0-2026-09-21-intro.pdf", "week10-2026-11-30-graphs.pdf", "week03-2026-10-12-draft.pdf",
    "week07-midterm.pdf",
  ]
  calendar = "{one_week}exclude *-draft.pdf\ninclude week07-midterm.pdf\n"
  expect_preview(paths, calendar, output: """
    Lectures
      Mon 2026-09-21 -> Tue 2027-01-12
        week0-2026-09-21-intro.pdf -> week1-2027-01-12-intro.pdf
      Mon 2026-11-30 -> Thu 2027-01-14
        week10-2026-11-30-graphs.pdf -> week1-2027-01-14-graphs.pdf

    Copied, but kept private
      week07-midterm.pdf

    Not copied
      week03-2026-10-12-draft.pdf: excluded

    Ready to copy 3 files.
    """)
}

test "files from weeks 9 and 10 that would share a name stop the copy" with scenarios {
  paths: List<Str> = [
    "Week 9/2026-11-23 sorting.pdf",
    "Week 9/notes.pdf",
    "Week 10/2026-11-30 graphs.pdf",
    "Week 10/notes.pdf",
  ]
  expect_preview(paths, one_week, exit_code: 1, output: """
    Lectures
      Mon 2026-11-23 -> Tue 2027-01-12
        Week 9/2026-11-23 sorting.pdf -> Week 1/2027-01-12 sorting.pdf
        Week 9/notes.pdf -> Week 1/notes.pdf
      Mon 2026-11-30 -> Thu 2027-01-14
        Week 10/2026-11-30 graphs.pdf -> Week 1/2027-01-14 graphs.pdf
        Week 10/notes.pdf -> Week 1/notes.pdf

    To settle before copying
      Week 1/notes.pdf: Week 9/notes.pdf and Week 10/notes.pdf would share this name; rename or exclude one

    Not ready to copy: 1 thing to settle.
    """)
}

test "the preview, the copies and the schedule write weeks alike" with scenarios {
  paths: List<Str> = [
    "Week 9/2019-11-25 sorting.pdf",
    "Week 10/2019-12-02 graphs.pdf",
    "Week 10/hw1 due 2019-12-09.pdf",
    "Week 11/hw1 solution.pdf",
  ]
  calendar = "term 2020-01-13 to 2020-01-17\ndays Tue Thu\nlast-deadline 2020-01-31\n"
  with_files(paths, calendar, () => {
    expect_output("create old new.txt spring", output: """
      Lectures
        Mon 2019-11-25 -> Tue 2020-01-14
          Week 9/2019-11-25 sorting.pdf -> Week 1/2020-01-14 sorting.pdf
        Mon 2019-12-02 -> Thu 2020-01-16
          Week 10/2019-12-02 graphs.pdf -> Week 1/2020-01-16 graphs.pdf

      Assignments
        hw1: out Thu 2020-01-16, due Thu 2020-01-23
          Week 10/hw1 due 2019-12-09.pdf -> Week 1/hw1 due 2020-01-23.pdf
          Week 11/hw1 solution.pdf -> Week 2/hw1 solution.pdf (solution, out Fri 2020-01-24)

      Copied 4 files. They stay private until they're released.
      """)

    set_time("2027-01-08T12:00")
    expect_output("release spring", output: """
      released Week 1/2020-01-14 sorting.pdf
      released Week 1/2020-01-16 graphs.pdf
      released Week 1/hw1 due 2020-01-23.pdf
      released Week 2/hw1 solution.pdf
      """)
    expect read_file("spring/student/Week 2/hw1 solution.pdf") == "Week 11/hw1 solution.pdf"
  })
}

test "a date that stays in a name is pointed out" with scenarios {
  paths: List<Str> = [
    "week1-2026-10-05-intro.pdf", "week2-2026-10-12-trees.pdf",
    "week1-2026-10-05/2026-10-07-hw1-due-2026-10-14.pdf", "week2-2026-10-12/2026-10-13-reading.pdf",
  ]
  expect_preview(paths, "{one_week}last-deadline 2027-01-29\n", output: """
    Lectures
      Mon 2026-10-05 -> Tue 2027-01-12
        week1-2026-10-05-intro.pdf -> week1-2027-01-12-intro.pdf
      Mon 2026-10-12 -> Thu 2027-01-14
        week2-2026-10-12-trees.pdf -> week1-2027-01-14-trees.pdf
        week2-2026-10-12/2026-10-13-reading.pdf -> week1-2027-01-14/2026-10-13-reading.pdf

    Assignments
      hw1: out Thu 2027-01-14, due Thu 2027-01-21
        week1-2026-10-05/2026-10-07-hw1-due-2026-10-14.pdf -> week1-2026-10-05/2027-01-14-hw1-due-2027-01-21.pdf

    To check
      week1-2027-01-14/2026-10-13-reading.pdf: 2026-10-13 wasn't changed; rename it if that's last term's date
      week1-2026-10-05/2027-01-14-hw1-due-2027-01-21.pdf: 2026-10-05 wasn't changed; rename it if that's last term's date

    Ready to copy 4 files.
    """)
}
