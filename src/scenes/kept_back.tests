// A file that was kept back last term stays private at the next rollover.
import server/scenarios { read_file, run_command, write_file }
import ../drawn_course { new_date }
import ../main { add_line, expect_output, files_in, mondays, schedule_of, set_time, with_files }
import ../schedule

test "files that were held or had no line last term aren't released next term" with scenarios {
  paths: List<Str> = [
    "student/week1-2019-10-07-intro.pdf", "private/week1/notes.pdf",
    "private/week2-2019-10-14-trees.pdf", "private/week2/notes.pdf",
    "student/2019-10-07-hw1-due-2019-10-14.pdf", "private/hw1-solution.pdf",
  ]
  with_files(paths, "term 2020-01-13 to 2020-01-31\ndays Tue\nholiday 2020-01-21\n", () => {
    write_file(
      "old/schedule.txt",
      """
        release 2019-10-07 week1-2019-10-07-intro.pdf
        hold week1/notes.pdf
        release 2019-10-14 week2-2019-10-14-trees.pdf
        sheet hw1 2019-10-07 2019-10-07-hw1-due-2019-10-14.pdf
        hold hw1-solution.pdf
        deadline hw1 2019-10-14
        deadline hw1 2019-10-18
        """,
    )
    expect_output("create old new.txt spring", output: """
      Lectures
        Mon 2019-10-07 -> Tue 2020-01-14
          student/week1-2019-10-07-intro.pdf -> week1-2020-01-14-intro.pdf
          private/week1/notes.pdf -> week1/notes.pdf (kept private, as last term)
        Mon 2019-10-14 -> Tue 2020-01-28
          private/week2-2019-10-14-trees.pdf -> week3-2020-01-28-trees.pdf
          private/week2/notes.pdf -> week3/notes.pdf (kept private, as last term)

      Assignments
        hw1: out Tue 2020-01-14, due Tue 2020-01-28
          student/2019-10-07-hw1-due-2019-10-14.pdf -> 2020-01-14-hw1-due-2020-01-28.pdf
          private/hw1-solution.pdf -> hw1-solution.pdf (kept private, as last term)

      Copied 6 files. They stay private until they're released.
      """)

    set_time("2027-01-08T12:00")
    expect_output("release spring", output: """
      released week1-2020-01-14-intro.pdf
      released week3-2020-01-28-trees.pdf
      released 2020-01-14-hw1-due-2020-01-28.pdf
      """)
  })
}

test "a sheet that was held last term keeps its solution private too" with scenarios {
  paths: List<Str> = [
    "student/week1-2019-10-07-intro.pdf", "student/week2-2019-10-14-trees.pdf",
    "private/2019-10-07-hw1-due-2019-10-14.pdf", "private/hw1-solution.pdf",
  ]
  with_files(paths, "term 2020-01-13 to 2020-01-24\ndays Tue\n", () => {
    write_file(
      "old/schedule.txt",
      """
        release 2019-10-07 week1-2019-10-07-intro.pdf
        release 2019-10-14 week2-2019-10-14-trees.pdf
        hold 2019-10-07-hw1-due-2019-10-14.pdf
        solution hw1 2019-10-15 hw1-solution.pdf
        """,
    )
    expect_output("create old new.txt spring", output: """
      Lectures
        Mon 2019-10-07 -> Tue 2020-01-14
          student/week1-2019-10-07-intro.pdf -> week1-2020-01-14-intro.pdf
        Mon 2019-10-14 -> Tue 2020-01-21
          student/week2-2019-10-14-trees.pdf -> week2-2020-01-21-trees.pdf

      Assignments
        hw1: out Tue 2020-01-14, due Tue 2020-01-21
          private/2019-10-07-hw1-due-2019-10-14.pdf -> 2020-01-14-hw1-due-2020-01-21.pdf (kept private, as last term)
          private/hw1-solution.pdf -> hw1-solution.pdf (solution, kept private)

      Copied 4 files. They stay private until they're released.
      """)
    expect schedule_of("spring").deadlines == []

    set_time("2027-01-08T12:00")
    expect_output("release spring", output: """
      released week1-2020-01-14-intro.pdf
      released week2-2020-01-21-trees.pdf
      """)
  })
}

test "a tutorial's sheet that was kept back keeps its solution private" with scenarios {
  paths: List<Str> = [
    "student/2026-10-02-tutorial1.pdf", "student/week1-2026-10-05-intro.pdf",
    "private/week1-2026-10-09-tutorial2.pdf", "private/tutorial2-solutions.pdf",
  ]
  calendar = """
    term 2027-01-11 to 2027-01-22
    days Tue
    tutorials Fri
    """
  with_files(paths, calendar, () => {
    old_schedule = """
      release 2026-10-05 week1-2026-10-05-intro.pdf
      sheet tutorial1 2026-10-01 2026-10-02-tutorial1.pdf
      hold week1-2026-10-09-tutorial2.pdf
      solution tutorial2 2026-10-10 tutorial2-solutions.pdf
      deadline tutorial1 2026-10-02
      """
    write_file("old/schedule.txt", old_schedule)
    expect_output("preview old new.txt", output: """
      Lectures
        Mon 2026-10-05 -> Tue 2027-01-12
          student/week1-2026-10-05-intro.pdf -> week1-2027-01-12-intro.pdf

      Tutorials
        tutorial1: out Mon 2027-01-11, meets Fri 2027-01-15
          student/2026-10-02-tutorial1.pdf -> 2027-01-15-tutorial1.pdf
        tutorial2: out Tue 2027-01-12, meets Fri 2027-01-22
          private/week1-2026-10-09-tutorial2.pdf -> week2-2027-01-22-tutorial2.pdf (kept private, as last term)
          private/tutorial2-solutions.pdf -> tutorial2-solutions.pdf (solution, kept private)

      Spare teaching days
        Tue 2027-01-19

      Ready to copy 4 files.
      """)
    expect run_command("create old new.txt spring").exit_code == 0
    expect schedule_of("spring").deadlines.map(line => line.assignment) == ["tutorial1"]
  })
}

test "a private file stays back if every line was removed from our schedule" with scenarios {
  with_files(["student/week1-2026-10-05.pdf", "private/week2-2026-10-12.pdf"], mondays, () => {
    write_file("old/schedule.txt", schedule.Schedule {}.text())
    expect run_command("create old new.txt spring").exit_code == 0
    expect schedule_of("spring").items.map(item => item.timing) == [:release(new_date(0)), :hold]
  })
}

test "a file outside private/ wasn't kept back, whatever its line" with scenarios {
  path = each("student/", "public/", "") + "week1-2026-10-05.pdf"
  line = each("hold week1-2026-10-05.pdf", "hold gone.pdf")
  with_files([path], mondays, () => {
    write_file("old/schedule.txt", line)
    expect run_command("create old new.txt spring").exit_code == 0
    expect schedule_of("spring").items.map(item => item.timing) == [:release(new_date(0))]
  })
}

table Piece | path: Str                           | assignment: Str? | is_solution: Bool {
  intro     | "week1-2026-10-05-intro.pdf"        | none             | false
  trees     | "week2-2026-10-12-trees.pdf"        | none             | false
  notes     | "week2/notes.pdf"                   | none             | false
  hw1       | "2026-10-05-hw1-due-2026-10-13.pdf" | "hw1"            | false
  hints     | "2026-10-12-hw1-hints.pdf"          | "hw1"            | false
  hw1_key   | "hw1-key.pdf"                       | "hw1"            | true
  hw1_code  | "solutions/hw1.py"                  | "hw1"            | true
  hw2       | "week2/hw2-due-2026-10-20.pdf"      | "hw2"            | false
  hw2_key   | "week3/2026-10-21-hw2-key.pdf"      | "hw2"            | true
}

type LineEdit = hold | remove | give_day
data TermDraw { edits: List<(Piece, LineEdit)>, is_released: Bool }

test "just what's kept back stays private, through any edits and three rollovers" (
  terms: [TermDraw; 3],
) with scenarios {
  set_time_limit(120s)
  with_files(Piece.all.map(piece => piece.path), "", () => {
    var folder = roll_over("old", 2027), kept = Set<Piece>()
    for at, term in terms {
      edits = Map.of_pairs(term.edits)
      edit_schedule(folder, edits)
      kept = Set.of(Piece.all.filter(piece => {
        edits.get(piece).map(change => change is not :give_day) else kept.has(piece)
      }))

      if term.is_released {
        set_time("{2027 + at}-12-01T12:00")
        expect run_command("release {folder}").exit_code == 0
        for path in files_in("{folder}/student") {
          expect not kept.has(piece_at("{folder}/student/{path}"))
        }
      }

      folder = roll_over(folder, 2028 + at)
      for sheet in kept.keys().filter(piece => not piece.is_solution) {
        kept.extend(
          Piece.all.filter(piece => piece.is_solution and piece.assignment == sheet.assignment)
        )
      }

      saved = schedule_of(folder)
      expect saved.items.size == Piece.all.size
      for item in saved.items {
        if kept.has(piece_at("{folder}/private/{item.path}")) {
          expect item.timing is :hold
        } else {
          expect saved.release_date(item) is not none
        }
      }
    }
  })
}

// Returns the new folder. A holiday in every other year changes the weeks in its names.
fn roll_over(from: Str, year: Int) -> Text {
  write_file("new.txt", "term {year}-02-01 to {year}-10-31\ndays Mon\n")
  if year % 2 == 0 { add_line("new.txt", "holiday {year}-02-08 to {year}-02-14") }
  expect run_command("create {from} new.txt {year}").exit_code == 0
  "{year}"
}

fn piece_at(path: Str) -> Piece {
  contents = read_file(path) else panic("there's no {path}")
  Piece.all.first_where(piece => piece.path == contents) else panic("{path} isn't a copy")
}

fn edit_schedule(folder: Str, edits: Map<Piece, LineEdit>) {
  saved = schedule_of(folder)
  var edited = schedule.Schedule {}
  for item in saved.items {
    piece = piece_at("{folder}/private/{item.path}")
    timing: schedule.Timing = match (edits.get(piece), piece.assignment) {
      (none, _) => item.timing
      (some(:remove), _) => continue
      (some(:hold), _) => :hold
      (some(:give_day), some(name)) if piece.is_solution => :solution(name, new_date(0))
      (some(:give_day), some(name)) => :sheet(name, new_date(0))
      (some(:give_day), none) => :release(new_date(0))
    }

    edited.items.push(schedule.Item { path: item.path, timing })
  }

  edited.deadlines = saved.deadlines.filter(line => edited.scheduled_work().has(line.assignment))
  write_file("{folder}/schedule.txt", edited.text())
}
