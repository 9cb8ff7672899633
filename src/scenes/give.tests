// `give`, which moves files ahead of their days.
import server/scenarios { CommandResult, read_file, run_command, write_file }
import ../main {
  Whereabouts, add_line, expect_output, extend_hw1, files_in, released_lines, set_time,
  with_schedule,
}
import ../schedule

const first_week = """
  release 2099-01-13 week1/2099-01-13-intro.pdf
  release 2099-01-15 week1/2099-01-15-lists.pdf

  """

const closed_homework = """
  solution hw1 2027-03-01 hw1/key.pdf
  sheet hw1 2027-01-04 hw1/sheet.pdf
  deadline hw1 2027-01-07

  """

// What a path names

test "a folder and a held file are given ahead of their days" with scenarios {
  lines = """
    {schedule.heading}
    release 2099-01-13 week1/2099-01-13-intro.pdf
    release 2099-01-20 week2/2099-01-20-trees.pdf
    release 2099-01-20 week2/code/demo.py
    release 2099-01-22 week2/2099-01-22-heaps.pdf
    release 2099-05-26 week20/2099-05-26-revision.pdf
    sheet hw1 2099-01-22 week2/hw1-due-2099-01-29.pdf
    hold week2/draft.pdf
    hold syllabus.pdf
    deadline hw1 2099-01-29

    """
  with_schedule(lines, () => {
    write_file("spring/private/week2/jottings.txt", "")
    expect_output("give spring week2", output: """
      released week2/2099-01-20-trees.pdf
      released week2/code/demo.py
      released week2/2099-01-22-heaps.pdf
      released week2/hw1-due-2099-01-29.pdf
      """)
    expect run_command("give spring week2/") == CommandResult {}
    expect run_command("give spring syllabus.pdf")
      == CommandResult { stdout: "released syllabus.pdf\n" }

    expect_output("status spring", output: """
      waiting   Tue 2099-01-13  week1/2099-01-13-intro.pdf
      released  Tue 2099-01-20  week2/2099-01-20-trees.pdf
      released  Tue 2099-01-20  week2/code/demo.py
      released  Thu 2099-01-22  week2/2099-01-22-heaps.pdf
      released  Thu 2099-01-22  week2/hw1-due-2099-01-29.pdf
      waiting   Tue 2099-05-26  week20/2099-05-26-revision.pdf
      held                      week2/draft.pdf
      released                  syllabus.pdf
      unlisted                  week2/jottings.txt
      """)

    stderr = "rollover: nothing is named week in the schedule, private/ or student/\n"
    expect run_command("give spring week") == CommandResult { exit_code: 2, stderr }
    expect read_file("spring/schedule.txt") == lines
  })
}

test "a file with no line is given by its own path, and not by its folder's" with scenarios {
  with_schedule(first_week, () => {
    write_file("spring/private/notes/old/a.txt", "a")
    expect run_command("give spring {each("notes", "notes/old/")}") == CommandResult {}
    expect run_command("give spring notes/old/a.txt").stdout == "released notes/old/a.txt\n"
    expect run_command("give spring {each("notes", "notes/old/a.txt")}") == CommandResult {}
    expect files_in("spring/student") == ["notes/old/a.txt"]
  })
}

test "a path that isn't written as status shows it names nothing" with scenarios {
  path =
    each(".", "/", "./week1", "../schedule.txt", "private/week1", "week1/2099-01-13-intro.pdf/")
  with_schedule(first_week, () => {
    ran = run_command("give spring {path}")
    expect ran.exit_code == 2 and ran.stderr.contains("nothing is named {path} ")
    expect files_in("spring/student").is_empty()
  })
}

// Solutions

test "a solution isn't given until its last deadline or meeting is over" with scenarios {
  name = each("hw1", "tutorial1")
  (sheet, key) = ("week2/{name}.pdf", "week2/{name}-key.pdf")
  lines = """
    solution {name} 2027-03-01 {key}
    sheet {name} 2027-01-19 {sheet}
    deadline {name} 2027-01-22
    deadline {name} 2027-01-20
    """
  with_schedule(lines, () => {
    stderr = "rollover: not released: \"spring/private/{key}\": "
      + "it's a solution, and {name} runs until 2027-01-22\n"
    expect run_command("give spring week2")
      == CommandResult { exit_code: 1, stdout: released_lines([sheet]), stderr }
    set_time("2027-01-22T23:58")
    expect run_command("give spring {key}") == CommandResult { exit_code: 1, stderr }
    set_time("2027-01-23T00:01")
    expect run_command("give spring week2") == CommandResult { stdout: released_lines([key]) }
  })
}

test "a solution isn't given before its sheets, though it may be given with them" with scenarios {
  with_schedule(closed_homework, () => {
    ran = run_command("give spring hw1/key.pdf")
    expect ran.exit_code == 1 and ran.stderr.ends_with("students don't have hw1/sheet.pdf yet\n")
    expect run_command("give spring hw1")
      == CommandResult { stdout: released_lines(["hw1/key.pdf", "hw1/sheet.pdf"]) }
  })
}

test "a kept-back solution isn't given, and one that's already out is passed over" with scenarios {
  path = each("week1/hw1-key.pdf", "week1/tutorial1-key.pdf")
  with_schedule(each("hold {path}", ""), () => {
    write_file("spring/private/{path}", "")
    expect run_command("give spring week1") == CommandResult {}
    ran = run_command("give spring {path}")
    expect ran.exit_code == 1 and ran.stderr.ends_with("so it needs a solution line\n")
    expect files_in("spring/student").is_empty()

    write_file("spring/student/hw2-key.pdf", "")
    expect run_command("give spring hw2-key.pdf") == CommandResult {}
  })
}

test "status doesn't call a solution exposed if it was safe to give" with scenarios {
  with_schedule(closed_homework, () => {
    expect run_command("give spring hw1").exit_code == 0
    ran = run_command("status spring")
    expect ran.exit_code == 0 and ran.stdout.ends_with("released  Mon 2027-03-01  hw1/key.pdf\n")

    add_line("spring/schedule.txt", "deadline hw1 2027-01-08")
    expect run_command("status spring").stdout.ends_with("exposed   Mon 2027-03-01  hw1/key.pdf\n")
  })
}

// Failures

test "a file that can't be given is reported as release reports it" with scenarios {
  with_schedule(first_week, () => {
    write_file("spring/student/week1/2099-01-13-intro.pdf", "another file")
    add_line("spring/schedule.txt", "release 2099-01-15 week1/gone.pdf")
    ran = run_command("give spring week1/")
    expect ran.exit_code == 1 and ran.stdout == "released week1/2099-01-15-lists.pdf\n"
    expect ran.stderr.count("rollover: not released: ") == 2
    expect read_file("spring/student/week1/2099-01-13-intro.pdf") == "another file"
    expect files_in("spring/private") == ["week1/2099-01-13-intro.pdf"]

    set_time("2099-02-01T12:00")
    expect run_command("release spring").stderr == ran.stderr
  })
}

test "a mistake in the schedule stops give as it stops release" with scenarios {
  with_schedule(first_week, () => {
    write_file(
      "spring/schedule.txt",
      first_week.replace("release 2099-01-15", "relaese 2099-01-15"),
    )
    ran = run_command("give spring week1/2099-01-13-intro.pdf")
    expect ran.exit_code == 2 and ran.stderr.contains("relaese")
    expect ran == run_command("release spring") and files_in("spring/student").is_empty()
  })
}

test "a give that's cut short loses nothing, and the next one finishes it" with scenarios {
  set_time_limit(120s)
  with_schedule("{closed_homework}release 2099-01-01 hw1/taken.pdf\nhold hw1/draft-key.pdf", () => {
    write_file("spring/student/hw1/taken.pdf", "another file")
    simulate(() => { _ = run_command("give spring hw1") })
    if files_in("spring/student").has("hw1/key.pdf") {
      expect files_in("spring/student").has("hw1/sheet.pdf")
    }

    expect run_command("give spring hw1").stderr.lines().size == 1
    expect files_in("spring/private") == ["hw1/draft-key.pdf", "hw1/taken.pdf"]
    expect files_in("spring/student") == ["hw1/key.pdf", "hw1/sheet.pdf", "hw1/taken.pdf"]
    expect read_file("spring/student/hw1/taken.pdf") == "another file"
    for path in ["student/hw1/key.pdf", "student/hw1/sheet.pdf", "private/hw1/taken.pdf"] {
      expect read_file("spring/{path}") == path.cut('/').1
    }
  })
}

test "a file with no line isn't lost if giving it is cut short" with scenarios {
  set_time_limit(120s)
  with_schedule("", () => {
    write_file("spring/private/notes/a.txt", "a")
    simulate(() => { _ = run_command("give spring notes/a.txt") })
    expect run_command("give spring notes/a.txt").exit_code == 0
    expect files_in("spring/private").is_empty() and read_file("spring/student/notes/a.txt") == "a"
  })
}

test "a give and another command at once act as if one ran after the other" with scenarios {
  set_time_limit(120s)
  other = each("give spring hw1/sheet.pdf", "release spring", extend_hw1)
  with_schedule(closed_homework, () => scenarios.check_concurrent("give spring hw1", other))
}

// A model of `give`

// The rows are in the schedule's order, and each lists the paths that cover its file.
table Gift | path: Str       | folders: Str        | line: Str? {
  key      | "w2/hw1-key.md" | "w2 w2/"            | "solution hw1 2099-01-01"
  lecture  | "w2/b.md"       | "w2 w2/"            | "release 2099-01-02"
  deep     | "w2/c/a.md"     | "w2 w2/ w2/c w2/c/" | "release 2099-01-01"
  sheet    | "w2/c/hw1.md"   | "w2 w2/ w2/c w2/c/" | "sheet hw1 2027-01-04"
  longer   | "w20/a.md"      | "w20 w20/"          | "release 2099-01-01"
  held     | "w2/held.md"    | "w2 w2/"            | "hold"
  unlisted | "w3/a.md"       | "w3 w3/"            | none
}

type FolderChoice = Int where 0 <= it <= 20
type GiftRequest = file(Gift) | folder(Gift, FolderChoice)
type GiftRequests = List<GiftRequest> where it.size <= 4

test "give does what the model does, wherever the files are" (
  start: [Whereabouts; 7],
  is_closed: Bool,
  requests: GiftRequests,
) with scenarios {
  set_time_limit(120s)
  lines = Gift.all.filter_map(gift => "{try gift.line} {gift.path}\n").join("")
    + "deadline hw1 2027-01-0{if is_closed { 7 } else { 8 }}\n"
  with_schedule("", () => {
    write_file("spring/schedule.txt", lines)
    var model = start
    for gift in Gift.all {
      (private, student) = contents_of(gift, model[Int(gift)])
      if private is some(text) { write_file("spring/private/{gift.path}", text) }
      if student is some(text) { write_file("spring/student/{gift.path}", text) }
    }

    for request in requests {
      named = match request {
        :file(gift) => gift.path
        :folder(gift, which) => {
          folders = gift.folders.words().list()
          folders[which % folders.size]
        }
      }

      (exit_code, stdout) = give_in_model(edit model, named, is_closed)
      ran = run_command("give spring {named}")
      expect (ran.exit_code, ran.stdout) == (exit_code, stdout)
      expect read_file("spring/schedule.txt") == lines
      for gift in Gift.all {
        expect (read_file("spring/private/{gift.path}"), read_file("spring/student/{gift.path}"))
          == contents_of(gift, model[Int(gift)])
      }
    }
  })
}

// Returns what its names in private/ and student/ hold.
fn contents_of(gift: Gift, place: Whereabouts) -> (Text?, Text?) {
  match place {
    :private => (gift.path, none)
    :student => (none, gift.path)
    :both => (gift.path, "another file")
    :neither => (none, none)
  }
}

fn give_in_model(edit places: [Whereabouts], named: Str, is_closed: Bool) -> (u8, Text) {
  covered = Gift.all
    .filter(gift => gift.path == named or gift.folders.words().has(named))
    .filter(gift => gift.line is not none or places[Int(gift)] is not :neither)
  if covered.is_empty() { return (2, "") }

  sheet = places[Int(Gift.sheet)]
  has_sheet = sheet is :student | :both or (sheet is :private and covered.has(:sheet))
  var exit_code: u8 = 0, stdout = ""
  for gift in covered {
    edit place = places[Int(gift)]
    if place is :student or (gift is :held | :unlisted and gift.path != named) { continue }
    if place is :private and (gift is not :key or (is_closed and has_sheet)) {
      place = :student
      stdout += "released {gift.path}\n"
    } else {
      exit_code = 1
    }
  }

  (exit_code, stdout)
}
