// These tests run the real main on a simulated machine, with the course in example/.
import sim
import server/scenarios { CommandResult, read_file, run_command, write_file }
import ./drawn_course { Draw, DrawnCourse, new_date, tag_of }
import ./expectations

const example = embed "../example/"

pub const create_spring = "create autumn spring.txt spring"

pub const extend_hw1 = "extend spring hw1 2027-02-03"

fn with_machine(scene: fn()) { scenarios.run(main, autostart: false, scene: () => scene()) }

// Each file of the old course holds its own path, so that a test can tell where a copy came from.
pub fn with_course(scene: fn()) {
  with_machine(() => {
    for (path, contents) in example {
      write_file(path, if path.starts_with("autumn/") { path.bytes } else { contents })
    }

    scene()
  })
}

// The example has been rolled over to spring/.
pub fn with_spring(at: Str, scene: fn()) {
  with_course(() => {
    expect run_command(create_spring).exit_code == 0
    set_time(at)
    scene()
  })
}

// The course is in old/, and the calendar in new.txt. Each old file holds its own path.
pub fn with_files(paths: [Str], calendar: Str, scene: fn()) {
  with_machine(() => {
    for path in paths { write_file("old/{path}", path) }
    write_file("new.txt", calendar)
    scene()
  })
}

// Each file that the lines list is in spring/private, and holds its own path. It's 8 January 2027.
pub fn with_schedule(lines: Str, scene: fn()) {
  with_machine(() => {
    write_file("spring/schedule.txt", lines)
    for item in schedule.parse(lines).items { write_file("spring/private/{item.path}", item.path) }
    set_time("2027-01-08T12:00")
    scene()
  })
}

// Sets the machine's clock, in UTC.
pub fn set_time(text: Str) {
  wanted = time.parse("{text}:00Z") else panic("a test has a bad time")
  scenarios.move_clock(wanted - scenarios.main_host().run_function(() => Clock.now()))
}

pub fn add_line(path: Str, line: Str) {
  write_file(path, "{read_file(path) else panic("no such file")}{line}\n")
}

pub fn files_in(folder: Str) -> List<Text> {
  paths = scenarios.main_host().edit_disk(disk => disk.files.keys())
  paths.filter_map(path => "{try path.strip_prefix("{folder}/")}").sorted()
}

pub fn schedule_of(folder: Str) -> schedule.Schedule {
  schedule.parse(read_file("{folder}/schedule.txt") else panic("there's no schedule"))
}

pub fn released_lines(paths: [Str]) -> Text { paths.map(path => "released {path}\n").join("") }

// `output` is all that the command prints, except for the last line break.
pub fn expect_output(command: Str, exit_code: u8 = 0, output: Str) {
  expect run_command(command) == CommandResult { exit_code, stdout: "{output}\n" }
}

pub fn expect_preview(paths: [Str], calendar: Str, exit_code: u8 = 0, output: Str) {
  with_files(paths, calendar, () => expect_output("preview old new.txt", exit_code, output))
}

pub const one_week = "term 2027-01-11 to 2027-01-15\ndays Tue Thu\n"

pub const mondays = "term 2027-01-11 to 2027-03-19\ndays Mon\n"

// These lectures just fill `three_mondays`, so a preview begins with `three_lectures_moved`.
pub const three_lectures: List<Str> = [
  "week1-2026-10-05-intro.pdf", "week2-2026-10-12-lists.pdf", "week3-2026-10-19-trees.pdf",
]

pub const three_mondays = "term 2027-01-11 to 2027-01-29\ndays Mon\n"

pub const three_lectures_moved = """
  Lectures
    Mon 2026-10-05 -> Mon 2027-01-11
      week1-2026-10-05-intro.pdf -> week1-2027-01-11-intro.pdf
    Mon 2026-10-12 -> Mon 2027-01-18
      week2-2026-10-12-lists.pdf -> week2-2027-01-18-lists.pdf
    Mon 2026-10-19 -> Mon 2027-01-25
      week3-2026-10-19-trees.pdf -> week3-2027-01-25-trees.pdf
  """

const solution_released = "released hw1-solution.md\n"

test "files move as they fall due, and only once" with scenarios {
  with_spring("2027-01-11T23:58", () => {
    expect run_command("release spring") == CommandResult {}
    set_time("2027-01-12T00:01")
    expect run_command("release spring")
      == CommandResult { stdout: "released week1-2027-01-12-intro.md\n" }
    expect run_command("release spring") == CommandResult {}

    set_time("2027-01-29T23:58")
    expect run_command("release spring").exit_code == 0
    expect files_in("spring/private") == ["hw1-solution.md", "syllabus.md"]
    set_time("2027-01-30T00:01")
    expect run_command("release spring") == CommandResult { stdout: solution_released }
    expect read_file("spring/student/hw1-solution.md") == "autumn/hw1-solution.md"
  })
}

test "a deadline lasts until local midnight" with scenarios {
  with_spring("2027-01-30T07:58", () => {
    expect run_command("TZ=PST8 release spring").exit_code == 0
    expect run_command("TZ=Nowhere/Land release spring").exit_code == 2
    set_time("2027-01-30T08:01")
    expect run_command("TZ=PST8 release spring").stdout == solution_released
  })
}

test "a mistake in the schedule stops every release" with scenarios {
  with_spring("2027-02-01T09:00", () => {
    add_line("spring/schedule.txt", "deadline hw01 2027-02-03")
    expect run_command("release spring").exit_code == 2
    expect files_in("spring/student").is_empty()
  })
}

test "holding a sheet and its solution leaves their deadlines in force" with scenarios {
  with_spring("2027-02-01T09:00", () => {
    var edited = schedule_of("spring")
    for edit item in edited.items {
      if item.path.contains("hw1") { item.timing = :hold }
    }

    write_file("spring/schedule.txt", edited.text())
    expect run_command("release spring").exit_code == 0 and files_in("spring/student").size == 4
    expect run_command("extend spring hw1 2027-01-28").stderr.ends_with("until 2027-01-29\n")
    expect run_command("extend spring hw1 2027-02-03").exit_code == 0
  })
}

test "a file that can't be moved is reported, and the rest go ahead" with scenarios {
  with_spring("2027-02-01T09:00", () => {
    write_file("spring/student/week1-2027-01-12-intro.md", "corrected")
    write_file("spring/private/extras/hw2-solution.md", "")
    add_line("spring/schedule.txt", "release 2027-01-01 extras\nrelease 2027-01-01 gone.md")
    ran = run_command("release spring")
    expect ran.exit_code == 1 and ran.stderr.lines().size == 3 and ran.stdout.lines().size == 5
    expect read_file("spring/student/week1-2027-01-12-intro.md") == "corrected"
    expect files_in("spring/private")
      == ["extras/hw2-solution.md", "syllabus.md", "week1-2027-01-12-intro.md"]
  })
}

test "a release that's cut short loses nothing, and the next one finishes it" with scenarios {
  set_time_limit(120s)
  with_spring("2027-01-29T09:00", () => {
    contents =
      Map.of(files_in("spring/private"), path => (path, read_file("spring/private/{path}")))
    simulate(() => { _ = run_command("release spring") })
    expect run_command("release spring").exit_code == 0
    expect files_in("spring/private") == ["hw1-solution.md", "syllabus.md"]
    expect files_in("spring/student").size == 5
    for path in files_in("spring/student") {
      expect read_file("spring/student/{path}") == try contents.get(path)
    }
  })
}

test "an extension holds the solution back" with scenarios {
  with_spring("2027-02-03T12:00", () => {
    expect run_command(extend_hw1).exit_code == 0
    expect not run_command("release spring").stdout.contains(solution_released)
    set_time("2027-02-04T00:01")
    expect run_command("release spring").stdout == solution_released
  })
}

test "an extension isn't lost in a last line that has no line break" with scenarios {
  last_line = each("# Ask about hw1", "hold notes.md")
  with_spring("2027-02-03T12:00", () => {
    text = read_file("spring/schedule.txt") else panic("there's no schedule")
    write_file("spring/schedule.txt", text + last_line)
    expect run_command(extend_hw1).exit_code == 0
    expect run_command("release spring").exit_code == 0
    expect files_in("spring/private") == ["hw1-solution.md", "syllabus.md"]
  })
}

test "an extension that would do no good is refused" with scenarios {
  with_spring("2027-02-01T12:00", () => {
    before = read_file("spring/schedule.txt")
    expect run_command("extend spring hw2 2027-02-03").stderr.ends_with("the schedule has: hw1\n")
    expect run_command("extend spring hw1 2026-02-03").stderr.ends_with("until 2027-01-29\n")
    expect run_command("release spring").exit_code == 0
    expect run_command(extend_hw1).stderr.contains("students already have hw1-solution.md")
    expect read_file("spring/schedule.txt") == before
  })
}

test "whatever fails, an extension is saved whole or not at all" with scenarios {
  set_time_limit(120s)
  with_spring("2027-01-29T12:00", () => scenarios.check_all_or_nothing(extend_hw1))
}

test "two commands at once act as if one ran after the other" with scenarios {
  set_time_limit(120s)
  first = each("release spring", extend_hw1)
  second = each("release spring", "extend spring hw1 2027-02-04")
  with_spring("2027-02-01T12:00", () => scenarios.check_concurrent(first, second))
}

test "status shows what a release would do, without doing it" with scenarios {
  with_spring("2027-01-12T12:00", () => {
    expect run_command("release spring").exit_code == 0
    set_time("2027-01-14T12:00")
    expect_output("status spring", output: """
      released  Tue 2027-01-12  week1-2027-01-12-intro.md
      due       Thu 2027-01-14  week1-2027-01-14-lists.md
      due       Thu 2027-01-14  week1-2027-01-14-hw1-due-2027-01-27-late-2027-01-29.md
      waiting   Tue 2027-01-26  week3-2027-01-26-trees.md
      waiting   Thu 2027-01-28  week3-2027-01-28-graphs.md
      waiting   Sat 2027-01-30  hw1-solution.md
      held                      syllabus.md
      """)
    expect files_in("spring/student").size == 1
  })
}

test "status asks for attention if someone has put a solution out early" with scenarios {
  with_spring("2027-01-29T12:00", () => {
    write_file("spring/student/hw1-solution.md", "")
    ran = run_command("status spring")
    expect ran.exit_code == 1 and ran.stdout.contains("exposed  Sat 2027-01-30  hw1-solution.md")
  })
}

type Days = Int where 0 <= it <= 20
type Action = release_after(Days) | extend(which: Days, until_days_ahead: Days)
type Actions = List<Action> where it.size <= 6

test "in any course, students have just what's due, whatever is extended" (
  draw: Draw,
  actions: Actions,
) with scenarios {
  set_time_limit(120s)
  drawn = DrawnCourse(draw)
  exclusions = drawn.lookalikes().map(path => "exclude {path}\n").join("")
  with_files(drawn.paths.map(path => path[..]), drawn.calendar_text() + exclusions, () => {
    exit_code = run_command("create old new.txt spring").exit_code
    if expectations.spare_days(drawn) < 0 {
      expect exit_code == 1 and files_in("spring").is_empty()
    } else {
      expect exit_code == 0
      saved = schedule_of("spring")
      expectations.expect_rules(drawn, saved)
      live_through_term(drawn, saved, actions)
    }

    expect files_in("old") == drawn.paths.sorted()
  })
}

// The model starts as the schedule that `create` wrote, and keeps its own list of extensions.
fn live_through_term(drawn: DrawnCourse, take model: schedule.Schedule, actions: [Action]) {
  var day = 0, released = List<Text>()
  for action in actions {
    match action {
      :release_after(days) => {
        day += days
        set_time("{new_date(day)}T12:00")
        expect run_command("release spring").exit_code == 0
        released = model.items
          .filter(item => may_be_seen(item, model.deadlines, new_date(day)))
          .map(item => item.path)
      }
      :extend(which, days) => try_extension(edit model, which, new_date(day + days), released)
    }

    expect files_in("spring/student") == released.sorted()
    expect files_in("spring/private").size == model.items.size - released.size
    for item in model.items {
      shelf = if released.has(item.path) { "student" } else { "private" }
      expect read_file("spring/{shelf}/{item.path}") == drawn.paths[tag_of(item.path)]
    }
  }
}

fn may_be_seen(item: schedule.Item, deadlines: [Deadline], date: Date) -> Bool {
  match item.timing {
    :release(day) | :sheet(_, day) => day <= date
    :solution(name, day) => {
      own = deadlines.filter(deadline => deadline.assignment == name)
      day <= date and not own.is_empty() and own.all(deadline => deadline.date < date)
    }
    :hold => false
  }
}

fn try_extension(edit model: schedule.Schedule, which: Int, date: Date, released: [Text]) {
  solutions = model.items.filter(item => item.timing is :solution(_, _))
  if solutions.is_empty() { return }
  solution = solutions[which % solutions.size]
  :solution(assignment, _) = solution.timing else panic("it's a solution")

  is_refused = released.has(solution.path)
    or model.deadlines.any(deadline => deadline.assignment == assignment and deadline.date > date)
    or model.items.any(
      item => item.timing is :sheet(name, day) and name == assignment and day > date
    )
  expect run_command("extend spring {assignment} {date}").exit_code
    == if is_refused { 2 } else { 0 }
  if not is_refused { model.deadlines.push(Deadline { assignment, date }) }
}

test "a first deadline with last year's date is refused" with scenarios {
  with_files(["week1-2026-10-05.pdf", "week1-hw1.pdf", "hw1-solution.pdf"], mondays, () => {
    expect run_command("create old new.txt spring").exit_code == 0
    expect run_command("extend spring hw1 2026-01-20").stderr
      == "rollover: hw1 isn't all handed out until 2027-01-11\n"
  })
}

test "a folder and a held file are given ahead of their days" with scenarios {
  lines = """
    {schedule.heading}
    release 2099-01-13 week1/2099-01-13-intro.pdf
    release 2099-01-20 week2/2099-01-20-trees.pdf
    release 2099-01-20 week2/code/demo.py
    release 2099-01-22 week2/2099-01-22-heaps.pdf
    release 2099-05-26 week20/2099-05-26-revision.pdf
    sheet hw1 2099-01-22 week2/hw1-due-2099-01-29.pdf
    hold week2/draft.pdf
    hold syllabus.pdf
    deadline hw1 2099-01-29

    """
  with_schedule(lines, () => {
    write_file("spring/private/week2/jottings.txt", "")
    expect_output("give spring week2", output: """
      released week2/2099-01-20-trees.pdf
      released week2/code/demo.py
      released week2/2099-01-22-heaps.pdf
      released week2/hw1-due-2099-01-29.pdf
      """)
    expect run_command("give spring week2/") == CommandResult {}
    expect run_command("give spring syllabus.pdf")
      == CommandResult { stdout: "released syllabus.pdf\n" }

    expect_output("status spring", output: """
      waiting   Tue 2099-01-13  week1/2099-01-13-intro.pdf
      released  Tue 2099-01-20  week2/2099-01-20-trees.pdf
      released  Tue 2099-01-20  week2/code/demo.py
      released  Thu 2099-01-22  week2/2099-01-22-heaps.pdf
      released  Thu 2099-01-22  week2/hw1-due-2099-01-29.pdf
      waiting   Tue 2099-05-26  week20/2099-05-26-revision.pdf
      held                      week2/draft.pdf
      released                  syllabus.pdf
      unlisted                  week2/jottings.txt
      """)

    stderr = "rollover: nothing is named week in the schedule, private/ or student/\n"
    expect run_command("give spring week") == CommandResult { exit_code: 2, stderr }
    expect read_file("spring/schedule.txt") == lines
  })
}

const first_week = """
  release 2099-01-13 week1/2099-01-13-intro.pdf
  release 2099-01-15 week1/2099-01-15-lists.pdf

  """

test "a file that can't be given is reported as release reports it" with scenarios {
  with_schedule(first_week, () => {
    write_file("spring/student/week1/2099-01-13-intro.pdf", "another file")
    add_line("spring/schedule.txt", "release 2099-01-15 week1/gone.pdf")
    ran = run_command("give spring week1/")
    expect ran.exit_code == 1 and ran.stdout == "released week1/2099-01-15-lists.pdf\n"
    expect ran.stderr.count("rollover: not released: ") == 2
    expect read_file("spring/student/week1/2099-01-13-intro.pdf") == "another file"
    expect files_in("spring/private") == ["week1/2099-01-13-intro.pdf"]

    set_time("2099-02-01T12:00")
    expect run_command("release spring").stderr == ran.stderr
  })
}

test "a mistake in the schedule stops give as it stops release" with scenarios {
  with_schedule(first_week, () => {
    write_file(
      "spring/schedule.txt",
      first_week.replace("release 2099-01-15", "relaese 2099-01-15"),
    )
    ran = run_command("give spring week1/2099-01-13-intro.pdf")
    expect ran.exit_code == 2 and ran.stderr.contains("relaese")
    expect ran == run_command("release spring") and files_in("spring/student").is_empty()
  })
}

test "a file with no line is given by its own path, and not by its folder's" with scenarios {
  with_schedule(first_week, () => {
    write_file("spring/private/notes/old/a.txt", "a")
    expect run_command("give spring {each("notes", "notes/old/")}") == CommandResult {}
    expect run_command("give spring notes/old/a.txt").stdout == "released notes/old/a.txt\n"
    expect run_command("give spring {each("notes", "notes/old/a.txt")}") == CommandResult {}
    expect files_in("spring/student") == ["notes/old/a.txt"]
  })
}

test "a path that isn't written as status shows it names nothing" with scenarios {
  path =
    each(".", "/", "./week1", "../schedule.txt", "private/week1", "week1/2099-01-13-intro.pdf/")
  with_schedule(first_week, () => {
    ran = run_command("give spring {path}")
    expect ran.exit_code == 2 and ran.stderr.contains("nothing is named {path} ")
    expect files_in("spring/student").is_empty()
  })
}

test "a solution isn't given until its last deadline or meeting is over" with scenarios {
  name = each("hw1", "tutorial1")
  (sheet, key) = ("week2/{name}.pdf", "week2/{name}-key.pdf")
  lines = """
    solution {name} 2027-03-01 {key}
    sheet {name} 2027-01-19 {sheet}
    deadline {name} 2027-01-22
    deadline {name} 2027-01-20
    """
  with_schedule(lines, () => {
    stderr = "rollover: not released: \"spring/private/{key}\": "
      + "it's a solution, and {name} runs until 2027-01-22\n"
    expect run_command("give spring week2")
      == CommandResult { exit_code: 1, stdout: released_lines([sheet]), stderr }
    set_time("2027-01-22T23:58")
    expect run_command("give spring {key}") == CommandResult { exit_code: 1, stderr }
    set_time("2027-01-23T00:01")
    expect run_command("give spring week2") == CommandResult { stdout: released_lines([key]) }
  })
}

const closed_homework = """
  solution hw1 2027-03-01 hw1/key.pdf
  sheet hw1 2027-01-04 hw1/sheet.pdf
  deadline hw1 2027-01-07

  """

test "a solution isn't given before its sheets, though it may be given with them" with scenarios {
  with_schedule(closed_homework, () => {
    ran = run_command("give spring hw1/key.pdf")
    expect ran.exit_code == 1 and ran.stderr.ends_with("students don't have hw1/sheet.pdf yet\n")
    expect run_command("give spring hw1")
      == CommandResult { stdout: released_lines(["hw1/key.pdf", "hw1/sheet.pdf"]) }
  })
}

test "a kept-back solution isn't given, and one that's already out is passed over" with scenarios {
  path = each("week1/hw1-key.pdf", "week1/tutorial1-key.pdf")
  with_schedule(each("hold {path}", ""), () => {
    write_file("spring/private/{path}", "")
    expect run_command("give spring week1") == CommandResult {}
    ran = run_command("give spring {path}")
    expect ran.exit_code == 1 and ran.stderr.ends_with("so it needs a solution line\n")
    expect files_in("spring/student").is_empty()

    write_file("spring/student/hw2-key.pdf", "")
    expect run_command("give spring hw2-key.pdf") == CommandResult {}
  })
}

test "status doesn't call a solution exposed if it was safe to give" with scenarios {
  with_schedule(closed_homework, () => {
    expect run_command("give spring hw1").exit_code == 0
    ran = run_command("status spring")
    expect ran.exit_code == 0 and ran.stdout.ends_with("released  Mon 2027-03-01  hw1/key.pdf\n")

    add_line("spring/schedule.txt", "deadline hw1 2027-01-08")
    expect run_command("status spring").stdout.ends_with("exposed   Mon 2027-03-01  hw1/key.pdf\n")
  })
}

test "a give that's cut short loses nothing, and the next one finishes it" with scenarios {
  set_time_limit(120s)
  with_schedule("{closed_homework}release 2099-01-01 hw1/taken.pdf\nhold hw1/draft-key.pdf", () => {
    write_file("spring/student/hw1/taken.pdf", "another file")
    simulate(() => { _ = run_command("give spring hw1") })
    if files_in("spring/student").has("hw1/key.pdf") {
      expect files_in("spring/student").has("hw1/sheet.pdf")
    }

    expect run_command("give spring hw1").stderr.lines().size == 1
    expect files_in("spring/private") == ["hw1/draft-key.pdf", "hw1/taken.pdf"]
    expect files_in("spring/student") == ["hw1/key.pdf", "hw1/sheet.pdf", "hw1/taken.pdf"]
    expect read_file("spring/student/hw1/taken.pdf") == "another file"
    for path in ["student/hw1/key.pdf", "student/hw1/sheet.pdf", "private/hw1/taken.pdf"] {
      expect read_file("spring/{path}") == path.cut('/').1
    }
  })
}

test "a file with no line isn't lost if giving it is cut short" with scenarios {
  set_time_limit(120s)
  with_schedule("", () => {
    write_file("spring/private/notes/a.txt", "a")
    simulate(() => { _ = run_command("give spring notes/a.txt") })
    expect run_command("give spring notes/a.txt").exit_code == 0
    expect files_in("spring/private").is_empty() and read_file("spring/student/notes/a.txt") == "a"
  })
}

test "a give and another command at once act as if one ran after the other" with scenarios {
  set_time_limit(120s)
  other = each("give spring hw1/sheet.pdf", "release spring", extend_hw1)
  with_schedule(closed_homework, () => scenarios.check_concurrent("give spring hw1", other))
}

// The rows are in the schedule's order, and each lists the paths that cover its file.
table Gift | path: Str       | folders: Str        | line: Str? {
  key      | "w2/hw1-key.md" | "w2 w2/"            | "solution hw1 2099-01-01"
  lecture  | "w2/b.md"       | "w2 w2/"            | "release 2099-01-02"
  deep     | "w2/c/a.md"     | "w2 w2/ w2/c w2/c/" | "release 2099-01-01"
  sheet    | "w2/c/hw1.md"   | "w2 w2/ w2/c w2/c/" | "sheet hw1 2027-01-04"
  longer   | "w20/a.md"      | "w20 w20/"          | "release 2099-01-01"
  held     | "w2/held.md"    | "w2 w2/"            | "hold"
  unlisted | "w3/a.md"       | "w3 w3/"            | none
}

type Whereabouts = private | student | both | neither
type GiftRequest = file(Gift) | folder(Gift, Days)
type GiftRequests = List<GiftRequest> where it.size <= 4

test "give does what the model does, wherever the files are" (
  start: [Whereabouts; 7],
  is_closed: Bool,
  requests: GiftRequests,
) with scenarios {
  set_time_limit(120s)
  lines = Gift.all.filter_map(gift => "{try gift.line} {gift.path}\n").join("")
    + "deadline hw1 2027-01-0{if is_closed { 7 } else { 8 }}\n"
  with_schedule("", () => {
    write_file("spring/schedule.txt", lines)
    var model = start
    for gift in Gift.all {
      (private, student) = contents_of(gift, model[Int(gift)])
      if private is some(text) { write_file("spring/private/{gift.path}", text) }
      if student is some(text) { write_file("spring/student/{gift.path}", text) }
    }

    for request in requests {
      named = match request {
        :file(gift) => gift.path
        :folder(gift, which) => {
          folders = gift.folders.words().list()
          folders[which % folders.size]
        }
      }

      (exit_code, stdout) = give_in_model(edit model, named, is_closed)
      ran = run_command("give spring {named}")
      expect (ran.exit_code, ran.stdout) == (exit_code, stdout)
      expect read_file("spring/schedule.txt") == lines
      for gift in Gift.all {
        expect (read_file("spring/private/{gift.path}"), read_file("spring/student/{gift.path}"))
          == contents_of(gift, model[Int(gift)])
      }
    }
  })
}

// Returns what its names in private/ and student/ hold.
fn contents_of(gift: Gift, place: Whereabouts) -> (Text?, Text?) {
  match place {
    :private => (gift.path, none)
    :student => (none, gift.path)
    :both => (gift.path, "another file")
    :neither => (none, none)
  }
}

fn give_in_model(edit places: [Whereabouts], named: Str, is_closed: Bool) -> (u8, Text) {
  covered = Gift.all
    .filter(gift => gift.path == named or gift.folders.words().has(named))
    .filter(gift => gift.line is not none or places[Int(gift)] is not :neither)
  if covered.is_empty() { return (2, "") }

  sheet = places[Int(Gift.sheet)]
  has_sheet = sheet is :student | :both or (sheet is :private and covered.has(:sheet))
  var exit_code: u8 = 0, stdout = ""
  for gift in covered {
    edit place = places[Int(gift)]
    if place is :student or (gift is :held | :unlisted and gift.path != named) { continue }
    if place is :private and (gift is not :key or (is_closed and has_sheet)) {
      place = :student
      stdout += "released {gift.path}\n"
    } else {
      exit_code = 1
    }
  }

  (exit_code, stdout)
}

test "a solution doesn't come out while I hold its sheet" with scenarios {
  lines = """
    release 2020-01-13 week1-2020-01-13-intro.pdf
    hold hw1-due-2020-01-20.pdf
    solution hw1 2020-01-21 hw1-solution.pdf
    hold hw2-due-2020-01-27.pdf
    hold hw2-solution.pdf
    solution hw3 2020-02-04 hw3-solution.pdf
    deadline hw1 2020-01-20
    deadline hw3 2020-02-03

    """
  with_schedule(lines, () => {
    add_line("spring/schedule.txt", "hold hw3-due-2020-02-03.pdf")
    write_file("spring/student/hw3-due-2020-02-03.pdf", "")
    stderr = "rollover: not released: \"spring/private/hw1-solution.pdf\": "
      + "it's a solution, and students don't have hw1-due-2020-01-20.pdf yet\n"
    expect run_command("give spring hw1-solution.pdf") == CommandResult { exit_code: 1, stderr }

    add_line("spring/schedule.txt", "deadline hw2 2020-01-27")
    released = released_lines(["week1-2020-01-13-intro.pdf", "hw3-solution.pdf"])
    expect run_command("release spring") == CommandResult { stdout: released }
    expect_output("status spring", output: """
      released  Mon 2020-01-13  week1-2020-01-13-intro.pdf
      released  Tue 2020-02-04  hw3-solution.pdf
      held                      hw1-due-2020-01-20.pdf
      held                      hw1-solution.pdf
      held                      hw2-due-2020-01-27.pdf
      held                      hw2-solution.pdf
      released                  hw3-due-2020-02-03.pdf
      """)

    expect run_command("give spring hw1-due-2020-01-20.pdf").exit_code == 0
    expect run_command("release spring")
      == CommandResult { stdout: released_lines(["hw1-solution.pdf"]) }
  })
}

table Work  | sheet: Str              | solution: Str {
  hw1       | "week1/Homework 01.pdf" | "solution1.pdf"
  hw10      | "hw10/starter/ex1.py"   | "hw10-key.pdf"
  lab1      | "tutorial1/lab1.pdf"    | "lab1/answers.pdf"
  tutorial1 | "Seminar 1.pdf"         | "tutorial1-key.pdf"
}

data WorkDraw { holds_sheet: Bool, sheet_place: Whereabouts, holds_solution: Bool }

test "a solution comes out unless it's held, or its own sheet is held in private/" (
  draws: [WorkDraw; 4],
  is_given: Bool,
) with scenarios {
  set_time_limit(120s)
  with_schedule("", () => {
    for work in Work.all { add_closed_work(work, draws[Int(work)]) }
    rows = run_command("status spring").stdout.lines().map(row => row.words().list().join(" "))
    if not is_given {
      expect not run_command("release spring").stderr.contains("solution")
    }

    for work in Work.all {
      draw = draws[Int(work)]
      is_held = draw.holds_solution or (draw.holds_sheet and draw.sheet_place is :private | :both)
      awaits_sheet = is_given and not draw.holds_sheet and draw.sheet_place is :private | :neither
      if is_given { _ = run_command("give spring {work.solution}") }
      expect files_in("spring/student").has(work.solution) == not (is_held or awaits_sheet)
      expect rows.has("{if is_held { "held" } else { "due Tue 2020-01-21" }} {work.solution}")
    }
  })
}

fn add_closed_work(work: Work, draw: WorkDraw) {
  sheet = if draw.holds_sheet { "hold" } else { "sheet {work.name} 2020-01-13" }
  solution = if draw.holds_solution { "hold" } else { "solution {work.name} 2020-01-21" }
  add_line("spring/schedule.txt", "{solution} {work.solution}\n{sheet} {work.sheet}")
  add_line("spring/schedule.txt", "deadline {work.name} 2020-01-20")
  write_file("spring/private/{work.solution}", "")
  if draw.sheet_place is :private | :both { write_file("spring/private/{work.sheet}", "") }
  if draw.sheet_place is :student | :both { write_file("spring/student/{work.sheet}", "") }
}
