// These tests run the real main on a simulated machine, with the course in example/.
import sim
import server/scenarios { CommandResult, read_file, run_command, write_file }
import ./drawn_course { Draw, DrawnCourse, new_date, tag_of }
import ./expectations

const example = embed "../example/"

pub const create_spring = "create autumn spring.txt spring"

pub const extend_hw1 = "extend spring hw1 2027-02-03"

fn with_machine(scene: fn()) { scenarios.run(main, autostart: false, scene: () => scene()) }

// Each file of the old course holds its own path, so that a test can tell where a copy came from.
pub fn with_course(scene: fn()) {
  with_machine(() => {
    for (path, contents) in example {
      write_file(path, if path.starts_with("autumn/") { path.bytes } else { contents })
    }

    scene()
  })
}

// The example has been rolled over to spring/.
pub fn with_spring(at: Str, scene: fn()) {
  with_course(() => {
    expect run_command(create_spring).exit_code == 0
    set_time(at)
    scene()
  })
}

// The course is in old/, and the calendar in new.txt. Each old file holds its own path.
pub fn with_files(paths: [Str], calendar: Str, scene: fn()) {
  with_machine(() => {
    for path in paths { write_file("old/{path}", path) }
    write_file("new.txt", calendar)
    scene()
  })
}

// Each file that the lines list is in spring/private, and holds its own path. It's 8 January 2027.
pub fn with_schedule(lines: Str, scene: fn()) {
  with_machine(() => {
    write_file("spring/schedule.txt", lines)
    for item in schedule.parse(lines).items { write_file("spring/private/{item.path}", item.path) }
    set_time("2027-01-08T12:00")
    scene()
  })
}

// Sets the machine's clock, in UTC.
pub fn set_time(text: Str) {
  wanted = time.parse("{text}:00Z") else panic("a test has a bad time")
  scenarios.move_clock(wanted - scenarios.main_host().run_function(() => Clock.now()))
}

pub fn add_line(path: Str, line: Str) {
  write_file(path, "{read_file(path) else panic("no such file")}{line}\n")
}

pub fn files_in(folder: Str) -> List<Text> {
  paths = scenarios.main_host().edit_disk(disk => disk.files.keys())
  paths.filter_map(path => "{try path.strip_prefix("{folder}/")}").sorted()
}

pub fn schedule_of(folder: Str) -> schedule.Schedule {
  schedule.parse(read_file("{folder}/schedule.txt") else panic("there's no schedule"))
}

pub fn released_lines(paths: [Str]) -> Text { paths.map(path => "released {path}\n").join("") }

// `output` is all that the command prints, except for the last line break.
pub fn expect_output(command: Str, exit_code: u8 = 0, output: Str) {
  expect run_command(command) == CommandResult { exit_code, stdout: "{output}\n" }
}

pub fn expect_preview(paths: [Str], calendar: Str, exit_code: u8 = 0, output: Str) {
  with_files(paths, calendar, () => expect_output("preview old new.txt", exit_code, output))
}

pub const one_week = "term 2027-01-11 to 2027-01-15\ndays Tue Thu\n"

pub const mondays = "term 2027-01-11 to 2027-03-19\ndays Mon\n"

// These lectures just fill `three_mondays`, so a preview begins with `three_lectures_moved`.
pub const three_lectures: List<Str> = [
  "week1-2026-10-05-intro.pdf", "week2-2026-10-12-lists.pdf", "week3-2026-10-19-trees.pdf",
]

pub const three_mondays = "term 2027-01-11 to 2027-01-29\ndays Mon\n"

pub const three_lectures_moved = """
  Lectures
    Mon 2026-10-05 -> Mon 2027-01-11
      week1-2026-10-05-intro.pdf -> week1-2027-01-11-intro.pdf
    Mon 2026-10-12 -> Mon 2027-01-18
      week2-2026-10-12-lists.pdf -> week2-2027-01-18-lists.pdf
    Mon 2026-10-19 -> Mon 2027-01-25
      week3-2026-10-19-trees.pdf -> week3-2027-01-25-trees.pdf
  """

const solution_released = "released hw1-solution.md\n"

test "files move as they fall due, and only once" with scenarios {
  with_spring("2027-01-11T23:58", () => {
    expect run_command("release spring") == CommandResult {}
    set_time("2027-01-12T00:01")
    expect run_command("release spring")
      == CommandResult { stdout: "released week1-2027-01-12-intro.md\n" }
    expect run_command("release spring") == CommandResult {}

    set_time("2027-01-29T23:58")
    expect run_command("release spring").exit_code == 0
    expect files_in("spring/private") == ["hw1-solution.md", "syllabus.md"]
    set_time("2027-01-30T00:01")
    expect run_command("release spring") == CommandResult { stdout: solution_released }
    expect read_file("spring/student/hw1-solution.md") == "autumn/hw1-solution.md"
  })
}

test "a deadline lasts until local midnight" with scenarios {
  with_spring("2027-01-30T07:58", () => {
    expect run_command("TZ=PST8 release spring").exit_code == 0
    expect run_command("TZ=Nowhere/Land release spring").exit_code == 2
    set_time("2027-01-30T08:01")
    expect run_command("TZ=PST8 release spring").stdout == solution_released
  })
}

test "a mistake in the schedule stops every release" with scenarios {
  with_spring("2027-02-01T09:00", () => {
    add_line("spring/schedule.txt", "deadline hw01 2027-02-03")
    expect run_command("release spring").exit_code == 2
    expect files_in("spring/student").is_empty()
  })
}

test "a file that can't be moved is reported, and the rest go ahead" with scenarios {
  with_spring("2027-02-01T09:00", () => {
    write_file("spring/student/week1-2027-01-12-intro.md", "corrected")
    write_file("spring/private/extras/hw2-solution.md", "")
    add_line("spring/schedule.txt", "release 2027-01-01 extras\nrelease 2027-01-01 gone.md")
    ran = run_command("release spring")
    expect ran.exit_code == 1 and ran.stderr.lines().size == 3 and ran.stdout.lines().size == 5
    expect read_file("spring/student/week1-2027-01-12-intro.md") == "corrected"
    expect files_in("spring/private")
      == ["extras/hw2-solution.md", "syllabus.md", "week1-2027-01-12-intro.md"]
  })
}

test "a release that's cut short loses nothing, and the next one finishes it" with scenarios {
  set_time_limit(120s)
  with_spring("2027-01-29T09:00", () => {
    contents =
      Map.of(files_in("spring/private"), path => (path, read_file("spring/private/{path}")))
    simulate(() => { _ = run_command("release spring") })
    expect run_command("release spring").exit_code == 0
    expect files_in("spring/private") == ["hw1-solution.md", "syllabus.md"]
    expect files_in("spring/student").size == 5
    for path in files_in("spring/student") {
      expect read_file("spring/student/{path}") == try contents.get(path)
    }
  })
}

test "an extension holds the solution back" with scenarios {
  with_spring("2027-02-03T12:00", () => {
    expect run_command(extend_hw1).exit_code == 0
    expect not run_command("release spring").stdout.contains(solution_released)
    set_time("2027-02-04T00:01")
    expect run_command("release spring").stdout == solution_released
  })
}

test "an extension isn't lost in a last line that has no line break" with scenarios {
  last_line = each("# Ask about hw1", "hold notes.md")
  with_spring("2027-02-03T12:00", () => {
    text = read_file("spring/schedule.txt") else panic("there's no schedule")
    write_file("spring/schedule.txt", text + last_line)
    expect run_command(extend_hw1).exit_code == 0
    expect run_command("release spring").exit_code == 0
    expect files_in("spring/private") == ["hw1-solution.md", "syllabus.md"]
  })
}

test "an extension that would do no good is refused" with scenarios {
  with_spring("2027-02-01T12:00", () => {
    before = read_file("spring/schedule.txt")
    expect run_command("extend spring hw2 2027-02-03").stderr.ends_with("the schedule has: hw1\n")
    expect run_command("extend spring hw1 2026-02-03").stderr.ends_with("until 2027-01-29\n")
    expect run_command("release spring").exit_code == 0
    expect run_command(extend_hw1).stderr.contains("students already have hw1-solution.md")
    expect read_file("spring/schedule.txt") == before
  })
}

test "whatever fails, an extension is saved whole or not at all" with scenarios {
  set_time_limit(120s)
  with_spring("2027-01-29T12:00", () => scenarios.check_all_or_nothing(extend_hw1))
}

test "two commands at once act as if one ran after the other" with scenarios {
  set_time_limit(120s)
  first = each("release spring", extend_hw1)
  second = each("release spring", "extend spring hw1 2027-02-04")
  with_spring("2027-02-01T12:00", () => scenarios.check_concurrent(first, second))
}

test "status shows what a release would do, without doing it" with scenarios {
  with_spring("2027-01-12T12:00", () => {
    expect run_command("release spring").exit_code == 0
    set_time("2027-01-14T12:00")
    expect_output("status spring", output: """
      released  Tue 2027-01-12  week1-2027-01-12-intro.md
      due       Thu 2027-01-14  week1-2027-01-14-lists.md
      due       Thu 2027-01-14  week1-2027-01-14-hw1-due-2027-01-27-late-2027-01-29.md
      waiting   Tue 2027-01-26  week3-2027-01-26-trees.md
      waiting   Thu 2027-01-28  week3-2027-01-28-graphs.md
      waiting   Sat 2027-01-30  hw1-solution.md
      held                      syllabus.md
      """)
    expect files_in("spring/student").size == 1
  })
}

test "status asks for attention if someone has put a solution out early" with scenarios {
  with_spring("2027-01-29T12:00", () => {
    write_file("spring/student/hw1-solution.md", "")
    ran = run_command("status spring")
    expect ran.exit_code == 1 and ran.stdout.contains("exposed  Sat 2027-01-30  hw1-solution.md")
  })
}

type Days = Int where 0 <= it <= 20
type Action = release_after(Days) | extend(which: Days, until_days_ahead: Days)
type Actions = List<Action> where it.size <= 6

test "in any course, students have just what's due, whatever is extended" (
  draw: Draw,
  actions: Actions,
) with scenarios {
  set_time_limit(120s)
  drawn = DrawnCourse(draw)
  exclusions = drawn.lookalikes().map(path => "exclude {path}\n").join("")
  with_files(drawn.paths.map(path => path[..]), drawn.calendar_text() + exclusions, () => {
    exit_code = run_command("create old new.txt spring").exit_code
    if expectations.spare_days(drawn) < 0 {
      expect exit_code == 1 and files_in("spring").is_empty()
    } else {
      expect exit_code == 0
      saved = schedule_of("spring")
      expectations.expect_rules(drawn, saved)
      live_through_term(drawn, saved, actions)
    }

    expect files_in("old") == drawn.paths.sorted()
  })
}

// The model starts as the schedule that `create` wrote, and keeps its own list of extensions.
fn live_through_term(drawn: DrawnCourse, take model: schedule.Schedule, actions: [Action]) {
  var day = 0, released = List<Text>()
  for action in actions {
    match action {
      :release_after(days) => {
        day += days
        set_time("{new_date(day)}T12:00")
        expect run_command("release spring").exit_code == 0
        released = model.items
          .filter(item => may_be_seen(item, model.deadlines, new_date(day)))
          .map(item => item.path)
      }
      :extend(which, days) => try_extension(edit model, which, new_date(day + days), released)
    }

    expect files_in("spring/student") == released.sorted()
    expect files_in("spring/private").size == model.items.size - released.size
    for item in model.items {
      shelf = if released.has(item.path) { "student" } else { "private" }
      expect read_file("spring/{shelf}/{item.path}") == drawn.paths[tag_of(item.path)]
    }
  }
}

fn may_be_seen(item: schedule.Item, deadlines: [Deadline], date: Date) -> Bool {
  match item.timing {
    :release(day) | :sheet(_, day) => day <= date
    :solution(name, day) => {
      own = deadlines.filter(deadline => deadline.assignment == name)
      day <= date and not own.is_empty() and own.all(deadline => deadline.date < date)
    }
    :hold => false
  }
}

fn try_extension(edit model: schedule.Schedule, which: Int, date: Date, released: [Text]) {
  solutions = model.items.filter(item => item.timing is :solution(_, _))
  if solutions.is_empty() { return }
  solution = solutions[which % solutions.size]
  :solution(assignment, _) = solution.timing else panic("it's a solution")

  is_refused = released.has(solution.path)
    or model.deadlines.any(deadline => deadline.assignment == assignment and deadline.date > date)
    or model.items.any(
      item => item.timing is :sheet(name, day) and name == assignment and day > date
    )
  expect run_command("extend spring {assignment} {date}").exit_code
    == if is_refused { 2 } else { 0 }
  if not is_refused { model.deadlines.push(Deadline { assignment, date }) }
}

test "a first deadline with last year's date is refused" with scenarios {
  with_files(["week1-2026-10-05.pdf", "week1-hw1.pdf", "hw1-solution.pdf"], mondays, () => {
    expect run_command("create old new.txt spring").exit_code == 0
    expect run_command("extend spring hw1 2026-01-20").stderr
      == "rollover: hw1 isn't all handed out until 2027-01-11\n"
  })
}

// Where a file of the schedule really is.
pub type Whereabouts = private | student | both | neither
