// Helpers for the tests in scenes/, which run the real main on a simulated machine.
import server/scenarios { CommandResult, read_file, run_command, write_file }

// Trying the example leaves a new folder in example/, so these name just what comes with it.
const autumn = embed "../example/autumn/"
const spring_calendar: [u8] = embed "../example/spring.txt"
const winter_calendar: [u8] = embed "../example/winter.txt"

pub const create_spring = "create autumn spring.txt spring"

pub const extend_hw1 = "extend spring hw1 2027-02-03"

fn with_machine(scene: fn()) { scenarios.run(main, autostart: false, scene: () => scene()) }

// Each file of the old course holds its own path, so that a test can tell where a copy came from.
pub fn with_course(scene: fn()) {
  with_machine(() => {
    for (path, _) in autumn { write_file("autumn/{path}", "autumn/{path}") }
    write_file("spring.txt", spring_calendar)
    write_file("winter.txt", winter_calendar)
    scene()
  })
}

// The example has been rolled over to spring/.
pub fn with_spring(at: Str, scene: fn()) {
  with_course(() => {
    expect run_command(create_spring).exit_code == 0
    set_time(at)
    scene()
  })
}

// The course is in old/, and the calendar in new.txt. Each old file holds its own path.
pub fn with_files(paths: [Str], calendar: Str, scene: fn()) {
  with_machine(() => {
    for path in paths { write_file("old/{path}", path) }
    write_file("new.txt", calendar)
    scene()
  })
}

// Each file that the lines list is in spring/private, and holds its own path. It's 8 January 2027.
pub fn with_schedule(lines: Str, scene: fn()) {
  with_machine(() => {
    write_file("spring/schedule.txt", lines)
    for item in schedule.parse(lines).items { write_file("spring/private/{item.path}", item.path) }
    set_time("2027-01-08T12:00")
    scene()
  })
}

// Sets the machine's clock, in UTC.
pub fn set_time(text: Str) {
  wanted = time.parse("{text}:00Z") else panic("a test has a bad time")
  scenarios.move_clock(wanted - scenarios.main_host().run_function(() => Clock.now()))
}

pub fn add_line(path: Str, line: Str) {
  write_file(path, "{read_file(path) else panic("no such file")}{line}\n")
}

pub fn files_in(folder: Str) -> List<Text> {
  paths = scenarios.main_host().edit_disk(disk => disk.files.keys())
  paths.filter_map(path => "{try path.strip_prefix("{folder}/")}").sorted()
}

pub fn schedule_of(folder: Str) -> schedule.Schedule {
  schedule.parse(read_file("{folder}/schedule.txt") else panic("there's no schedule"))
}

pub fn released_lines(paths: [Str]) -> Text { paths.map(path => "released {path}\n").join("") }

// `output` is all that the command prints, except for the last line break.
pub fn expect_output(command: Str, exit_code: u8 = 0, output: Str) {
  expect run_command(command) == CommandResult { exit_code, stdout: "{output}\n" }
}

pub fn expect_preview(paths: [Str], calendar: Str, exit_code: u8 = 0, output: Str) {
  with_files(paths, calendar, () => expect_output("preview old new.txt", exit_code, output))
}

pub const one_week = "term 2027-01-11 to 2027-01-15\ndays Tue Thu\n"

pub const mondays = "term 2027-01-11 to 2027-03-19\ndays Mon\n"

// These lectures just fill `three_mondays`, so a preview begins with `three_lectures_moved`.
pub const three_lectures: List<Str> = [
  "week1-2026-10-05-intro.pdf", "week2-2026-10-12-lists.pdf", "week3-2026-10-19-trees.pdf",
]

pub const three_mondays = "term 2027-01-11 to 2027-01-29\ndays Mon\n"

pub const three_lectures_moved = """
  Lectures
    Mon 2026-10-05 -> Mon 2027-01-11
      week1-2026-10-05-intro.pdf -> week1-2027-01-11-intro.pdf
    Mon 2026-10-12 -> Mon 2027-01-18
      week2-2026-10-12-lists.pdf -> week2-2027-01-18-lists.pdf
    Mon 2026-10-19 -> Mon 2027-01-25
      week3-2026-10-19-trees.pdf -> week3-2027-01-25-trees.pdf
  """

// Where a file of the schedule really is.
pub type Whereabouts = private | student | both | neither
