// The command line. It exits with 1 if something needs the lecturer's attention, and with 2 if it
// couldn't do its job.
import cli
import io
import printf
import system
import time { Date }
import zone
import ./lines { Mistake }
import ./new_folder
import ./old_folder
import ./proposal { Proposal }
import ./report
import ./schedule { Deadline }
import ./setup
import ./term_folder { Outcome, TermFolder }

// Copies last term's course into a new calendar, and releases its files as they fall due.
type Command =
  | preview(from: cli.File, calendar: cli.File)  // show what would be copied
  | create(from: cli.File, calendar: cli.File, to: cli.File)  // copy it to a new folder
  | status(folder: cli.File)  // show when each file is due
  | release(folder: cli.File)  // give students the files that are due
  | give(folder: cli.File, path: Text)  // give them a file or a folder now
  | extend(folder: cli.File, assignment: Text, date: Date)  // add a later deadline

Command is cli.Cli

// Nothing is copied unless every required lecture has a day.
claim before new_folder.create(_, _, planned) {
  every lecture in planned.lectures { lecture.place is :on(_) or lecture.was.is_optional }
}

// Nor unless every group has a day for every tutorial.
claim before new_folder.create(_, _, planned) { planned.tutorials_with_no_room.is_empty() }

// Nor is anything copied while the preview has something to settle.
claim before new_folder.create(_, _, planned) {
  last old_folder.propose returned shown
    and shown.problems.is_empty()
    and identical(shown.plan, planned)
}

// There's no other way to change a file.
claim never uses files except [
  files.read,
  new_folder.create,
  TermFolder.open,
  TermFolder.release_due,
  TermFolder.give,
  TermFolder.extend,
]

fn main() -> u8 {
  command = cli.read<Command>("rollover") catch e { return cli.report(e) }
  run(command) catch e { io.report(2, "rollover: {system.unquoted_line("{e}")}") }
}

fn run(command: Command) -> u8 {
  match command {
    :preview(from, calendar) => preview(from.path(), calendar)
    :create(from, calendar, to) => create(from.path(), calendar, to)
    :status(folder) => status(folder.path())
    :release(folder) => release(folder.path())
    :give(folder, path) => give(folder.path(), path)
    :extend(folder, assignment, date) => extend(folder.path(), Deadline { assignment, date })
  }
}

fn preview(from: Path, calendar: cli.File) -> u8 {
  claim never uses files except [files.read]

  proposed = show_proposal(io.Folder.open_to_read(from), calendar) else return 1
  Console.print("Ready to copy {file_count(proposed)}.")
  0
}

fn create(from: Path, calendar: cli.File, to: cli.File) -> u8 {
  if io.is_within(to.path(), from) {
    fail Mistake { message: "{to.text()}: the new folder can't be inside the old one" }
  }

  if io.exists(to.path()) and not io.list_names(to.path()).is_empty() {
    fail Mistake { message: "{to.text()}: this folder already has something in it" }
  }

  source = io.Folder.open_to_read(from)
  proposed = show_proposal(source, calendar) else return 1
  new_folder.create(to.path(), source, proposed.plan) catch e {
    fail Mistake { message: "couldn't create {to.text()}: {e}" }
  }

  Console.print("Copied {file_count(proposed)}. They stay private until they're released.")
  0
}

fn file_count(proposed: Proposal) -> Text { proposed.plan.copies().size.with_noun("file", "files") }

// Prints the proposal, and returns it if nothing stands in its way.
fn show_proposal(source: io.Folder, calendar: cli.File) -> Proposal? {
  given = setup.parse(io.read_text(calendar.path())) catch Mistake(e) {
    fail e.in_file(calendar.text())
  }

  proposed = old_folder.propose(source, given)
  io.write_stdout(report.preview(proposed))
  if proposed.problems.is_empty() { return proposed }

  Console.print(
    "Not ready to copy: {proposed.problems.size.with_noun("thing", "things")} to settle."
  )
  none
}

fn status(folder: Path) -> u8 {
  rows = TermFolder.open(folder).status(today())
  io.write_stdout(report.status_table(rows))
  if rows.any(row => row.state.needs_attention) { 1 } else { 0 }
}

fn release(folder: Path) -> u8 { show_outcome(TermFolder.open(folder).release_due(today())) }

fn give(folder: Path, path: Str) -> u8 { show_outcome(TermFolder.open(folder).give(path, today())) }

fn show_outcome(outcome: Outcome) -> u8 {
  for path in outcome.released {
    Console.print("released {printf.replace_control_chars(path)}")
  }

  for failure in outcome.failures { io.print_error("rollover: not released: {failure}") }
  if outcome.failures.is_empty() { 0 } else { 1 }
}

fn extend(folder: Path, deadline: Deadline) -> u8 {
  var term = TermFolder.open(folder)
  term.extend(deadline)
  Console.print("Solutions to {deadline.assignment} stay private until {deadline.date} is over.")
  0
}

// No option overrides this, since a mistyped date would release every solution.
fn today() -> Date { zone.local(system.time_zone()).to_local(Clock.now()).date }
