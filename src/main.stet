// The command line. It exits with 1 if something needs the lecturer's attention, and with 2 if it
// couldn't do its job.
import cli
import io
import system
import ./lines { Mistake }
import ./old_folder
import ./proposal { Proposal }
import ./report
import ./setup

// Copies last term's course into a new calendar, and releases its files as they fall due.
type Command =
  | preview(from: cli.File, calendar: cli.File)  // show what would be copied, and what won't fit

Command is cli.Cli

fn main() -> u8 {
  command = cli.read<Command>("rollover") catch e { return cli.report(e) }
  run(command) catch e { io.report(2, "rollover: {system.unquoted_line("{e}")}") }
}

fn run(command: Command) -> u8 {
  match command {
    :preview(from, calendar) => preview(from.path(), calendar)
  }
}

fn preview(from: Path, calendar: cli.File) -> u8 {
  proposed = show_proposal(io.Folder.open_to_read(from), calendar) else return 1
  Console.print("Ready to copy {proposed.plan.copies().size.with_noun("file", "files")}.")
  0
}

// Prints the proposal, and returns it if nothing stands in its way.
fn show_proposal(source: io.Folder, calendar: cli.File) -> Proposal? {
  given = setup.parse(io.read_text(calendar.path())) catch Mistake(e) {
    fail e.in_file(calendar.text())
  }

  proposed = old_folder.propose(source, given)
  io.write_stdout(report.preview(proposed))
  if proposed.problems.is_empty() { return proposed }

  Console.print(
    "Not ready to copy: {proposed.problems.size.with_noun("thing", "things")} to settle."
  )
  none
}
