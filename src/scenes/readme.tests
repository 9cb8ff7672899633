// Runs the commands that README.md shows.
import server/scenarios { read_file, run_command }
import ../main { set_time, with_course }

const readme: [u8] = embed "../../README.md"

data Step { command: Text, output: Text = "" }

// A command follows a $ in an indented block, and the lines below it are its output.
fn steps() -> List<Step> {
  var found = List<Step>(), is_output = false
  text = readme.utf8_lossy()
  for line in text.lines() {
    if line.strip_prefix("    $ ") is some(command) {
      found.push(Step { command })
      is_output = true
    } else if is_output and (line.is_empty() or line.starts_with("    ")) {
      found[found.size - 1].output.add("{line.trim_prefix("    ")}\n")
    } else {
      is_output = false
    }
  }

  found
}

fn output_of(command: Str) -> Text {
  if command.strip_prefix("cat ") is some(path) {
    return read_file(path) else panic("there's no {path}")
  }

  ran = run_command(command.trim_prefix("rollover ").trim_suffix(" | tail -n 1"))
  expect ran.exit_code == 0 and ran.stderr == ""
  if command.ends_with(" | tail -n 1") { "{ran.stdout.lines().last() else ""}" } else { ran.stdout }
}

test "README.md's example prints what it shows, whenever it's run" with scenarios {
  now = each("2027-01-08T12:00", "2098-12-31T12:00")
  with_course(() => {
    set_time(now)
    expect steps().size == 7
    for step in steps() {
      expect output_of(step.command).trim_end() == step.output.trim_end()
    }
  })
}
