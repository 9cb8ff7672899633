// These tests run the real main on a simulated machine, with the course in example/.
import server/scenarios { CommandResult, run_command, write_file }

const example = embed "../example/"

// Each file of the old course holds its own path, so that a test can tell where a copy came from.
fn with_course(scene: fn()) {
  scenarios.run(main, autostart: false, scene: () => {
    for (path, contents) in example {
      write_file(path, if path.starts_with("autumn/") { path.bytes } else { contents })
    }

    scene()
  })
}

fn add_line(path: Str, line: Str) {
  write_file(path, "{scenarios.read_file(path) else panic("no such file")}{line}\n")
}

const example_preview: [u8] = embed "../test/preview.out"

test "the example's preview" with scenarios {
  with_course(() => {
    expect run_command("preview autumn spring.txt")
      == CommandResult { stdout: example_preview.utf8_lossy() }
  })
}

test "a preview says what doesn't fit" with scenarios {
  with_course(() => {
    add_line("spring.txt", "holiday 2027-01-28")
    ran = run_command("preview autumn spring.txt")
    expect ran.exit_code == 1
    expect ran.stdout.contains("Mon 2026-10-19 -> no room\n")
    expect ran.stdout.ends_with("Not ready to copy: 1 thing to settle.\n")
  })
}

test "input that can't be read" with scenarios {
  with_course(() => {
    expect run_command("preview summer spring.txt")
      == CommandResult { exit_code: 2, stderr: "rollover: \"summer\": no such file or folder\n" }
    add_line("spring.txt", "days Funday")
    message = "rollover: spring.txt: line 6: expected a day such as Tue, not \"Funday\"\n"
    expect run_command("preview autumn spring.txt")
      == CommandResult { exit_code: 2, stderr: message }
  })
}
