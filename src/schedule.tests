import ./helpers { day }

const sample = """
  release 2027-01-12 Week 1/C# basics.pdf
  sheet hw1 2027-01-14 hw1.pdf
  solution hw1 2027-01-22 hw1-key.pdf
  solution hw2 2027-01-22 hw2-key.pdf
  hold exam.pdf

  deadline hw1 2027-01-25
  deadline hw1 2027-01-21

  """

fn due_on(today: Str) -> List<Text> {
  schedule = parse(sample)
  schedule.items.filter(item => schedule.day_has_come(item, day(today))).map(item => item.path)
}

fn mistake_in(line: Str) -> Text {
  _ = parse(sample + line) catch e { return e.message }
  "none"
}

test "a file is due from its day on" {
  expect due_on("2027-01-11").is_empty()
  expect due_on(each("2027-01-12", "2027-01-13")) == ["Week 1/C# basics.pdf"]
}

test "a solution is due the day after the last deadline, wherever that's listed" {
  expect not due_on("2027-01-25").has("hw1-key.pdf")
  expect due_on("2027-01-26").has("hw1-key.pdf")
}

test "a held file is never due, and nor is a solution with no deadline" {
  expect due_on("9999-12-31") == ["Week 1/C# basics.pdf", "hw1.pdf", "hw1-key.pdf"]
}

test "a schedule reads back as it was written" {
  expect parse(sample).text() == "{header}\n{sample}"
  expect parse(parse(sample).text()) == parse(sample)
}

test "a schedule that would read back as another isn't saved" {
  expect parse(sample).checked_text() == parse(sample).text()
  path = each(" exam.pdf", "exam.pdf\nrelease 2027-01-01 quiz.pdf")
  expect Schedule { items: [Item { path, timing: :hold }] }.checked_text() fails Mistake { .. }
}

test "a slip that could release a solution early is refused" {
  expect mistake_in("deadline hw01 2027-02-01") == "hw01 has a deadline, but no sheet or solution"
  expect mistake_in("dedline hw1 2027-02-01").starts_with("line 9: expected release")
  expect mistake_in("deadline hw1 1/2/2027").contains("expected a date")
  expect mistake_in("solution hw1 2027-01-01 hw2-key.pdf").contains("listed twice")
  expect mistake_in("release 2027-01-01 hw1-answers.pdf").contains("needs a solution line")
}

test "work with no number still needs a line that names it, to have a deadline" {
  expect mistake_in("hold week2/project.pdf\ndeadline project-2027-01-18 2027-01-29")
    == "project-2027-01-18 has a deadline, but no sheet or solution"
}

test "a path stays inside the folder" {
  path = each("", "../schedule.txt", "/etc/passwd", "hw1/", "./hw1.pdf")
  expect mistake_in("release 2027-01-01 {path}").contains("inside private/")
}

test "any line is read or refused" (line: Text) { _ = mistake_in(line) }
