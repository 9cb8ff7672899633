import ./helpers { day }

test "a folder covers the files below it, at any depth" {
  expect covers(each("week2", "week2/"), each("week2/a.pdf", "week2/code/a.py"))
  expect not covers(each("week2", "week2/"), each("week20/a.pdf", "week2.pdf", "old/week2/a.pdf"))
}

test "a file is only named by its whole path" {
  expect covers("week2/a.pdf", "week2/a.pdf")
  named = each("week2/a.pdf/", "week2/a", "a.pdf", "", "/", ".", "./week2", "week2//", "Week2", "*")
  expect not covers(named, "week2/a.pdf")
}

test "a kept-back file is only asked for by its own path" {
  held = Item { path: "week2/a.pdf", timing: :hold }
  expect asks_for("week2/a.pdf", held) and not asks_for(each("week2", "week2/"), held)
}

// This is about the first of the lines, on 20 January. Every sheet is out but those listed.
fn refusal_of(lines: Str, private_sheets: [Str] = [], held_sheets: [Text] = []) -> Text? {
  saved = schedule.parse(lines)
  today = day("2027-01-20")
  refusal(
    saved,
    HeldSheets(held_sheets),
    saved.items[0],
    today,
    sheet => not private_sheets.has(sheet.path),
  )
}

test "a solution waits for its last deadline, but not for its own day" {
  lines = "solution hw1 {each("2027-01-01", "2027-03-01")} a.pdf\n"
  expect refusal_of(lines) == "it's a solution, and hw1 has no deadline yet"

  closed = "{lines}deadline hw1 2027-01-19\n"
  expect refusal_of(closed) is none
  expect refusal_of("{closed}deadline hw1 2027-01-20")
    == "it's a solution, and hw1 runs until 2027-01-20"
  expect refusal_of("{closed}sheet hw1 2027-01-20 b.pdf")
    == "it's a solution, and part of hw1 is handed out after its last deadline"
}

test "a solution is refused for its deadline, else a sheet that isn't out, else a held one" {
  lines = "solution hw1 2027-01-01 a.pdf\nsheet hw1 2027-01-04 b.pdf\nhold hw1.pdf\n"
  expect refusal_of("{lines}deadline hw1 2027-01-20", ["b.pdf"], ["hw1.pdf"])
    == "it's a solution, and hw1 runs until 2027-01-20"

  closed = "{lines}deadline hw1 2027-01-19"
  expect refusal_of(closed, ["b.pdf"], ["hw1.pdf"])
    == "it's a solution, and students don't have b.pdf yet"
  expect refusal_of(closed, [], ["hw1.pdf"])
    == "it's a solution, and students don't have hw1.pdf yet"
}

test "a kept-back solution needs a solution line" {
  path = each("hw1-key.pdf", "week1/solutions.pdf", "tutorial1-key.pdf", "seminars/model.pdf")
  expect refusal_of("hold {path}") == needs_solution_line
}

test "any other kept-back file may be given" {
  path = each("syllabus.pdf", "hw1.pdf", "tutorial1.pdf", "public-key.pdf", "midterm-answers.pdf")
  expect refusal_of("hold {path}") is none
}

test "a tutorial's key keeps the day that it was given by hand" {
  (keyword, tutorial) = (each("release", "sheet tutorial1"), "sheet tutorial1 2027-01-12 a.pdf")
  expect refusal_of("{keyword} 2027-01-21 tutorial1-key.pdf\n{tutorial}") == needs_solution_line
  expect refusal_of("{keyword} 2027-01-20 tutorial1-key.pdf\n{tutorial}") is none
  expect refusal_of("release 2027-01-21 seminar-relational-model.pdf") is none
}
