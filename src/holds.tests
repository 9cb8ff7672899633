import ./helpers { day }

test "a file is named for the work that has its kind and number" {
  (path, work) = each(
    ("Problem Set 03/ex2.py", "pset3"),
    ("tutorial1/hw2-key.pdf", "hw2"),
    ("Seminar 2.pdf", "tutorial2"),
    ("tutorials/solution2.pdf", "tutorial2"),
    ("hw1-3.pdf", "hw1 hw2 hw3"),
    ("tutorial1-and-2.pdf", "tutorial1 tutorial2"),
    ("week2/project.pdf", ""),
    ("solution1.pdf", ""),
    ("lecture-git-tutorial2.pdf", ""),
  )
  expect work_named(path).join(" ") == work
}

test "only a sheet keeps solutions back" {
  expect is_numbered_sheet(each("hw1-hints.pdf", "tutorial1.pdf"))
  expect not is_numbered_sheet(each("hw1-key.pdf", "tutorial1-key.pdf", "lecture-hw1-review.pdf"))
}

test "a tutorial with a deadline waits for its held sheet, whatever the schedule calls it" {
  sheet = "week1/tutorial1-due-2027-01-29.pdf"
  held = HeldSheets([sheet])
  timing: schedule.Timing = :solution("assignment-2027-01-11", day("2027-01-30"))
  expect held.awaited_by(Item { path: "week1/tutorial1-solutions.pdf", timing }) == sheet
  expect held.awaited_by(Item { path: "week1/tutorial2-solutions.pdf", timing }) is none
}
