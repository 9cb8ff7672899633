import ./helpers { day, spring }

fn mistake_in(text: Str) -> Text {
  _ = parse(text) catch e { return e.message }
  "none"
}

test "a calendar, as a Windows editor may save it" {
  text = """
    \u{feff}# Spring
    term 2027-01-11 to 2027-02-05

    days\tTues, thursday
    holiday 2027-01-18 to 2027-01-22  # Reading week
    optional 2026-10-05
    """
  setup = parse(text.replace("\n", "\r\n"))
  expect setup.calendar == spring() and setup.choices.optional == [day("2026-10-05")]
}

test "the teaching days may be on several lines" {
  expect parse("term 2027-01-11\ndays Tue\ndays Thu").calendar.weekdays == [:tuesday, :thursday]
}

test "each weekday of the tutorials is one group" {
  start = "term 2027-01-11\ndays Tue\n"
  written = each("Wed Fri", "friday, WED  # Two groups", "Fri\ntutorials Wed Fri")
  expect parse("{start}tutorials {written}").calendar.groups == [:wednesday, :friday]
  expect parse(start).calendar.groups == []
  expect mistake_in("{start}tutorials Wed Fryday").ends_with("not \"Fryday\"")
  expect mistake_in("{start}tutorials # Wed").ends_with("tutorials Wed Fri")
}

test "a mistake is reported with its line" {
  expect mistake_in("\nholliday 2027-01-18").starts_with("line 2: expected term, days")
  expect mistake_in("holiday 2027-02-30").ends_with("not \"2027-02-30\"")
  expect mistake_in("holiday 2027-01-18 - 2027-01-22").contains("DATE to DATE")
  expect mistake_in("term 2027-02-01 to 2027-01-01") == "line 1: 2027-01-01 is before 2027-02-01"
  expect mistake_in("days T") == "line 1: expected a day such as Tue, not \"T\""
  expect mistake_in("exclude").contains("expected a path")
}

test "lines that are missing or repeated" {
  expect mistake_in(each("", "term 2027-01-11\nterm 2027-01-12")).contains("needs one line")
  expect mistake_in("term 2027-01-11").contains("days Tue Thu")
  expect mistake_in("term 2027-01-11\ndays Mon\n" + "last-deadline 2027-02-01\n".repeat(2))
    .contains("more than one")
}

test "a pattern covers files and whole folders, at any depth" {
  expect Pattern(each("*.tex", "drafts", "drafts/", "hw1/drafts")).covers("hw1/drafts/a.tex")
  expect not Pattern(each("*.pdf", "draft", "/drafts")).covers("hw1/drafts/a.tex")
  expect Pattern("drafts").covers("drafts/")
  expect Pattern("hw[1].pdf").covers("hw[1].pdf")
}

test "any text is read or refused" (text: Text) { _ = mistake_in(text) }
