import ./helpers { day }

fn renamed(path: Str, other_paths: [Text] = []) -> Text {
  padding = Padding.of(other_paths + ["{path}"])
  rename(path, 4, padding, Map.of_pairs([(day("2026-10-05"), day("2027-02-02"))]))
}

test "a name splits at punctuation, digits and capitals" {
  expect tokens("Wk03_2026-10-05 HW1ModelAnswers–Zoë.pdf") == [
    :week(3),
    :date(day("2026-10-05")),
    :word("hw"),
    :number("1"),
    :word("model"),
    :word("answers"),
    :word("zoë"),
    :word("pdf"),
  ]
}

test "what only looks like a date isn't one" {
  name = each("2026-02-30", "2026-10_05", "2026-10-055", "120261005", "00010101", "05-10-2026")
  expect not tokens(name).any(token => token is :date(_))
}

test "weeks and dates keep their style, in folders too" {
  expect renamed("week03-2026-10-05-lecture.pdf") == "week04-2027-02-02-lecture.pdf"
  expect renamed("Week 3/W3_20261005_L05.pdf") == "Week 4/W4_20270202_L05.pdf"
  expect renamed("2026_10_05/é 2026.10.05.txt") == "2027_02_02/é 2027.02.02.txt"
}

test "a week is padded like the longest one with a leading zero, in any order" {
  expect renamed("week10", ["week002", "week03"]) == "week004"
  expect renamed("week03", ["week1", "week010"]) == "week004"
  expect renamed("week10", ["week00"]) == "week04"
}

test "only a leading zero in a week with the very same spelling pads it" {
  other = each("Week 0", "week 03", "WEEK 03", "Week  03", "Week_03", "Week 100", "Week 1-03")
  expect renamed("Week 10", [other]) == "Week 4"
}

test "a spelling is only the week's own word and what follows it" {
  expect renamed("é/MyWeek–10.pdf", ["intro-Week–03.pdf"]) == "é/MyWeek–04.pdf"
}

test "other numbers and dates stay" {
  expect renamed("hw3-crash-of-1987-10-19.pdf") == "hw3-crash-of-1987-10-19.pdf"
}

test "any name without a week is unchanged if no date has moved" (name: Text) {
  if not tokens(name).any(token => token is :week(_)) {
    expect rename(name, 1, Padding.of([name]), Map()) == name
  }
}
