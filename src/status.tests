import ./helpers { day }

test "each state, in order of date" {
  saved = schedule.parse("""
    hold g
    release 2027-01-04 d
    release 2027-01-03 c
    release 2027-01-02 b
    release 2027-01-01 a
    solution hw1 2027-01-01 e
    solution hw1 2027-01-01 f
    deadline hw1 2027-01-04
    """)
  private: List<Text> = ["b", "d", "e", "g", "h"]
  student: List<Text> = ["a", "b", "f"]
  found = rows(saved, HeldSheets([]), Set.of(private), Set.of(student), day("2027-01-04"))
  expect found.map(row => "{row.path} {row.state.name}").join(", ")
    == "a released, b clash, c missing, d due, e waiting, f exposed, g held, h unlisted"
}

test "a held sheet only changes the rows of solutions that are just in private/" {
  saved = schedule.parse("""
    hold hw1.pdf
    solution hw1 2027-01-01 a
    solution hw1 2027-01-09 b
    solution hw1 2027-01-02 c
    solution hw1 2027-01-03 d
    solution hw1 2027-01-04 e
    deadline hw1 2026-12-31
    """)
  private: List<Text> = ["hw1.pdf", "a", "b", "c"]
  student: List<Text> = ["c", "d"]
  found = rows(saved, HeldSheets(["hw1.pdf"]), Set.of(private), Set.of(student), day("2027-01-04"))
  expect found.map(row => (row.path, row.state, row.date)) == [
    ("c", :clash, day("2027-01-02")),
    ("d", :released, day("2027-01-03")),
    ("e", :missing, day("2027-01-04")),
    ("hw1.pdf", :held, none),
    ("a", :held, none),
    ("b", :held, none),
  ]
}
