import ./helpers { day }

test "each state, in order of date" {
  saved = schedule.parse("""
    hold g
    release 2027-01-04 d
    release 2027-01-03 c
    release 2027-01-02 b
    release 2027-01-01 a
    solution hw1 2027-01-01 e
    solution hw1 2027-01-01 f
    deadline hw1 2027-01-04
    """)
  private: List<Text> = ["b", "d", "e", "g", "h"]
  student: List<Text> = ["a", "b", "f"]
  found = rows(saved, HeldSheets([]), Set.of(private), Set.of(student), day("2027-01-04"))
  expect found.map(row => "{row.path} {row.state.name}").join(", ")
    == "a released, b clash, c missing, d due, e waiting, f exposed, g held, h unlisted"
}
