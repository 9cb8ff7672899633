import ./helpers { day }

fn meanings(path: Str) -> List<Meaning> {
  read_path(path).flat_map(name => name.words.map(word => word.meaning))
}

test "an assignment's name may be spelled in several ways" {
  word = read_path(each("Problem Set 03", "ProblemSet3", "pset-3", "PS3"))[0].words[0]
  expect word.meaning == :assignment("pset") and word.number == 3
}

test "an abbreviation only counts with a number" {
  expect meanings("a-l-ps") == [:unknown, :unknown, :unknown]
  expect meanings("A1-L02") == [:assignment("assignment"), :lecture]
}

test "a long or spare number is an unknown word, since it may be a student's" {
  expect meanings(each("hw-4711", "hw1-07")) == [:assignment("hw"), :unknown]
}

test "an extension is ignored unless it marks a solution" {
  expect meanings("hw1.key") == [:assignment("hw")]
  expect meanings("hw1.sol") == [:assignment("hw"), :solution]
}

test "the first telling word decides whether a name is a lecture's" {
  expect read_path("lecture-assignment-statements")[0].is_lecture()
  expect not read_path("hw1-on-lecture-3")[0].is_lecture()
}

test "a solution or students' work is seen in words that run together" {
  expect meanings(each("HWSolutions", "hwsols")) == [:assignment("hw"), :solution]
  expect meanings("answerslab2") == [:solution, :assignment("lab")]
  expect meanings("resubmitted") == [:unknown, :submission]
}

test "an ordinary word isn't split for having such a word in it" {
  word = each("resolution", "benchmarks", "means", "solar", "handing", "rostering", "datasheet")
  expect meanings(word) == [:unknown]
}

test "initials don't break up a plural or a known word" {
  expect meanings(each("PDFs", "superresolution", "dissolution")) == [:unknown]
  expect meanings("LABsolutions") == [:assignment("lab"), :solution]
}

test "a marking scheme is read as a mark scheme is, however it's written" {
  shape = each("hw1-*.pdf", "*/hw1.pdf", "week2-2026-10-12-*2.pdf", "CS*.pdf", "hw1-*-marked.pdf")
  for (start, ending) in [("mark", "ing"), ("Mark", "ing"), ("MARK", "ING")] {
    for end in ["-scheme", "_schemes", " Scheme", "Schemes", "scheme", "SCHEME"] {
      expect meanings(shape.replace("*", "{start}{ending}{end}"))
        == meanings(shape.replace("*", "{start}{end}"))
    }
  }
}

// Dates after a word such as "due" or "late"

test "a date after a word for a deadline is one" {
  name = read_path("week2-2026-10-05-hw1-due-by-2026-10-12-late-2026-10-14")[0]
  expect name.week == 2
  expect name.dates == [day("2026-10-05")]
  expect name.deadlines == [day("2026-10-12"), day("2026-10-14")]
}

test "every date in a run after that word is a deadline" {
  expect read_path("hw1-due-2026-10-12-2026-10-14-and-2026-10-19")[0].deadlines.size == 3
}

test "a lecture's title may end in a word for lateness" {
  expect read_path("lecture-field-extension-2026-10-05.pdf")[0].dates == [day("2026-10-05")]
  expect read_path("hw1/extension-2026-10-05.pdf")[1].deadlines == [day("2026-10-05")]
}

// Returns the days of the month of its dates and its deadlines, and whether one may be unread.
fn dating_of(path: Str) -> (List<Int>, List<Int>, Bool) {
  name = read_path(path).last() else panic("a path has a name")
  (
    name.dates.map(date => Int(date.day)),
    name.deadlines.map(date => Int(date.day)),
    name.has_unread_deadline,
  )
}

test dating_of {
  "hw1-due-Fri-2026-10-09-2"                        => ([], [9], false)
  "hw1-due-5pm-2026-10-09"                          => ([9], [], true)
  "hw1-due-2026-10-09-late-Oct-30"                  => ([], [9], true)
  "hw1-late-submissions-by-2026-10-09"              => ([9], [], true)
  "hw1-late-questions-2026-10-09"                   => ([9], [], false)
  "hw1/extension-2"                                 => ([], [], true)
  "HWDue-2026-10-09"                                => ([], [9], false)
  "HWDue-Oct-30"                                    => ([], [], false)
  "week1/extension-2"                               => ([], [], true)
  "week1/field-extension-2"                         => ([], [], false)
  "week1/questions-late-30-10"                      => ([], [], true)
  "week1/questions-late-2026-10-09-from-2026-10-05" => ([5, 9], [], true)
  "week1/the-late-19th-century-2026-10-09"          => ([9], [], true)
  "week1/late-questions-2026-10-09"                 => ([9], [], false)
  "week1/lecture-late-2026-10-09"                   => ([9], [], false)
  "week1/exam-lecture-late-2026-10-09"              => ([9], [], true)
}
