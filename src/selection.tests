import ./helpers { spring_text }
import ./setup

fn selector(lines: Str, old_timings: Map<Text, Timing>? = none) -> Selector {
  Selector { choices: setup.parse(spring_text(lines)).choices, old_timings }
}

fn with_tutorials(paths: [Str], lines: Str = "") -> Selector {
  var found = selector(lines)
  found.find_tutorials(paths.map(path => Entry { path }))
  found
}

fn Selector.judge_alone(self, entry: Entry) -> Verdict { @judge(entry, @deep_patterns([entry])) }

fn verdict(path: Str, lines: Str = "") -> Verdict { selector(lines).judge_alone(Entry { path }) }

fn Verdict.summary(self) -> Text {
  match self {
    :accept(file) => "accept {file.label.role}"
    :enter => "enter"
    :leave_out(text) => "leave out: {text}"
    :ask(text) => "ask: {text}"
  }
}

fn is_handed_out(path: Str) -> Bool {
  verdict(path, "include *") is :accept(file) and file.label.role is not :solution
}

// What's never copied

test "students' work can't be included, and its folder isn't entered" {
  lines = each("", "include *", "include submissions/hw1.pdf")
  expect verdict("submissions/hw1.pdf", lines) is :leave_out("students' work")
  expect not selector(lines).should_enter("hw1/submissions")
  expect selector(lines).should_enter("hw1")
}

test "student/ holds the lecturer's files only if we made it" {
  entry = Entry { path: "student/hw1.pdf" }
  expect selector("").judge_alone(entry) is :leave_out("students' work")
  expect selector("", old_timings: Map<Text, Timing>()).judge_alone(entry) is :accept(file)
    and file.own.path == "hw1.pdf"
    and file.source() == entry.path
}

test "a lecture whose title looks like students' work is neither copied nor quietly lost" {
  path = each("2026-10-19-lecture-paper-submission.pdf", "week5-2026-10-19-paper-submission/")
  expect verdict(path, each("", "include *")) is :ask(_)
  expect verdict(path, "exclude *paper*") is :leave_out(_)
  expect verdict("week5-2026-10-19/submissions/") is :leave_out("students' work")
}

test "hidden files and links are left out" {
  expect verdict("hw1/.git/", "include *") is :leave_out("hidden")
  expect selector("include *").judge_alone(Entry { path: "hw1.pdf", is_special: true })
    is :leave_out(_)
}

test "a name that can't go on a line of the schedule is refused" {
  expect verdict(each("hw1\n.pdf", " hw1.pdf", "hw1 "), "include *") is :ask(_)
}

// Including and excluding

test "a file that's in doubt needs a choice, and excluding it wins" {
  expect verdict("hw1-trees.pdf") is :ask(_)
  expect verdict("hw1-trees.pdf", "include *trees*") is :accept(_)
  expect verdict("hw1-trees.pdf", "exclude hw1*\ninclude *trees*") is :leave_out("excluded")
}

test "other files are only copied if they're included" {
  expect verdict("syllabus.pdf") is :leave_out(_)
  expect verdict("syllabus.pdf", "include syllabus.pdf") is :accept(_)
}

table Spot   | folder: Str    | is_at_top: Bool {
  top        | ""             | true
  private    | "private/"     | true
  public     | "public/"      | true
  student    | "student/"     | true
  deeper     | "alice/"       | false
  deepest    | "hw1/bob/"     | false
  shelved    | "private/zoe/" | false
  like_shelf | "hw1/private/" | false
}

// Each spot has a file of that name. This returns the spots whose files the lines let in.
fn accepted(spots: [Spot], name: Str, lines: Str) -> List<Spot> {
  entries = spots.map(spot => Entry { path: spot.folder + name })
  files = selector(lines, old_timings: Map<Text, Timing>()).select(entries).files
  spots.filter(spot => files.any(file => file.source() == spot.folder + name))
}

test "a file's name only includes deeper files if there's none at the top" (spots: List<Spot>) {
  (name, written) = each(("hw1-heaps.pdf", "hw1-heaps.pdf"), ("hw1 [old].pdf", `hw1 \[old].pdf`))
  at_top = spots.filter(spot => spot.is_at_top)
  expect accepted(spots, name, "include {written}")
    == if at_top.is_empty() { spots } else { at_top }

  // Other patterns reach any folder, and so does a name that's excluded.
  for pattern in ["hw1*.pdf", "**/{written}"] {
    expect accepted(spots, name, "include {written}\ninclude {pattern}") == spots
  }

  expect accepted(spots, name, "include *\nexclude {written}") == []
}

// Doubts that only a whole path settles

test "a pattern doesn't vouch for marked work that has a week and a date" {
  path = each("week4-2026-10-26-grades.csv", "week3-2026-10-19-marked/alice.pdf")
  expect verdict(path, each("include *", "include week*")) is :ask(_)
  expect verdict(path, "include {path}") is :accept(_)
}

test "what may be an answer key isn't handed out without a question" {
  path = each(
    "week2/key.pdf",
    "week2/questions-solved.pdf",
    "questions-due-2026-10-20-key.pdf",
    "week2-2026-10-12-sheet-key.pdf",
    "lectures/2026-10-12/tutorial-key.pdf",
    "week2-2026-10-12-lecture-trees-solutions.pdf",
    "week2-2026-10-12-public-key-ciphers.pdf",
    "week2-2026-10-12-sheet-worked.pdf",
    "hw1.key",
  )
  expect verdict(path, each("", "include *")) is :ask(_)
  expect verdict(path, "include {path}") is :accept(_)
}

test "a lecture needs its whole path, wherever and however that has key or solved" {
  word = each("key", "Key", "KEY", "solved", "Solved", "SOLVED")
  path = each(
    "week2-2026-10-14-tutorial-*.pdf",
    "week2-2026-10-14-tutorial3*2.pdf",
    "*_tutorial_w2_20261014.key",
    "week2-2026-10-14-tutorial.*.pdf",
    "lecture-*-2026-10-14",
    "Week 2 tutorial (*)/2026-10-14.pdf",
    "L05-2026-10-14-*/code/main.py",
    "*/lectures/2026-10-14-trees.pdf",
  ).replace("*", word)
  expect verdict(path, each("", "include *")) is :ask(text)
    and text.starts_with("\"{word.lower_ascii()}\" may mean a solution")
  expect verdict(path, "include {path}") is :accept(file) and file.label.role is :lecture
}

test "a lecture's title may have model or worked, and its slides may be in Keynote" {
  title = each("worked-examples.pdf", "lecture-data-model.pdf", "trees.key")
  expect verdict("week2-2026-10-12-{title}") is :accept(_)
}

test "a sheet or a solution with a word for an exam needs its whole path" {
  word = each("exam", "Exams", "MIDTERM", "quiz", "quizzes")
  (shape, noun) = each(
    ("week3/*-problems.pdf", "assignment"),
    ("lab2-*-for-midterm.pdf", "assignment"),
    ("lab-*/week2/data.csv", "assignment"),
    ("lecture-*-review/hw1.pdf", "assignment"),
    ("hw1-*-key.pdf", "solution"),
    ("solutions/*-exercise1.pdf", "solution"),
  )
  path = shape.replace("*", word)
  text = "\"{word.lower_ascii()}\" may mean an exam; "
    + "rename or exclude it, or include its whole path if it's just your {noun}"
  expect verdict(path, each("", "include *")).summary() == "ask: {text}"
  expect verdict(path, "include {path}") is :accept(_)
}

test "capitals and hyphens don't turn students' work or a solution into a lecture" {
  title = each("GradeBook", "hand-ins", "TAGrades", "MarkScheme", "HWKey", "samplesolutions")
  expect not is_handed_out("week2-2026-10-12-{title}.zip")
}

const telling_terms: List<Text> = [
  "grade book", "hand in", "hand ins", "handed in", "turn it in", "student work", "mark scheme",
  "mark schemes", "answer key", "hw key", "lab solved", "model answers", "sample solutions",
  "tutorial answers", "grades", "marks", "feedback", "solutions", "sols",
]

test "a telling term is seen however its parts are joined, and whatever comes before it" {
  term = telling_terms[each(0..telling_terms.size)]
  small = term.words().map(word => "{word}")
  capitalized = small.map(word => word[..1].upper_ascii() + word[1..])
  capitals = small.map(word => word.upper_ascii())
  for joiner in ["", "-", "_", " "] {
    for written in [
      small.join(joiner),
      capitals.join(joiner),
      capitalized.join(joiner),
      "CS{capitalized.join(joiner)}",
      "Final{capitalized.join(joiner)}",
    ] {
      paths = ["week2-2026-10-12-{written}.zip", "hw1/{written}/a.pdf", "week2/{written}2.pdf"]
      expect paths.filter(path => is_handed_out(path)) == []
    }
  }
}

// Tutorials

test "a tutorial's file is judged just as an assignment's is" {
  start = each("", "private/", "week1/", "week1-2026-10-08-")
  for end in [
    ".pdf", ".key", "-key.pdf", "-worked.pdf", "-alice.pdf", "-alice-answers.pdf", "-feedback.pdf",
    "marks.csv", "-submission.pdf", "-due-Oct-30.pdf", "/", "-marked/", "/model.py",
  ] {
    (path, like) = ("{start}seminar{end}", "{start}hw{end}")
    for lines in ["", "include *", "include {path}\ninclude {like}"] {
      expect with_tutorials([path], lines).judge_alone(Entry { path }).summary()
        == verdict(like, lines).summary().replace("assignment", "tutorial")
    }
  }
}

const two_tutorials: List<Str> = [
  "week1-2026-10-08-tutorial1.pdf", "tutorial1-key.pdf", "week1-seminar-answers.pdf",
  "2026-10-08-tutorial-answers.pdf", "week2-tutorial2.pdf", "week1-tutorial2-key.pdf",
]

test "a deadline on any of a tutorial's files has them all read as usual, unless it's excluded" {
  notice = each(
    "tutorial1-due-2026-10-15.pdf",
    "seminar1-late-2026-10-15.pdf",
    "week1-tutorial-key-due-2026-10-15.pdf",
    "tutorial1-due-2026-10-15-marked.pdf",
    "tutorial1/submissions-due-2026-10-15/",
  )
  paths = two_tutorials + [notice]
  expect with_tutorials(paths).tutorial_paths == Set.of(two_tutorials[4..].map(path => "{path}"))
  expect with_tutorials(paths, "exclude {notice}").tutorial_paths.size == two_tutorials.size
}

test "an assignment's deadline isn't that of the tutorial that it's filed under" {
  paths = two_tutorials + ["tutorial1/hw1-due-2026-10-15.pdf"]
  expect with_tutorials(paths).tutorial_paths == Set.of(two_tutorials.map(path => "{path}"))
}

test "a deadline for several tutorials counts for each of them" {
  notice = "{each("tutorial1-2", "tutorial1-seminar2", "tutorials0-to-3")}-due-2026-10-30.pdf"
  paths = two_tutorials + [notice[..], "tutorial4.pdf"]
  expect with_tutorials(paths).tutorial_paths.keys() == ["tutorial4.pdf"]
}
