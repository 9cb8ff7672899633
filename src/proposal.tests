import ./drawn_course { Draw, DrawnCourse }
import ./expectations
import ./helpers { day }
import ./schedule
import ./stages { proposal_for, subjects }

// Warnings

test "a dropped lecture's files are listed, and so is the work that may miss it" {
  paths: List<Str> = [
    "week1-2026-10-05.pdf", "week2-2026-10-12-optional.pdf", "2026-10-05-hw1-due-2026-10-09.pdf",
    "2026-10-06-project1-due-2026-10-30.pdf", "2026-10-13-hw2-due-2026-10-16.pdf",
    "2026-10-19-hw3-due-2026-10-23.pdf",
  ]
  proposed = proposal_for(paths, "holiday 2027-01-13 to 2027-02-05\nlast-deadline 2027-06-01")
  expect subjects(proposed.left_out) == ["week2-2026-10-12-optional.pdf"]
  expect subjects(proposed.warnings) == ["project1", "hw2"]
  expect proposed.problems.is_empty()
}

test "a missing deadline and calendar lines that do nothing are pointed out" {
  proposed =
    proposal_for(["week1-2026-10-05.pdf", "week1-hw1.pdf"], "exclude alcie\nholiday 2026-01-14")
  expect subjects(proposed.warnings) == ["hw1", "alcie", "2026-01-14"]
}

test "each renamed copy that still has an old date gets one warning, after the others" {
  folder = each("week1", "week1-2026-10-05", "week1-2026-10-06", "week1-2026-10-05-to-2026-10-09")
  name = each(
    "notes.pdf",
    "2026-10-07-reading.pdf",
    "2026-10-07-reading-for-2026-03-01.pdf",
    "2026-10-08-hw1-hints.pdf",
    "hw1-late-2026-10-15.pdf",
    "2026-08-01-hw1-solution-2026-10-14.pdf",
  )
  held = "2026-09-01-timetable.md"
  paths: List<Text> = [
    "week1-2026-10-05.pdf",
    "week1-2026-10-06-hw1-due-2026-10-13.pdf",
    "{folder}/{name}",
    "week2-2026-10-13-crash-of-2026-02-02.pdf",
    held,
  ]
  proposed = proposal_for(paths.map(path => path[..]), "include {held}\nexclude alcie")
  expect proposed.problems == []

  // Every new date is in 2027.
  renamed = proposed.plan.copies().map(each => each.item.path).filter(path => path != held)
  expect proposed.warnings[0].subject == "alcie"
  expect proposed.warnings[1..] == renamed.filter_map(path => {
    at = try path.find_bytes("2026-")
    text = "{path[at..at + 10]} wasn't changed; rename it if that's last term's date"
    Remark { subject: path, text }
  })
}

test "a date that's rewritten as the same day gets no warning" {
  paths: List<Str> = ["week1-2027-01-12.pdf", "2027-01-12-hw1-due-2027-01-15.pdf"]
  proposed = proposal_for(paths)
  expect proposed.plan.copies().all(each => each.item.path == each.file.source())
  expect proposed.warnings == []
}

// Problems

test "problems from every stage are gathered" {
  proposed = proposal_for(["hw1-alice.pdf", "hw2.pdf", "2026-01-01-hw3-due-2026-12-01.pdf"])
  expect subjects(proposed.problems) == ["hw1-alice.pdf", "hw2.pdf", "hw3", "lectures"]
}

test "a tutorial's warnings and problems take their places among the others" {
  paths: List<Str> = [
    "week1-2026-10-05.pdf", "week2-2026-10-12-optional.pdf", "2026-10-09-tutorial1.pdf",
    "2026-10-10-tutorial2-hints.pdf", "2026-10-12-tutorial2.pdf", "2026-10-13-tutorial3.pdf",
    "2026-10-14-tutorial4.pdf", "2026-10-01/2026-10-06-hw1-due-2026-12-30.pdf",
  ]
  holidays = ["01-14", "01-26", "01-28", "02-02", "02-04"].map(date => "holiday 2027-{date}\n")
  proposed = proposal_for(paths, "{holidays.join("")}tutorials Fri\nexclude alcie")
  expect subjects(proposed.warnings).map(subject => "{subject.first_bytes(10)}")
    == ["hw1", "tutorial2", "alcie", "2026-10-10", "2026-10-01"]
  expect subjects(proposed.problems) == ["hw1", "tutorial of 2026-10-14"]
  expect subjects(proposed.left_out) == [paths[1]]
}

test "misfits keep their places among the other problems" {
  paths: List<Str> = [
    "2026-10-05-hw1-due-2026-12-30.pdf", "hw1-key.pdf", "hw1-marked-late-2026-12-31.pdf",
    "private/hw1", "hw1/code.py", "public/hw1/code.py", "2026-10-08-tutorial1.pdf",
  ]
  proposed = proposal_for(paths, "tutorials Fri", "term 2027-01-11 to 2027-01-14\ndays Tue\n")
  expect proposed.problems.map(problem => (problem.subject, "{problem.text.first_bytes(12)}")) == [
    ("hw1", "it would run"),
    ("hw1/code.py", "hw1/code.py "),
    ("hw1", "private/hw1 "),
    ("hw1-marked-late-2026-12-31.pdf", "hw1-key.pdf "),
    ("lectures", "none were fo"),
    ("tutorial of 2026-10-08", "a group has "),
  ]
}

test "a file can't take a folder's name" {
  proposed = proposal_for(["week1-2026-10-05.pdf", "private/hw1", "hw1/due-2026-10-13.pdf"])
  expect subjects(proposed.problems) == ["hw1"]
}

// No lecture is lost without a question

test "two lectures in a dated week's folder aren't quietly made one" {
  paths: List<Str> = ["week1-2026-10-05/2026-10-06-a.pdf", "week1-2026-10-05/2026-10-08-b.pdf"]
  expect subjects(proposal_for(paths).problems) == [paths[0], paths[1], "lectures"]
}

test "wherever lectures are filed, each gets a day of its own or the lecturer is asked" {
  folder = each(
    "week1",
    "lectures",
    "Week 1 (2026-10-05)",
    "week1-2026-10-05-to-2026-10-09",
    "2026-09-28 Algorithms/lectures",
    "lectures-2026-12-20",
  )
  paths: List<Text> = ["{folder}/2026-10-05-intro.pdf", "{folder}/2026-10-08-lists.pdf"]
  proposed = proposal_for(paths.map(path => path[..]), each("", "include *"))
  if proposed.problems.is_empty() {
    expect proposed.plan.copies().map(each => "{each.item.path.cut_last('/').1 else ""}")
      == ["2027-01-12-intro.pdf", "2027-01-14-lists.pdf"]
  } else {
    expect folder.contains("2026") and subjects(proposed.problems).has(paths[1])
  }
}

test "a lecture's own folder may have files with other dates" {
  path = each("L05-2026-10-05/notes-2026-10-06.pdf", "week1-2026-10-05/data-2019-01-01.csv")
  expect proposal_for([path]).problems == []
}

test "a revision lecture isn't left out for having an exam in its title" {
  review = "lectures/2026-10-21-midterm-review.pdf"
  expect subjects(proposal_for(["lectures/2026-10-19-trees.pdf", review]).problems) == [review]
}

test "whatever a lecture's title, it's copied or the lecturer is asked" {
  place = each("week3-", "Week 3/", "lectures/", "slides/", "lecture-", "L05/", "class-")
  for word in "exam midterm quiz project reading solutions feedback submission late due".words() {
    for title in ["{word}", "{word}-review", "after-the-{word}"] {
      path = "{place}2026-10-21-{title}.pdf"
      proposed = proposal_for(["week3-2026-10-19-trees.pdf", path[..]])
      expect subjects(proposed.left_out) == []
    }
  }
}

test "a dated file only goes without a day if the lecturer has chosen that" {
  date = each("2026-10-22", "2026_10_22", "2026.10.22", "20261022")
  shape = each("*", "*-graphs.pdf", "Graphs*.pdf", "*/a.md", "talks/*/code/a.py", "quiz-due-*.pdf")
  path = each("", "private/") + shape.replace("*", date)
  paths = ["week1-2026-10-05.pdf", path[..]]
  for lines in ["", "include *"] {
    expect subjects(proposal_for(paths, lines).problems) == [path]
  }

  included = proposal_for(paths, "include {path}")
  expect included.problems == [] and included.plan.held.map(each => each.file.source()) == [path]
  excluded = proposal_for(paths, "exclude {path}")
  expect excluded.problems == [] and subjects(excluded.left_out) == [path]
}

// Whole courses

test "what README.md says to do about each misread name works" {
  feedback = "week3-2026-10-21-lecture-project-feedback.pdf"
  paths: List<Str> = [
    "week2-2026-10-12-alice.pdf",
    feedback,
    "week5-2026-11-02-java-optional.pdf",
    "hw1/due-2026-10-30.pdf",
    "hw1/starter.py",
  ]
  proposed = proposal_for(paths, "exclude *alice*\ninclude {feedback}\nrequired 2026-11-02")
  expect proposed.problems == [] and subjects(proposed.left_out) == [paths[0]]
  expect proposed.plan.lectures.map(lecture => lecture.was.is_optional) == [false, false]
  expect proposed.plan.assignments[0].copies.count(each => each.item.timing is :sheet(_, _)) == 2
}

test "what README.md says to do about each solution that would be early works" {
  (solution, others) = each(
    ("week2/project1-solutions.pdf", "week2/project1-due-2026-10-30.pdf week1/project1-brief.pdf"),
    ("hw1-solution.sol2", "week1/hw1-due-2026-10-30.pdf"),
    ("week1-2026-10-05-solved-hw1.pdf", "week1/hw1-due-2026-10-30.pdf"),
    ("hw1-solutions-v2.pdf", "week1/hw1-due-2026-10-30.pdf"),
    ("week1/tutorial1-2026-10-05-solution.pdf", "week1/tutorial1-due-2026-10-30.pdf"),
  )
  paths = ["week1-2026-10-05.pdf", "week2/lab1-due-2026-10-14.pdf", "hw1.sol~", solution]
  lines = "tutorials Fri\nlast-deadline 2027-06-01\ninclude *tutorial*\nexclude *~"
  proposed = proposal_for(others.words().list() + paths, lines)
  expect proposed.problems == [] and subjects(proposed.left_out) == ["hw1.sol~"]

  // Its work is handed out on 12 January, and students had 25 days for it.
  copied = try proposed.plan.copies().first_where(each => each.file.source() == solution)
  expect copied.item.timing is :solution(_, out) and out > day("2027-02-06")
}

test "a course that's named in any style keeps the rules" (draw: Draw) {
  drawn = DrawnCourse(draw)
  proposed =
    proposal_for(drawn.paths.sorted().map(path => path[..]), calendar: drawn.calendar_text())
  shortfall = max(-expectations.spare_days(drawn), 0)
  problems = subjects(proposed.problems)
  expect problems.count(subject => subject.starts_with("lecture of ")) == shortfall
  expect problems.filter(subject => not subject.starts_with("lecture of ")) == drawn.lookalikes()
  if shortfall == 0 {
    expectations.expect_rules(drawn, schedule.parse(proposed.plan.schedule().text()))
  }
}
