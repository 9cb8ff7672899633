// Takes a list of paths through the stages of a rollover, with no disk. Each helper's calendar is
// `spring_text` unless another is given, and `lines` are added to its end.
import ./course { Course }
import ./helpers { spring_text }
import ./plan { Plan }
import ./proposal { Proposal }
import ./selection { Entry, Remark, Selection }
import ./setup { Setup }

fn choose(paths: [Str], given: Setup) -> (List<Entry>, Selection) {
  selection.choose(given, old_timings: none, list: _ => paths.map(path => Entry { path }))
}

// None of the files may be in doubt.
pub fn course_of(paths: [Str], lines: Str = "", calendar: Str = spring_text()) -> Course {
  given = setup.parse(calendar + lines)
  (_, selected) = choose(paths, given)
  expect selected.problems == []
  course.infer(selected.files, given.choices)
}

pub fn course_with_group(paths: [Str], lines: Str = "") -> Course {
  course_of(paths, "tutorials Fri\n{lines}")
}

// None of the files may be in doubt, or be without a place in the course.
pub fn plan_for(paths: [Text], lines: Str = "", calendar: Str = spring_text()) -> Plan {
  last_term = course_of(paths.map(path => path[..]), lines, calendar)
  expect last_term.problems == []
  Plan(last_term, setup.parse(calendar + lines).calendar)
}

pub fn proposal_for(paths: [Str], lines: Str = "", calendar: Str = spring_text()) -> Proposal {
  given = setup.parse(calendar + lines)
  (entries, selected) = choose(paths, given)
  Proposal(entries, selected, given)
}

pub fn subjects(remarks: [Remark]) -> List<Text> { remarks.map(remark => remark.subject) }
