// A `hold` line names no assignment or tutorial, so this goes by the file's own name.
import ./label
import ./schedule { Item }
import ./tutorial_names
import ./words { Vocabulary }

// Returns the numbered work that a path is named for, as the schedule calls it: hw1, or tutorial2.
pub fn work_named(path: Str) -> List<Text> {
  named = tutorial_names.label_of_any(path)
  if named.names_several {
    vocabulary: Vocabulary = if named.is_tutorial { :tutorial } else { :usual }
    (kinds, numbers) = label.covered_by(path, vocabulary)
    return kinds.flat_map(kind => numbers.map(number => "{kind}{number}"))
  }

  match (named.kind, named.number) {
    (some(kind), some(number)) => ["{kind}{number}"]
    (none, some(number)) if named.is_tutorial => ["tutorial{number}"]
    else => []
  }
}

pub fn is_numbered_sheet(path: Str) -> Bool {
  named = tutorial_names.label_of_any(path)
  named.role is :sheet and named.number is not none
}

// The sheets that have `hold` lines and are still in private/.
pub type HeldSheets { pub readonly paths: List<Text>, first_by_work: Map<Text, Text> }
  claim every path in @paths {
    every work in work_named(path) { @first_by_work.has(work) }
  }
  claim every work, path in @first_by_work { @paths.has(path) and work_named(path).has(work) }

pub spec fn HeldSheets.have_one_for(self, work: Text) -> Bool {
  any path in @paths { work_named(path).has(work) }
}

pub fn HeldSheets.new(paths: [Text]) -> HeldSheets {
  claim result.paths == paths

  var first_by_work = Map<Text, Text>()
  for path in reverse paths {
    for work in work_named(path) { first_by_work[work] = path }
  }

  HeldSheets { paths: copy paths, first_by_work }
}

// Returns a sheet that keeps this solution private. The solution's own name counts too, since its
// line calls a tutorial with a deadline by a name such as assignment-2027-01-11.
pub fn HeldSheets.awaited_by(self, item: Item) -> Text? {
  claim if result is none and item.timing is :solution(name, _) { not @have_one_for(name) }

  // Nothing else is kept back.
  claim if result is not none {
    item.timing is :solution(name, _)
      and (@have_one_for(name) or any work in work_named(item.path) { @have_one_for(work) })
  }

  :solution(assignment, _) = item.timing else return none
  if @first_by_work.is_empty() { return none }
  for work in [assignment] + work_named(item.path) {
    if @first_by_work.get(work) is some(sheet) { return sheet }
  }

  none
}
