// Works out from a file's path what part it plays in the course.
import time { Date }
import ./words { Name, Vocabulary, Word }

pub type Role =
  | lecture
  | material  // This goes with a lecture, but doesn't show that there was one.
  | sheet     // This is handed out as part of an assignment or a tutorial.
  | solution
  | other

pub data Label {
  role: Role,
  is_tutorial: Bool,
  week: Int?,
  date: Date?,
  deadlines: List<Date>,
  has_unread_deadline: Bool,
  is_extension: Bool,  // It has a late deadline, and not the first one.
  // The day of the lecture that this file is from. A solution that was shown in one has it too.
  taught_on: Date?,
  is_filed_as_lecture: Bool,  // Its title may still give it another role.
  lecture_number: Int?,
  is_optional: Bool,
  // These name an assignment, as "hw" and 3 do.
  kind: Text?,
  number: Int?,
  names_several: Bool,
  kinds: List<Text>,  // Every kind of work that the path names, where `kind` is just one.
}

pub fn Label.of(path: Str, vocabulary: Vocabulary = :usual) -> Label {
  claim if vocabulary is :usual { result.role == role_at(path) }
  claim if result.role is :lecture { result.taught_on is not none }

  // A path with words for both an assignment and a solution is never a sheet or a lecture.
  claim if names_a_solution(words.read_path(path, vocabulary)) { result.role is :solution | :other }
  claim if result.is_optional {
    words.read_path(path, vocabulary).any(name => name.words.any(word => word.text == "optional"))
  }

  names = words.read_path(path, vocabulary)

  // Tutorials are a kind whatever the calendar says, so the path may have to be read again.
  if vocabulary is :usual and words.may_name_tutorial(path) {
    Label.of_names(names, vocabulary, as_tutorial: words.read_path(path, :tutorial))
  } else {
    Label.of_names(names, vocabulary, as_tutorial: names)
  }
}

// This is for a path that has already been read, both in its own vocabulary and as a tutorial's.
pub fn Label.of_names(names: [Name], vocabulary: Vocabulary, as_tutorial: [Name]) -> Label {
  claim result.role == role_of(names)
  claim if result.role is :lecture { result.taught_on is not none }
  claim if result.is_optional {
    names.any(name => name.words.any(word => word.text == "optional"))
  }

  all_words = names.flat_map(name => name.words)
  dates = names.flat_map(name => name.dates)
  role = role_of(names)
  assignment = assignment_word(all_words)
  Label {
    role,
    is_tutorial: vocabulary is :tutorial,
    week: names.filter_map(name => name.week).first(),
    // A lecture's title may have a date in it, and an assignment's folder has its first date.
    date: match role {
      _ if vocabulary is :tutorial => dates.max()
      :sheet | :solution => dates.last()
      else => dates.first()
    },
    deadlines: names.flat_map(name => name.deadlines),
    has_unread_deadline: names.any(name => name.has_unread_deadline),
    is_extension: names.any(name => name.has_unread_deadline or not name.deadlines.is_empty())
      and is_only_late(all_words),
    taught_on: if role is :lecture {
      dates.first()
    } else {
      names.filter(name => name.is_lecture()).flat_map(name => name.dates).first()
    },
    is_filed_as_lecture: is_filed_as_lecture(names),
    lecture_number: all_words
      .filter(word => word.meaning is :lecture)
      .filter_map(word => word.number)
      .first(),
    is_optional: names.any(is_marked_optional),
    kind: if assignment is some(word) { kind_of(word) } else { none },
    number: assignment?.number,
    // A solution with no number is matched by its week.
    names_several: names_several_assignments(all_words)
      or (role is :solution and assignment?.number is none and names_several_weeks(names)),
    kinds: as_tutorial.flat_map(name => name.words.filter_map(kind_of)),
  }
}

spec fn names_a_solution(names: [Name]) -> Bool {
  names.any(name => name.words.any(word => word.meaning is :assignment(_)))
    and names.any(name => name.words.any(word => words.says_solution(word.text)))
}

// This is quicker than making the path's whole label.
pub fn role_at(path: Str) -> Role { role_of(words.read_path(path)) }

pub fn role_of(names: [Name]) -> Role {
  has_week = names.any(name => name.week is not none)
  has_date = names.any(name => not name.dates.is_empty())
  if names.any(
    name => name.says(:exam) and not name.is_lecture() and not mentions_assignment(name)
  ) {
    :other
  } else if is_solution(names) {
    :solution
  } else if names.any(is_sheet) {
    :sheet
  } else if has_date and names.any(name => name.says(:reading) and not name.is_lecture()) {
    :material
  } else if is_filed_as_lecture(names) {
    :lecture
  } else if has_week or names.any(name => name.is_lecture()) {
    :material
  } else {
    :other
  }
}

fn is_filed_as_lecture(names: [Name]) -> Bool {
  names.any(name => not name.dates.is_empty())
    and names.any(name => name.week is not none or name.is_lecture() or name.says(:slides))
}

fn mentions_assignment(name: Name) -> Bool {
  name.words.any(word => word.meaning is :assignment(_))
}

fn is_sheet(name: Name) -> Bool {
  not name.deadlines.is_empty() or (mentions_assignment(name) and not name.is_lecture())
}

// That's true of resit-DATE and late-deadline-DATE, and not of due-DATE-late-DATE.
fn is_only_late(all_words: [Word]) -> Bool {
  at = all_words.find_where(word => word.meaning is :deadline) else return true
  at > 0 and all_words[at - 1].meaning is :late
}

// In lecture-series-solutions, the word is part of a title. In lecture-solutions and
// lecture-hw1-solutions it isn't.
fn is_solution(names: [Name]) -> Bool {
  if names.any(mentions_assignment) {
    names.any(name => name.says(:solution) or name.says(:solution_of_assignment))
  } else {
    names.any(name => name.says(:solution) and not (name.is_lecture() and name.says(:unknown)))
  }
}

// The first numbered word names the assignment, so assignments/hw1/exercise2.pdf is part of hw1.
fn assignment_word(all_words: [Word]) -> Word? {
  named = all_words.filter(word => word.meaning is :assignment(_))
  named.first_where(word => word.number is not none)
    else all_words.first_where(word => word.meaning is :solution and word.number is not none)
    else named.last()
}

fn kind_of(word: Word) -> Text? {
  if word.meaning is :assignment(kind) { kind } else { none }
}

fn names_several_weeks(names: [Name]) -> Bool {
  names.any(name => name.has_more_weeks) or Set.of(names.filter_map(name => name.week)).size > 1
}

// That's true of hw1-hw2, hw-and-lab, hw1-2 and hw1-to-3, but hw1-exercise2 is just part of hw1.
fn names_several_assignments(all_words: [Word]) -> Bool {
  first = assignment_word(all_words) else return false
  for at, word in all_words {
    if word.meaning is :assignment(_)
        and all_words.get(at + 1)?.text == "and"
        and all_words.get(at + 2)?.meaning is some(:assignment(_)) {
      return true
    }

    if word.number is none or word.meaning is not :assignment(_) | :solution { continue }
    if all_words.get(at + 1) is some(next) and continues_list(next) { return true }

    is_part = word.meaning is :assignment("exercise") | :solution and word.meaning != first.meaning
    if not is_part and (word.meaning, word.number) != (first.meaning, first.number) { return true }
  }

  false
}

// Returns whether a path that names several assignments may mean this one.
pub fn may_cover(path: Str, kind: Str, number: Int, vocabulary: Vocabulary = :usual) -> Bool {
  (kinds, numbers) = covered_by(path, vocabulary)
  (kinds.is_empty() or kinds.has(kind)) and numbers.has(number)
}

// Returns the kinds and the numbers that such a path may mean. Its numbers are taken as a range,
// since hw1-3 may include hw2.
pub fn covered_by(path: Str, vocabulary: Vocabulary) -> (List<Text>, List<Int>) {
  var kinds = List<Text>(), numbers = List<Int>()
  for word in words.read_path(path, vocabulary).flat_map(name => name.words) {
    if word.meaning is :assignment(named) { kinds.push(named) }
    if word.meaning is not :assignment(_) | :solution and not continues_list(word) { continue }
    if (word.number else word.text.to_int()) is some(named) { numbers.push(named) }
  }

  (some(first), some(last)) = (numbers.min(), numbers.max()) else return (kinds, [])
  (kinds, List.filled_by(last - first + 1, at => first + at))
}

fn continues_list(word: Word) -> Bool {
  (word.text.size <= 2 and word.text.to_int() is not none)
    or (words.joins_list(word.text) and word.number is not none)
}

// The word has to begin or end the title, and can't be about some part of the lecture.
fn is_marked_optional(name: Name) -> Bool {
  title = name.words.filter(word => word.meaning is not :lecture | :slides)
  is_at_an_end =
    title.first()?.meaning is some(:optional) or title.last()?.meaning is some(:optional)
  is_at_an_end and not title.any(word => word.meaning is :negation | :reading | :assignment(_))
}
