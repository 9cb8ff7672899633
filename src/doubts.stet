// Finds the doubts about a file that are too costly for a pattern such as `include *` to settle.
import time { Date, days_between }
import ./label { Label, Role }
import ./ownership
import ./words { Meaning, Name, Vocabulary, Word }

// Returns what may be wrong with the file, in words for the lecturer.
pub fn serious(path: Str, vocabulary: Vocabulary) -> Text? {
  claim if needs_whole_path(words.read_path(path, vocabulary), Label.of(path, vocabulary).role) {
    result is not none
  }

  names = words.read_path(path, vocabulary)
  label = Label.of(path, vocabulary)
  if secret_word(names, label.role) is some(word) {
    danger = if word.meaning is :marking | :submission { "students' work" } else { "a solution" }
    return "\"{word.text}\" may mean {danger}"
  }

  if label.role is :sheet and path.lower_ascii().ends_with(".key") {
    return "\".key\" may mean a solution"
  }

  if label.has_unread_deadline and label.role is not :other {
    return "it may have a deadline that isn't written like hw1-due-2026-10-13"
  }

  if label.role is :sheet | :solution and exam_word(names) is some(word) {
    return "\"{word.text}\" may mean an exam"
  }

  if label.role is :lecture and label.taught_on is some(day) and has_rival_date(names, day) {
    return "its date isn't its folder's, so it would be part of the lecture of {day}"
  }

  none
}

// A folder's date may be when its week or its term began, unless it's one numbered lecture's. A
// date that's more than a year away is taken for part of a title.
fn has_rival_date(names: [Name], taught_on: Date) -> Bool {
  dated = names.filter(name => not name.dates.is_empty())
  not dated[0].words.any(word => word.meaning is :lecture and word.number is not none)
    and dated[1..].any(name => 0 < days_between(taught_on, name.dates[0]).abs() <= 365)
}

fn exam_word(names: [Name]) -> Word? {
  names.flat_map(name => name.words).first_where(word => word.meaning is :exam)
}

fn secret_word(names: [Name], role: Role) -> Word? {
  claim if may_be_secret(names, role) { result is not none }

  for name in names {
    for word in name.words {
      may_be_topic = word.text is "model" | "worked" and has_title(name)
      if hints_at_secret(word.meaning, role, may_be_topic) { return word }
    }
  }

  none
}

table hints_at_secret(meaning: Meaning, role: Role, may_be_topic: Bool) -> Bool {
  :marking or :submission              | _                   | _    => true
  _                                    | :solution or :other | _    => false
  :solution_of_assignment              | :lecture            | true => false
  :solution or :solution_of_assignment | _                   | _    => true
  _                                    | _                   | _    => false
}

// That's true of 2026-10-12-relational-model, and not of 2026-10-12-sheet-model.
fn has_title(name: Name) -> Bool {
  name.is_lecture() or (ownership.may_have_title(name) and name.says(:unknown))
}

pub spec fn needs_whole_path(names: [Name], role: Role) -> Bool {
  may_be_secret(names, role)
    or (role is :sheet | :solution
      and names.any(name => name.words.any(word => words.says_exam(word.text))))
}

// It has a word for marked work, or it's to be handed out though it has a word for a solution.
spec fn may_be_secret(names: [Name], role: Role) -> Bool {
  names.any(name => name.words.any(word => words.says_marked(word.text)))
    or (role is :sheet | :material
      and names.any(name => name.words.any(word => words.says_solution(word.text))))
    or (role is :lecture
      and names.any(name => name.words.any(word => word.text is "key" | "solved")))
}
