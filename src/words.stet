// What the words in a file's name mean.
part words_deadlines

import time { Date }
import ./names { Token }

pub type Meaning =
  | lecture
  | slides
  | reading
  | assignment(kind: Text)
  | solution
  | solution_of_assignment  // A word such as "key", which may also be in a lecture's title.
  | deadline
  | late  // This marks a deadline too, but only in an assignment's path.
  | optional
  | negation
  | exam
  | submission
  | marking  // A word for students' work, which may also be in a lecture's title.
  | harmless
  | unknown

table meaning_of(word: Str, has_number: Bool) -> Meaning {
  "lecture" or "lectures" or "lect" or "lec" | _            => :lecture
  "l"                                       | true          => :lecture
  "slides" or "class" or "session"          | _             => :slides
  "reading" or "readings" or "handout" or "handouts" | _    => :reading
  "hw" or "homework" or "homeworks"         | _             => :assignment("hw")
  "assignment" or "assignments" or "assign" | _             => :assignment("assignment")
  "a"                                       | true          => :assignment("assignment")
  "pset" or "psets" or "problemset" or "problems" | _       => :assignment("pset")
  "ps"                                      | true          => :assignment("pset")
  "exercise" or "exercises"                 | _             => :assignment("exercise")
  "ex"                                      | true          => :assignment("exercise")
  "worksheet" or "worksheets"               | _             => :assignment("sheet")
  "sheet"                                   | true          => :assignment("sheet")
  "coursework" or "cw"                      | _             => :assignment("coursework")
  "lab" or "labs"                           | _             => :assignment("lab")
  "project" or "projects"                   | _             => :assignment("project")
  "essay" or "essays"                       | _             => :assignment("essay")
  "solution" or "solutions" or "soln" or "solns" | _        => :solution
  "sol" or "sols" or "answer" or "answers" or "ans" | _     => :solution
  "answerkey" or "markscheme" or "markschemes" | _          => :solution
  "markingscheme" or "markingschemes"       | _             => :solution
  "key" or "model" or "worked" or "solved"  | _             => :solution_of_assignment
  "due" or "deadline"                       | _             => :deadline
  "late" or "extension" or "extended" or "resit" | _        => :late
  "optional"                                | _             => :optional
  "not" or "non"                            | _             => :negation
  "exam" or "exams" or "midterm" or "quiz" or "quizzes" | _ => :exam
  "submission" or "submissions" or "submitted" | _          => :submission
  "handin" or "handins" or "assignsubmission" | _           => :submission
  "turnitin" or "gradebook" or "roster"     | _             => :submission
  "student" or "students" or "feedback"     | _             => :marking
  "marked" or "marks" or "marking"          | _             => :marking
  "graded" or "grades" or "grading"         | _             => :marking
  "studentwork" or "hand-in" or "handedin"  | _             => :marking
  "notes" or "sheet" or "sheets" or "questions" | _         => :harmless
  "brief" or "instructions" or "hints" or "readme" | _      => :harmless
  "starter" or "template" or "code" or "data" or "tar" | _  => :harmless
  "materials" or "and" or "to" or "for" or "with" | _       => :harmless
  "part" or "v" or "q" or "unit"            | true          => :harmless
  _                                         | _             => :unknown
}

// A tutorial's path is read like an assignment's. In any other, "tutorial" is an unknown word.
pub type Vocabulary = usual | tutorial

fn Vocabulary.meaning_of(self, word: Str, has_number: Bool) -> Meaning {
  if self is :tutorial and word is "tutorial" | "tutorials" | "seminar" | "seminars" {
    :assignment("tutorial")
  } else {
    meaning_of(word, has_number)
  }
}

// If this is false, the path reads the same in both vocabularies.
pub fn may_name_tutorial(path: Str) -> Bool {
  small = path.lower_ascii()
  small.contains("tutorial") or small.contains("seminar")
}

// These are one word, even if a capital or a hyphen parts them. A title may have "hand in" in it,
// so that isn't taken as surely as "handin" is.
table joined(first: Str, second: Str) -> Str? {
  "problem"           | "set" or "sets"       => "problemset"
  "mark" or "marking" | "scheme" or "schemes" => "markscheme"
  "grade"             | "book"                => "gradebook"
  "hand" or "handed"  | "in" or "ins"         => "hand-in"
  "turn"              | "it"                  => "turnit"
  "turnit"            | "in"                  => "turnitin"
  _                   | _                     => none
}

// A word and the number that follows it, as in hw3.
pub type Word { pub readonly text: Text, pub readonly meaning: Meaning, pub readonly number: Int? }
  claim if says_handed_in(@text) { @meaning is :submission }
  claim if says_marked(@text) { @meaning is :submission | :marking }
  claim if says_solution(@text) { @meaning is :solution | :solution_of_assignment }
  claim if says_exam(@text) { @meaning is :exam }
  claim if @meaning is :optional { @text == "optional" }

// These four lists are the least that has to be recognized. They're kept apart from the table
// above, so that the proof fails if the table loses a word.
pub spec fn says_handed_in(word: Str) -> Bool {
  word is "submission" | "submissions" | "submitted" | "handin" | "handins" | "assignsubmission"
    | "turnitin" | "gradebook" | "roster"
}

pub spec fn says_marked(word: Str) -> Bool {
  word is "student" | "students" | "feedback" | "marked" | "marks" | "marking" | "graded" | "grades"
    | "grading"
}

pub spec fn says_solution(word: Str) -> Bool {
  word is "solution" | "solutions" | "soln" | "solns" | "sol" | "sols" | "answer" | "answers"
    | "ans" | "answerkey" | "markscheme" | "key" | "model" | "worked" | "solved"
}

pub spec fn says_exam(word: Str) -> Bool {
  word is "exam" | "exams" | "midterm" | "quiz" | "quizzes"
}

fn Word.new(text: Str, vocabulary: Vocabulary, number: Int? = none) -> Word {
  Word { text, meaning: vocabulary.meaning_of(text, number is not none), number }
}

// What one name in a path says, whether it's a folder's or the file's.
pub data Name {
  words: List<Word> = [],
  week: Int? = none,
  has_more_weeks: Bool = false,
  dates: List<Date> = [],
  deadlines: List<Date> = [],
  has_unread_deadline: Bool = false,  // It may give a deadline that isn't among those.
}

pub fn read_path(path: Str, vocabulary: Vocabulary = :usual) -> List<Name> {
  drafts = without_extension(path).split('/').map(text => read_name(text, vocabulary))
  is_coursework = drafts.any(draft => draft.name.shows_coursework())
  var found = List<Name>()
  for draft in take drafts { found.push(draft.finish(is_coursework)) }
  found
}

// An extension says nothing about a file's place in the course, unless it's like .sol or .marks.
fn without_extension(path: Str) -> Str {
  (stem, some(extension)) = path.cut_last('.') else return path
  is_extension = 1 <= extension.size <= 5 and extension[0].is_letter() and not extension.has('/')
  if is_extension and meaning_of(extension.lower_ascii(), false) is not :solution | :marking {
    stem
  } else {
    path
  }
}

// A name, apart from the dates that its cues take. What those are depends on the whole path.
type Draft { name: Name, cues: List<Cue> }

fn read_name(text: Str, vocabulary: Vocabulary) -> Draft {
  tokens = names.tokens(text)
  var name = Name { has_more_weeks: has_more_weeks(tokens) }, cues = List<Cue>()
  var previous = ""  // This is the word just before the token, if there's one.
  var next = 0
  while tokens.get(next) is some(token) {
    next += 1
    match token {
      :word(word) if joined(previous, word) is some(whole) =>
        name.replace_last_word(Word(whole, vocabulary))
      :word(word) => name.add_word(word, vocabulary, written_name: text)
      :number(digits) if previous != "" and digits.size <= 2 =>
        name.replace_last_word(Word(previous, vocabulary, digits.to_int()))
      :number(digits) => name.words.push(Word(digits, vocabulary))
      :week(week) => name.week = name.week else week
      :date(date) => name.dates.push(date)
    }

    previous = if token is :word(_) { name.words[name.words.size - 1].text } else { "" }
    if token is :word(written) and is_cue(previous) {
      cue = Cue(written, tokens[next..])
      next += cue.tokens_taken
      cues.push(cue)
    }
  }

  Draft { name, cues }
}

pub fn joins_list(word: Str) -> Bool { word is "and" | "to" | "through" | "thru" }

// That's true of week1-to-week3 and week1-3.
fn has_more_weeks(tokens: [Token]) -> Bool {
  var weeks = Set<Int>(), follows_week = false
  for token in tokens {
    match token {
      :word(word) if joins_list(word) => continue
      :number(digits) if follows_week and digits.size <= 2 => return true
      :week(week) => weeks.add(week)
      else => {}
    }

    follows_week = token is :week(_)
  }

  weeks.size > 1
}

fn Name.add_word(edit self, text: Str, vocabulary: Vocabulary, written_name: Str) {
  word = Word(text, vocabulary)
  if word.meaning is :unknown
      and (split_compound(text, vocabulary) else split_initials(text, written_name))
        is some((first, second)) {
    @words.push(Word(first, vocabulary))
    @words.push(Word(second, vocabulary))
  } else {
    @words.push(word)
  }
}

// HWSolutions and resubmissions would otherwise pass for a lecture's title. With most endings, both
// halves have to be known, so that upgrades and benchmarks stay whole.
fn split_compound(text: Str, vocabulary: Vocabulary) -> (Str, Str)? {
  for at in 2..text.size - 1 {
    second = text.slice(at, text.size) else continue
    ending = vocabulary.meaning_of(second, false)
    if ending is :unknown { continue }

    match (vocabulary.meaning_of(text[..at], false), ending) {
      (_, :submission) => return (text[..at], second)
      (:unknown, _) => if ends_in_solution(text[..at], second) { return (text[..at], second) }
      (:assignment(_), :solution_of_assignment) => return (text[..at], second)
      (:solution | :submission | :marking, _) | (_, :solution | :marking) =>
        return (text[..at], second)
      else => {}
    }
  }

  none
}

// That's true of samplesolutions, and not of resolutions.
fn ends_in_solution(start: Str, ending: Str) -> Bool {
  ending is "solution" | "solutions" | "answers"
    and not (start.ends_with("re") or start.ends_with("dis") or start == "ab")
}

// Splits TAGrades into "ta" and "grades". Only the name as it was written shows where.
fn split_initials(text: Str, written_name: Str) -> (Str, Str)? {
  if not text.is_ascii() { return none }
  for at in 2..text.size - 1 {
    is_plural = text[at + 1..] == "s"
    if not is_plural and written_name.contains(text[..at + 1].upper_ascii() + text[at + 1..]) {
      return (text[..at], text[at..])
    }
  }

  none
}

fn Name.replace_last_word(edit self, take word: Word) { @words[@words.size - 1] = word }

pub fn Name.says(self, meaning: Meaning) -> Bool { @words.any(word => word.meaning == meaning) }

// The words after "lecture" are its title, so lecture-assignment-statements isn't an assignment.
pub fn Name.is_lecture(self) -> Bool {
  first = @words.first_where(word => word.meaning is :lecture | :assignment(_) | :solution | :exam)
  first?.meaning is some(:lecture)
}
