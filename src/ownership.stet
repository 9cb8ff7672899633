// Tells the lecturer's files from former students' work, as far as their paths can.
import ./label { Label }
import ./words { Name, Vocabulary, Word }

// A file that the lecturer may copy. Nothing in the calendar file can overrule this.
pub type OwnFile { pub readonly path: Text, pub readonly vocabulary: Vocabulary }
  claim not is_students_work(@path, @vocabulary)
  claim shows_no_students_work(words.read_path(@path, @vocabulary), is_folder: @path.ends_with("/"))

// No name in the path has a word for work that was handed in. One for marked work is only allowed
// where it could be part of a lecture's title, as in week4-2026-10-26-feedback-control.
spec fn shows_no_students_work(names: [Name], is_folder: Bool) -> Bool {
  every name in names {
    every word in name.words {
      not words.says_handed_in(word.text)
        and if words.says_marked(word.text) {
          (name.week is not none or not name.dates.is_empty() or says_lecture(name))
            and (is_folder or names.any(each => not each.dates.is_empty()))
            and names.all(each => not is_coursework(each))
        } else {
          true
        }
    }
  }
}

spec fn says_lecture(name: Name) -> Bool { name.words.any(word => word.meaning is :lecture) }

spec fn is_coursework(name: Name) -> Bool {
  not name.deadlines.is_empty()
    or (name.words.any(word => word.meaning is :assignment(_) | :exam) and not says_lecture(name))
}

pub fn OwnFile.of(path: Str, vocabulary: Vocabulary = :usual) -> OwnFile? {
  claim (result is none) == is_students_work(path, vocabulary)
  claim if result is some(file) { file.path == path and file.vocabulary == vocabulary }

  if is_students_work(path, vocabulary) { none } else { OwnFile { path, vocabulary } }
}

pub fn is_students_work(path: Str, vocabulary: Vocabulary = :usual) -> Bool {
  claim result
    or shows_no_students_work(words.read_path(path, vocabulary), is_folder: path.ends_with("/"))

  // A folder such as "Week 4 Feedback control/" may hold lectures, so its files are judged singly.
  names = words.read_path(path, vocabulary)
  role = label.role_of(names)
  may_be_lecture = role is :lecture or (role is :material and path.ends_with("/"))
  names.any(name => {
    name.says(:submission)
      or (name.says(:marking) and not (may_be_lecture and may_have_title(name)))
  })
}

// Returns whether students' work is named so like a lecture that it may really be one.
pub fn resembles_lecture(path: Str) -> Bool {
  last_name = words.read_path(path.trim_suffix("/")).last() else return false
  Label.of(path).role is :lecture and may_have_title(last_name)
}

pub fn may_have_title(name: Name) -> Bool {
  name.week is not none or not name.dates.is_empty() or name.is_lecture()
}

// Returns a word for which the lecturer has to vouch. Nothing tells hw1-recursion from hw1-alice,
// so only a dated lecture's title may have words that we don't know.
pub fn doubtful_word(path: Str, vocabulary: Vocabulary = :usual) -> Text? {
  names = words.read_path(path, vocabulary)
  is_lecture = label.role_of(names) is :lecture
  for name in names {
    is_title = is_lecture and may_have_title(name)
    for word in name.words {
      if word.meaning is :marking
          or (word.meaning is :unknown and not is_title)
          or (name.is_lecture() and hints_at_coursework(word)) {
        return word.text
      }
    }
  }

  none
}

fn hints_at_coursework(word: Word) -> Bool { word.meaning is :solution | :assignment(_) }
