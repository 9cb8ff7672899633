// Tells the lecturer's files from former students' work, as far as their paths can.
import ./label { Label }
import ./words { Name, Word }

// A file that the lecturer may copy. Nothing in the calendar file can overrule this.
pub type OwnFile { pub readonly path: Text }
  claim not is_students_work(@path)

pub fn OwnFile.of(path: Str) -> OwnFile? {
  claim (result is none) == is_students_work(path)
  claim if result is some(file) { file.path == path }

  if is_students_work(path) { none } else { OwnFile { path } }
}

pub fn is_students_work(path: Str) -> Bool {
  // A folder such as "Week 4 Feedback control/" may hold lectures, so its files are judged singly.
  role = Label.of(path).role
  may_be_lecture = role is :lecture or (role is :material and path.ends_with("/"))
  words.read_path(path).any(name => {
    name.says(:submission)
      or (name.says(:marking) and not (may_be_lecture and may_have_title(name)))
  })
}

// Returns whether students' work is named so like a lecture that it may really be one.
pub fn resembles_lecture(path: Str) -> Bool {
  last_name = words.read_path(path.trim_suffix("/")).last() else return false
  Label.of(path).role is :lecture and may_have_title(last_name)
}

fn may_have_title(name: Name) -> Bool {
  name.week is not none or not name.dates.is_empty() or name.is_lecture()
}

// Returns a word for which the lecturer has to vouch. Nothing tells hw1-recursion from hw1-alice,
// so only a dated lecture's title may have words that we don't know.
pub fn doubtful_word(path: Str) -> Text? {
  is_lecture = Label.of(path).role is :lecture
  for name in words.read_path(path) {
    is_title = is_lecture and may_have_title(name)
    for word in name.words {
      if word.meaning is :marking
          or (word.meaning is :unknown and not is_title)
          or (name.is_lecture() and hints_at_coursework(word)) {
        return word.text
      }
    }
  }

  none
}

fn hints_at_coursework(word: Word) -> Bool { word.meaning is :solution | :assignment(_) }
