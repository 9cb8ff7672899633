// Finds the doubts about a file that are too costly for a pattern such as `include *` to settle.
import ./words { Name }

// Returns what may be wrong with the file, in words for the lecturer.
pub fn serious(path: Str) -> Text? {
  claim if may_be_marked_work(words.read_path(path)) { result is not none }

  for name in words.read_path(path) {
    for word in name.words {
      if word.meaning is :marking | :submission { return "\"{word.text}\" may mean students' work" }
    }
  }

  none
}

pub spec fn may_be_marked_work(names: [Name]) -> Bool {
  names.any(name => name.words.any(word => words.says_marked(word.text)))
}
