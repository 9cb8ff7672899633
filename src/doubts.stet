// Finds the doubts about a file that are too costly for a pattern such as `include *` to settle.
import ./label { Label, Role }
import ./words { Name }

// Returns what may be wrong with the file, in words for the lecturer.
pub fn serious(path: Str) -> Text? {
  claim if may_be_secret(words.read_path(path), Label.of(path).role) { result is not none }

  for name in words.read_path(path) {
    for word in name.words {
      if word.meaning is :marking | :submission { return "\"{word.text}\" may mean students' work" }
    }
  }

  none
}

// It has a word for marked work, or it's to be handed out though it has a word for a solution.
pub spec fn may_be_secret(names: [Name], role: Role) -> Bool {
  names.any(name => name.words.any(word => words.says_marked(word.text)))
    or (role is :sheet | :material
      and names.any(name => name.words.any(word => words.says_solution(word.text))))
}
