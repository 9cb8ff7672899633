// What the calendar and the schedule have in common: each line begins with a keyword.
import time { Date }

// What's wrong with a file, in words for the person who wrote it.
pub data Mistake { message: Text }

pub Mistake is Shown {
  fn text(self) -> Text { @message }
}

pub fn Mistake.in_file(self, name: Str) -> Mistake { Mistake { message: "{name}: {@message}" } }

// Passes on each line's keyword and the rest of it, skipping blank lines and comments.
pub fn each_line(text: Str, handle: fn(Str, Str) fails Mistake) {
  for at, line in text.trim_prefix("\u{feff}").lines() {
    (keyword, rest) = cut_word(line)
    if keyword.is_empty() or keyword.starts_with("#") { continue }
    handle(keyword, rest) catch e { fail Mistake { message: "line {at + 1}: {e.message}" } }
  }
}

const blanks = ascii_set(" \t")

pub fn cut_word(text: Str) -> (Str, Str) {
  trimmed = text.trim()
  end = trimmed.find_in(blanks) else trimmed.size
  (trimmed[..end], trimmed[end..].trim())
}

// This isn't for a line that ends in a path, since a path may have a # in it.
pub fn without_comment(text: Str) -> Str { text.cut('#').0.trim() }

pub fn parse_date(text: Str) -> Date {
  Date.parse(text)
    else fail Mistake { message: "expected a date such as 2027-01-11, not \"{text}\"" }
}
