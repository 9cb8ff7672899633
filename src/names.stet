// Splits a file's path into words, numbers, weeks and dates, and rewrites the weeks and dates.
import scan
import time { Date }
import unicode

// A word is in lower case. A number keeps its digits, since it may be too long for an Int.
pub type Token = word(Text) | number(Text) | week(Int) | date(Date)

// Where a token is in its text. A week runs from its word to its last digit.
data Span { token: Token, start: Size, end: Size }

const digits = ascii_set("0123456789")
const capitals = ascii_set_where(c => c is 'A'..='Z')
const week_words: List<Text> = ["week", "wk", "w"]

pub fn tokens(name: Str) -> List<Token> { spans(name).map(span => span.token) }

pub fn dates(path: Str) -> List<Date> {
  spans(path).filter_map(span => if span.token is :date(date) { date } else { none })
}

fn spans(name: Str) -> List<Span> {
  var scanner = scan.new(name), found = List<Span>()
  while not scanner.is_at_end() {
    var start = scanner.offset()
    var token = eat_token(edit scanner, name[start..]) else continue
    if token is :number(number)
        and number.to_int() is some(week)
        and week < 100
        and found.last() is some(previous)
        and previous.token is :word(word)
        and week_words.has(word) {
      token = :week(week)
      start = previous.start
      _ = found.pop()
    }

    found.push(Span { token, start, end: scanner.offset() })
  }

  found
}

// Moves past the next token, or past one character of punctuation. `rest` is what's left to scan.
fn eat_token(edit scanner: scan.Scanner, rest: Str) -> Token? {
  if leading_date(rest) is some((date, written)) {
    _ = scanner.eat(written)
    return :date(date)
  }

  number = scanner.eat_while(digits)
  if not number.is_empty() { return :number(number) }

  // A capital after a small letter starts a new word, as in HomeworkSolutions.
  start = scanner.offset()
  scanner.skip_while(capitals)
  _ = scanner.eat_chars_while(c => c is 'a'..='z' or (Int(c) > 127 and unicode.is_letter(c)))
  word = scanner.text_since(start)
  if not word.is_empty() { return :word(word.lower_ascii()) }

  _ = scanner.next()
  none
}

// Reads 2026-10-05, 2026_10_05, 2026.10.05 or 20261005, and returns its text too.
fn leading_date(text: Str) -> (Date, Str)? {
  // This is tried at every token and every mark between them, so it gives up early.
  if not (try text.get(0)).is_digit() { return none }

  separator = date_separator(text)
  written = try text.slice(0, 8 + 2 * separator.size)
  if text.get(written.size) is some(next) and next.is_digit() { return none }

  joined = if separator.is_empty() { "{written}" } else { written.replace(separator, "") }
  number = try Int.of(try joined.parse_digits(10))
  date = try Date.of(number / 10_000, number / 100 % 100, number % 100)
  if date.year >= 1900 and date_like(written, date) == written { (date, written) } else { none }
}

fn date_separator(text: Str) -> Str {
  if text.slice(4, 5) is some(separator) and separator is "-" | "_" | "." { separator } else { "" }
}

fn date_like(written: Str, date: Date) -> Text { "{date}".replace("-", date_separator(written)) }

// Splits "Week 03" into its spelling, "Week ", and its digits.
fn split_week(written: Str) -> (Str, Str) {
  at = written.find_in(digits) else panic("a week has a number")
  (written[..at], written[at..])
}

// How a course pads its weeks. One path can't tell us, since a week such as 10 looks the same
// either way. A spelling that never has a leading zero has no entry.
pub type Padding { width_by_spelling: Map<Text, Size> }

pub fn Padding.of(paths: [Text]) -> Padding {
  var width_by_spelling = Map<Text, Size>()
  for path in paths {
    for span in spans(path).filter(each => each.token is :week(_)) {
      (spelling, number) = split_week(path[span.start..span.end])
      if number.starts_with("0") and number != "0" {
        edit width = width_by_spelling.get_or_insert(spelling, 0)
        width = max(width, number.size)
      }
    }
  }

  Padding { width_by_spelling }
}

fn Padding.write_week(self, spelling: Str, week: Int) -> Text {
  "{spelling}{week.zero_pad(@width_by_spelling.get(spelling) else 0)}"
}

// Gives every week in the path a new number, and replaces the dates that have moved. A week keeps
// its spelling, and a date its separators.
pub fn rename(path: Str, week: Int, padding: Padding, moved: Map<Date, Date>) -> Text {
  var renamed = "", copied = 0
  for span in spans(path) {
    written = path[span.start..span.end]
    renamed.add(path[copied..span.start])
    renamed.add(match span.token {
      :week(_) => padding.write_week(split_week(written).0, week)
      :date(date) => date_like(written, moved.get(date) else date)
      :word(_) | :number(_) => "{written}"
    })

    copied = span.end
  }

  renamed + path[copied..]
}

// Returns the first date that `rename` wouldn't rewrite.
pub fn first_unmoved_date(path: Str, moved: Map<Date, Date>) -> Date? {
  dates(path).first_where(date => not moved.has(date))
}
