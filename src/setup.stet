// Reads the calendar file: the new term's dates, and the lecturer's choices about the old files.
import glob { GitPattern }
import time { Date }
import ./calendar { Calendar, Period, Weekday }
import ./lines { Mistake, parse_date, without_comment }

pub data Setup { calendar: Calendar, choices: Choices }

pub data Choices {
  // These are lectures, by their old dates.
  optional: List<Date> = [],
  required: List<Date> = [],
  included: List<Pattern> = [],
  excluded: List<Pattern> = [],
}

pub type Pattern { pub readonly text: Text, parsed: GitPattern }

fn Pattern.new(text: Str) -> Pattern {
  parsed = GitPattern.parse(text)
    else fail Mistake { message: "expected a path or a pattern such as drafts/*.pdf" }
  Pattern { text, parsed }
}

// A pattern for a folder covers all that's in it. A folder's path has to end in a slash.
pub fn Pattern.covers(self, path: Str) -> Bool {
  for at, byte in path.bytes {
    if byte == '/' and @parsed.matches(path[..at], is_folder: true) { return true }
  }

  path == @text or (not path.ends_with("/") and @parsed.matches(path, is_folder: false))
}

// Returns whether it's just one of these names, perhaps with backslashes to escape some characters.
pub fn Pattern.is_one_of(self, names: Set<Text>) -> Bool {
  names.has(@text) or names.has(@text.replace("\\", ""))
}

pub fn parse(text: Str) -> Setup {
  var terms = List<Period>(), last_deadlines = List<Date>()
  var weekdays = List<Weekday>(), holidays = List<Period>(), choices = Choices {}
  var tutorial_lines = List<List<Weekday>>()
  lines.each_line(text, (keyword, rest) => {
    value = without_comment(rest)
    match keyword {
      "term" => terms.push(parse_period(value))
      "days" => weekdays += parse_weekdays(value)
      "tutorials" => tutorial_lines.push(parse_weekdays(value))
      "holiday" => holidays.push(parse_period(value))
      "last-deadline" => last_deadlines.push(parse_date(value))
      "optional" => choices.optional.push(parse_date(value))
      "required" => choices.required.push(parse_date(value))
      "include" => choices.included.push(Pattern(rest))
      "exclude" => choices.excluded.push(Pattern(rest))
      else => fail Mistake { message: "expected {keywords}, not \"{keyword}\"" }
    }
  })

  [term] = terms
    else fail Mistake { message: "it needs one line such as: term 2027-01-11 to 2027-03-19" }
  if weekdays.is_empty() {
    fail Mistake { message: "it needs a line such as: days Tue Thu" }
  }

  groups = Weekday.all.filter(day => tutorial_lines.any(line => line.has(day)))
  if groups.is_empty() and not tutorial_lines.is_empty() {
    fail Mistake { message: "its tutorials need a day for each group, as in: tutorials Wed Fri" }
  }

  if last_deadlines.size > 1 {
    fail Mistake { message: "it has more than one last-deadline" }
  }

  last_deadline = last_deadlines.first() else term.last
  Setup { calendar: Calendar { term, weekdays, holidays, last_deadline, groups }, choices }
}

const keywords =
  "term, days, tutorials, holiday, last-deadline, optional, required, include or exclude"

fn parse_period(text: Str) -> Period {
  (first, last) = match text.words().list() {
    [day] => (parse_date(day), parse_date(day))
    [from, "to", to] => (parse_date(from), parse_date(to))
    else => fail Mistake { message: "expected DATE, or DATE to DATE, with any remark after a #" }
  }

  if last < first { fail Mistake { message: "{last} is before {first}" } }
  Period { first, last }
}

fn parse_weekdays(text: Str) -> List<Weekday> { text.replace(",", " ").words().map(parse_weekday) }

fn parse_weekday(word: Str) -> Weekday {
  Weekday.all.first_where(day => word.size >= 3 and day.name.starts_with(word.lower_ascii()))
    else fail Mistake { message: "expected a day such as Tue, not \"{word}\"" }
}
