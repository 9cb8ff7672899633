// The whole rule for dates after a word such as "due" or "late", which is called a cue.
//
// A cue takes the dates that follow it with only fillers between. In a path that's coursework,
// they're deadlines. In any other they're ordinary dates, since nothing is due in
// lecture-field-extension-2026-10-05.
//
// A deadline that's missed would let a solution out early. So a name has an unread deadline if a
// cue comes before what may be one, and it isn't read as one. The lecturer is then asked.
part of words

fn is_cue(word: Str) -> Bool { meaning_of(word, false) is :deadline | :late }

// One such name makes its whole path coursework.
fn Name.shows_coursework(self) -> Bool {
  @words.any(word => word.meaning is :assignment(_) | :solution | :deadline)
}

fn Draft.finish(take self, is_coursework: Bool) -> Name {
  var name = take @name
  dates = @cues.flat_map(cue => cue.dates)
  has_unreadable_date = @cues.any(cue => cue.has_unreadable_date)
  if is_coursework {
    name.deadlines = dates
    name.has_unread_deadline = has_unreadable_date
  } else {
    name.has_unread_deadline =
      (has_unreadable_date or not dates.is_empty()) and may_be_notice(name.words, @cues)
    name.dates.append(dates)
  }

  name
}

// Outside coursework, every cue is a word for lateness. A name may still announce a deadline if it
// begins with one, as extension-2026-10-30 does. It also may if one comes before a date and isn't
// in a lecture's title, as in questions-late-2026-10-30.
fn may_be_notice(all_words: [Word], cues: [Cue]) -> Bool {
  first = all_words.first_where(word => word.meaning is :lecture | :late | :exam)
  all_words.first()?.meaning is some(:late)
    or (cues.any(cue => cue.precedes_any_date) and first?.meaning is not some(:lecture))
}

// What follows one cue in its name.
type Cue {
  dates: List<Date>,
  tokens_taken: Size,  // Those dates and the fillers, which are then no part of the name's words.
  has_unreadable_date: Bool,
  precedes_any_date: Bool,
}

// `written` is the cue's whole token. If that's two words run together, as HWDue is, the cue only
// takes dates that can be read.
fn Cue.new(written: Str, rest: [Token]) -> Cue {
  tokens_taken =
    rest.find_where(token => token is not :date(_) and not is_filler(token)) else rest.size
  stands_alone = is_cue(written)
  Cue {
    dates: rest[..tokens_taken].filter_map(token => if token is :date(date) { date } else { none }),
    tokens_taken,
    has_unreadable_date: stands_alone and begins_with_unreadable_date(rest),
    precedes_any_date: stands_alone and has_any_date(rest),
  }
}

// That's true after the cue in due-Oct-30, late-week4, due-5pm-2026-10-30 and
// late-submissions-by-2026-10-30.
fn begins_with_unreadable_date(tokens: [Token]) -> Bool {
  var is_parted = false
  for token in tokens {
    match token {
      _ if is_filler(token) => {}
      :word(word) if meaning_of(word, false) is :submission => is_parted = true
      :word(word) => return is_month(word)
      :date(_) => return is_parted
      :number(_) | :week(_) => return true
    }
  }

  false
}

// It may be one that we can't read, as in late-Oct-30, late-30-10 and late-week4. A lone number is
// likelier to be part of a title, as in field-extension-2 and the-late-19th-century.
fn has_any_date(tokens: [Token]) -> Bool {
  for at, token in tokens {
    is_date = match token {
      :date(_) | :week(_) => true
      :word(word) => is_month(word)
      :number(_) => tokens.get(at + 1) is some(:number(_))
    }

    if is_date { return true }
  }

  false
}

fn is_filler(token: Token) -> Bool { token is :word(word) and fillers.has(word) }

const fillers: List<Text> = [
  "on", "by", "to", "until", "and", "date", "at", "before", "noon", "midnight", "mon", "monday",
  "tue", "tues", "tuesday", "wed", "wednesday", "thu", "thurs", "thursday", "fri", "friday", "sat",
  "saturday", "sun", "sunday",
]

fn is_month(word: Str) -> Bool {
  word.size >= 3 and months.any(month => month.starts_with(word))
}

const months: List<Text> = [
  "january", "february", "march", "april", "may", "june", "july", "august", "september", "october",
  "november", "december",
]
