// Works out from a file's path whether it's a tutorial's, and which one's.
import time { Date }
import ./label { Label }
import ./words { Name, Word }

// Returns none unless the path is named like a tutorial's.
pub fn label_of(path: Str) -> Label? {
  names = words.read_path(path, :tutorial)
  if is_tutorial(names) { Label.of_names(names, :tutorial, as_tutorial: names) } else { none }
}

// Any other path gets its usual label.
pub fn label_of_any(path: Str) -> Label {
  names = words.read_path(path, :tutorial)
  if is_tutorial(names) {
    Label.of_names(names, :tutorial, as_tutorial: names)
  } else {
    Label.of_names(words.read_path(path), :usual, as_tutorial: names)
  }
}

fn is_tutorial(names: [Name]) -> Bool {
  if names.any(name => name.words.any(names_other_work)) { return false }

  // The innermost name decides, since a folder may be called "Lectures and Tutorials".
  innermost = names.last_where(name => name.words.any(names_tutorial)) else return false
  first = innermost.words.first_where(word => word.meaning is :lecture or names_tutorial(word))
  first?.meaning is not some(:lecture)
}

fn names_tutorial(word: Word) -> Bool { word.meaning is :assignment("tutorial") }

fn names_other_work(word: Word) -> Bool {
  word.meaning is :assignment(_) | :exam and not names_tutorial(word)
}

// Sheets with the same key are one tutorial's.
pub type TutorialKey = number(Int) | week(Int) | date(Date) | unknown

pub fn key_of(label: Label) -> TutorialKey {
  match (label.number, label.week, label.date) {
    (some(number), _, _) => :number(number)
    (none, some(week), _) => :week(week)
    (none, none, some(date)) => :date(date)
    (none, none, none) => :unknown
  }
}

// All that a solution may know a tutorial by.
pub data Identity { number: Int?, week: Int?, date: Date? }

pub fn Identity.of(sheets: [Label]) -> Identity {
  Identity {
    number: sheets.first()?.number,
    week: sheets.filter_map(sheet => sheet.week).min(),
    date: sheets.filter_map(sheet => sheet.date).max(),
  }
}

pub fn Identity.matches(self, solution: Label) -> Bool {
  match key_of(solution) {
    :number(number) => number == @number
    :week(week) => week == @week
    :date(date) => date == @date
    :unknown => true
  }
}

// The tutorials that have a deadline. That's work to hand in, so their files are read as usual.
pub type WithDeadlines { keys: Set<TutorialKey>, all_tutorials: Map<TutorialKey, Identity> }

pub fn WithDeadlines.among(files: [Label], paths_with_deadlines: [Text]) -> WithDeadlines {
  all_tutorials = identities(files)
  var keys = Set<TutorialKey>()
  for path in paths_with_deadlines {
    notice = Label.of(path, :tutorial)
    keys.extend(possible_owners(notice, all_tutorials))
    if not notice.names_several { continue }
    for key, _ in all_tutorials {
      if key is :number(number) and label.may_cover(path, "tutorial", number, :tutorial) {
        keys.add(key)
      }
    }
  }

  WithDeadlines { keys, all_tutorials }
}

// Returns whether the file could be no other tutorial's.
pub fn WithDeadlines.own(self, label: Label) -> Bool {
  possible_owners(label, @all_tutorials).all(key => @keys.has(key))
}

pub fn identities(labels: [Label]) -> Map<TutorialKey, Identity> {
  sheets_by_key = labels.filter(label => label.role is :sheet).group_by(key_of)
  Map.of_pairs(sheets_by_key.map((key, sheets) => (key, Identity.of(sheets))))
}

fn possible_owners(label: Label, tutorials: Map<TutorialKey, Identity>) -> List<TutorialKey> {
  var owners = List<TutorialKey>()
  if label.role is :solution {
    for key, identity in tutorials {
      if identity.matches(label) { owners.push(key) }
    }
  }

  if owners.is_empty() { [key_of(label)] } else { owners }
}
