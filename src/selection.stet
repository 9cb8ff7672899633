// Chooses which of the old folder's files may be copied.
import ./doubts
import ./label { Label, Role }
import ./names
import ./ownership { OwnFile }
import ./schedule { Timing }
import ./setup { Choices, Pattern, Setup }
import ./tutorial_names { WithDeadlines }
import ./words { Vocabulary }

// A folder's path ends in a slash. A special file is a link, a pipe or a device.
pub data Entry { path: Text, is_special: Bool = false }

// Where a file was kept last term, which isn't part of its name.
pub table Shelf | prefix: Str {
  top           | ""
  private       | "private/"
  public        | "public/"
  student       | "student/"
}

pub type File {
  pub readonly shelf: Shelf,
  pub readonly own: OwnFile,
  pub readonly label: Label,
  pub readonly is_included: Bool,
  pub readonly was_kept_back: Bool,  // It was private last term, and had no day.
}
  claim @label == Label.of(@own.path, @own.vocabulary)
  claim if @label.role is :lecture { @label.taught_on is not none }

pub fn File.source(self) -> Text {
  claim @is_at(result)

  "{@shelf.prefix}{@own.path}"
}

spec fn File.is_at(self, path: Str) -> Bool { path.bytes == @shelf.prefix.bytes + @own.path.bytes }

// Something to tell the lecturer about a file, a lecture or an assignment.
pub data Remark { subject: Text, text: Text }

pub data Selection {
  files: List<File> = [],
  left_out: List<Remark> = [],
  problems: List<Remark> = [],  // Each of these stops the copy.
}

// Returns the old folder's entries, and what's to become of them. `list` finds the entries, going
// into just the folders that the selector would enter.
pub fn choose<E>(
  given: Setup,
  take old_timings: Map<Text, Timing>?,
  list: fn(Selector) -> List<Entry> fails E,
) -> (List<Entry>, Selection) {
  var selector = Selector { choices: given.choices, old_timings }

  // This takes a listing of its own, since it may change which folders are entered.
  if not given.calendar.groups.is_empty() { selector.find_tutorials(list(selector)) }
  entries = list(selector)
  selected = selector.select(entries)
  (entries, selected)
}

pub data Selector {
  choices: Choices,
  old_timings: Map<Text, Timing>? = none,  // Last term's schedule by path, if we made the folder.
  tutorial_paths: Set<Text> = Set(),       // The entries to read as a tutorial's.
}

// In a folder that we didn't make, student/ may well hold the students' own work.
pub fn Selector.was_rolled_over(self) -> Bool { @old_timings is not none }

type Verdict = accept(File) | enter | leave_out(Text) | ask(Text)

// No `include` line has a say in this, since a folder's files are judged one by one.
pub fn Selector.should_enter(self, folder: Str) -> Bool {
  @screen(Entry { path: "{folder}/" }) is :passed(_)
}

// One path can't tell whether it's a tutorial's, since another may give that tutorial a deadline.
fn Selector.find_tutorials(edit self, entries: [Entry]) {
  named = entries
    .filter(entry => not @excludes(entry))
    .filter_map(entry => (entry, try tutorial_names.label_of(entry.path)))
  @tutorial_paths = Set.of(named.map(((entry, _)) => entry.path))

  // What's left out may name a deadline, but isn't a sheet for a solution to match.
  deep_patterns = @deep_patterns(entries)
  var wanted = List<Label>(), paths_with_deadlines = List<Text>()
  for (entry, label) in named {
    verdict = @judge(entry, deep_patterns)
    if verdict is :enter { continue }
    if verdict is not :leave_out(_) { wanted.push(label) }
    if not label.deadlines.is_empty() { paths_with_deadlines.push(entry.path) }
  }

  with_deadlines = WithDeadlines.among(wanted, paths_with_deadlines)
  for (entry, label) in named {
    if with_deadlines.own(label) { _ = @tutorial_paths.swap_remove(entry.path) }
  }
}

fn Selector.excludes(self, entry: Entry) -> Bool {
  @choices.excluded.any(pattern => pattern.covers(entry.path))
}

// Returns the `include` lines that reach into folders. One that's just the name of a file at the
// top means that file, and a student's may have the same name.
fn Selector.deep_patterns(self, entries: [Entry]) -> List<Pattern> {
  claim every pattern in result {
    @choices.included.has(pattern) and not @has_at_top(entries, pattern.text)
  }

  paths = entries.map(entry => "{entry.path.trim_prefix(@shelf_of(entry.path).prefix)}")
  top_names = Set.of(paths.filter(path => not path.has('/')))
  @choices.included.filter(pattern => not pattern.is_one_of(top_names))
}

fn Selector.select(self, entries: [Entry]) -> Selection {
  // What's copied is the very file whose name was judged, and never a link to someone else's.
  claim every file in result.files {
    any entry in entries { @may_copy(entry, file) }
  }

  claim every file in result.files { file.was_kept_back == @had_no_day(file) }

  // A file in a deeper folder is never included just by the name of one at the top.
  claim every file in result.files {
    if file.is_included and file.own.path.has('/') {
      any entry in entries { file.is_at(entry.path) and @reaches(entry.path, entries) }
    }
  }

  // No file is passed over without a word.
  claim every entry in entries { entry.path.ends_with("/") or result.mentions(entry.path) }

  deep_patterns = @deep_patterns(entries)
  var selection = Selection {}
  for entry in entries {
    match @judge(entry, deep_patterns) {
      :accept(file) => selection.files.push(file)
      :enter => {}
      :leave_out(text) => selection.left_out.push(Remark { subject: entry.path, text })
      :ask(text) => selection.problems.push(Remark { subject: entry.path, text })
    }
  }

  selection
}

spec fn Selector.may_copy(self, entry: Entry, file: File) -> Bool {
  file.is_at(entry.path)
    and not (entry.is_special or entry.path.ends_with("/"))
    and (file.shelf is not :student or @was_rolled_over())
    and (@is_singled_out(entry.path)
      or not doubts.needs_whole_path(
        words.read_path(file.own.path, file.own.vocabulary),
        file.label.role,
      ))
}

spec fn Selector.had_no_day(self, file: File) -> Bool {
  file.shelf is :private
    and @old_timings is some(timings)
    and timings.get(file.own.path) is not some(:release(_) | :sheet(_, _) | :solution(_, _))
}

// The lecturer has written this very path, so a pattern can't have swept the file up unseen.
spec fn Selector.is_singled_out(self, path: Str) -> Bool {
  any pattern in @choices.included { pattern.text == path }
}

spec fn Selector.reaches(self, path: Str, entries: [Entry]) -> Bool {
  @choices.included.any(pattern => pattern.covers(path) and not @has_at_top(entries, pattern.text))
}

spec fn Selector.has_at_top(self, entries: [Entry], name: Str) -> Bool {
  any entry in entries {
    entry.path.trim_prefix(@shelf_of(entry.path).prefix) == name and not name.has('/')
  }
}

spec fn Selection.mentions(self, path: Str) -> Bool {
  @files.any(file => file.is_at(path))
    or @left_out.any(remark => remark.subject == path)
    or @problems.any(remark => remark.subject == path)
}

fn Selector.judge(self, entry: Entry, deep_patterns: [Pattern]) -> Verdict {
  claim if result is :accept(file) { @may_copy(entry, file) }
  claim if result is :accept(file) { file.was_kept_back == @had_no_day(file) }
  claim if result is :accept(file) and file.is_included and file.own.path.has('/') {
    deep_patterns.any(pattern => pattern.covers(entry.path))
  }

  claim if result is :enter { entry.path.ends_with("/") }

  // This comes first, so that no `include` can let in students' work.
  own = match @screen(entry) {
    :passed(own) => own
    :stopped(verdict) => return verdict
  }

  if entry.path.ends_with("/") { return :enter }

  label = Label.of(own.path, own.vocabulary)
  inclusion = @inclusion_of(entry, own, deep_patterns)
  if objection_to(own, label, inclusion) is some(verdict) { return verdict }

  shelf = @shelf_of(entry.path)
  :accept(File {
    shelf,
    own,
    label,
    is_included: inclusion is not :not_included,
    was_kept_back: @was_kept_back(shelf, own.path),
  })
}

type Screening = passed(OwnFile) | stopped(Verdict)

// Stops the files and folders that can't be copied, whatever is included.
fn Selector.screen(self, entry: Entry) -> Screening {
  // Excluding settles any question, even the one below.
  if @excludes(entry) { return :stopped(:leave_out("excluded")) }

  // If students' work is hidden or is a link too, that it's theirs is the reason to give.
  path = entry.path.trim_prefix(@shelf_of(entry.path).prefix)
  vocabulary: Vocabulary = if @tutorial_paths.has(entry.path) { :tutorial } else { :usual }
  own = OwnFile.of(path, vocabulary) else return :stopped(students_work_verdict(path, vocabulary))

  if path.split('/').any(name => name.starts_with(".")) { return :stopped(:leave_out("hidden")) }
  if entry.is_special { return :stopped(:leave_out("a link or a special file")) }
  :passed(own)
}

// It's never copied, but a lecture mustn't be lost without a question.
fn students_work_verdict(path: Str, vocabulary: Vocabulary) -> Verdict {
  if vocabulary is :usual and ownership.resembles_lecture(path) {
    :ask("it's named like both a lecture and students' work; rename or exclude it")
  } else {
    :leave_out("students' work")
  }
}

// A pattern may sweep a file up unseen, so it settles fewer doubts than the file's whole path does.
type Inclusion = not_included | by_pattern | by_whole_path

fn Selector.inclusion_of(self, entry: Entry, own: OwnFile, deep_patterns: [Pattern]) -> Inclusion {
  patterns = if own.path.has('/') { deep_patterns } else { @choices.included[..] }
  if not patterns.any(pattern => pattern.covers(entry.path)) { return :not_included }
  is_spelled_out = @choices.included.any(pattern => pattern.text == entry.path)
  if is_spelled_out { :by_whole_path } else { :by_pattern }
}

// Returns why one of the lecturer's own files isn't to be copied as things stand. It gets only the
// first reason that applies.
fn objection_to(own: OwnFile, label: Label, inclusion: Inclusion) -> Verdict? {
  proved require label == Label.of(own.path, own.vocabulary)
  claim result is none | some(:leave_out(_) | :ask(_))
  claim if result is none and inclusion is not :by_whole_path {
    not doubts.needs_whole_path(words.read_path(own.path, own.vocabulary), label.role)
  }

  // A dated file may be a lecture, so it's asked about before it can be left out as unrelated.
  is_unrelated = label.role is :other and label.week is none and not label.is_filed_as_lecture
  if is_unrelated and inclusion is not :by_whole_path and not names.dates(own.path).is_empty() {
    return :ask(
      "it has a date, so it may be a lecture; put its week in its name or exclude it, "
        + "or include its whole path to keep it private"
    )
  }

  // The questions below aren't worth asking about a file that nobody wants.
  if is_unrelated and inclusion is :not_included {
    return :leave_out("not a lecture or an assignment; include it if you want it")
  }

  // A serious doubt comes before a lesser one, since the whole path that it asks for settles both.
  noun = noun_for(label.role, own.vocabulary)
  if inclusion is not :by_whole_path and doubts.serious(own.path, own.vocabulary) is some(doubt) {
    return :ask("{doubt}; rename or exclude it, or include its whole path if it's just your {noun}")
  }

  if inclusion is :not_included
      and ownership.doubtful_word(own.path, own.vocabulary) is some(word) {
    return :ask(
      "\"{word}\" leaves a doubt; include it if it's your own {noun}, or else rename or exclude it"
    )
  }

  // This only matters for a file that would be copied.
  if not fits_on_a_line(own.path) {
    return :ask("it has a control character, or a space at one end; rename or exclude it")
  }

  none
}

// The schedule has a line for each file, and has to give its path back exactly.
fn fits_on_a_line(path: Str) -> Bool {
  path == path.trim() and not path.bytes.any(byte => byte < ' ' or byte == 0x7f)
}

fn Selector.was_kept_back(self, shelf: Shelf, path: Str) -> Bool {
  shelf is :private and @old_timings is some(timings) and timings.get(path) is none | some(:hold)
}

table noun_for(role: Role, vocabulary: Vocabulary) -> Str {
  :lecture  | _         => "lecture"
  :material | _         => "extra for a lecture"
  :sheet    | :usual    => "assignment"
  :sheet    | :tutorial => "tutorial"
  :solution | _         => "solution"
  :other    | _         => "file"
}

fn Selector.shelf_of(self, path: Str) -> Shelf {
  match path.cut('/') {
    ("private", some(_)) => :private
    ("public", some(_)) => :public
    ("student", some(_)) if @was_rolled_over() => :student
    else => :top
  }
}
