// Reads last term's folder, which is never changed.
import io
import ./lines { Mistake }
import ./proposal { Proposal }
import ./schedule { Timing }
import ./selection { Entry, Selector }
import ./setup { Setup }
import ./term_folder

pub fn propose(folder: io.Folder, given: Setup) -> Proposal {
  claim never uses files except [files.read]

  (entries, selected) =
    selection.choose(given, read_timings(folder), selector => list(folder, selector))
  Proposal(entries, selected, given)
}

fn list(folder: io.Folder, selector: Selector) -> List<Entry> {
  folder
    .walk(enter: below => selector.should_enter(below))
    .filter(found => not (selector.was_rolled_over() and found.name == schedule.file_name))
    .map(entry_for)
}

fn entry_for(found: io.Entry) -> Entry {
  if found.stat.kind is :folder { return Entry { path: "{found.name}/" } }
  Entry { path: found.name, is_special: found.stat.kind is not :file }
}

// Returns none unless the folder was rolled over. A lecturer may have a schedule.txt of their own,
// so this goes by what's in it.
fn read_timings(folder: io.Folder) -> Map<Text, Timing>? {
  if folder.stat(schedule.file_name)?.kind is none | some(:folder) { return none }
  saved = term_folder.read_schedule(folder) catch e {
    if e is io.Error(fault) and fault.reason is not :not_utf8 | :link | :not_file { fail fault }
    if not looks_rolled_over(folder) { return none }
    fail Mistake { message: "{e}; mend the file, or rename it if this program didn't write it" }
  }

  if saved.items.is_empty() and not has_our_heading(folder) { return none }
  Map.of(saved.items, item => (item.path, item.timing))
}

// Even if student/ has gone, what was kept back in private/ has to stay back.
fn looks_rolled_over(folder: io.Folder) -> Bool {
  folder.stat("private")?.kind is some(:folder)
    and (folder.stat("student")?.kind is some(:folder) or has_our_heading(folder))
}

// This shows that we wrote the schedule, whatever has become of its other lines.
fn has_our_heading(folder: io.Folder) -> Bool {
  folder.stat(schedule.file_name)?.kind is some(:file)
    and folder.read(schedule.file_name).contains(schedule.heading)
}
