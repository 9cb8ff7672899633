// Reads last term's folder, which is never changed.
import io
import ./proposal { Proposal }
import ./schedule { Timing }
import ./selection { Entry, Selector }
import ./setup { Setup }

pub fn propose(folder: io.Folder, given: Setup) -> Proposal {
  claim never uses files except [files.read]

  selector = Selector { choices: given.choices, old_timings: read_timings(folder) }
  entries = folder
    .walk(enter: below => selector.should_enter(below))
    .filter(found => not (selector.was_rolled_over() and found.name == schedule.file_name))
    .map(entry_for)
  Proposal(entries, selector.select(entries), given)
}

fn entry_for(found: io.Entry) -> Entry {
  if found.stat.kind is :folder { return Entry { path: "{found.name}/" } }
  Entry { path: found.name, is_special: found.stat.kind is not :file }
}

// Returns none unless the folder was rolled over. A lecturer may have a schedule.txt of their own,
// so this goes by what's in it.
fn read_timings(folder: io.Folder) -> Map<Text, Timing>? {
  if folder.stat(schedule.file_name)?.kind is not some(:file) { return none }
  text = try folder.read(schedule.file_name).into_text()
  saved = schedule.parse(text) catch _ { return none }
  if saved.items.is_empty() and not schedule.has_our_heading(text) { return none }
  Map.of(saved.items, item => (item.path, item.timing))
}
