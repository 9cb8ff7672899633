// Reads last term's folder, which is never changed.
import io
import ./proposal { Proposal }
import ./schedule
import ./selection { Entry, Selector }
import ./setup { Setup }

pub fn propose(folder: io.Folder, given: Setup) -> Proposal {
  claim never uses files except [files.read]

  selector = Selector { choices: given.choices, was_rolled_over: was_rolled_over(folder) }
  entries = folder
    .walk(enter: below => selector.should_enter(below))
    .filter(found => not (selector.was_rolled_over and found.name == schedule.file_name))
    .map(entry_for)
  Proposal(entries, selector.select(entries), given)
}

fn entry_for(found: io.Entry) -> Entry {
  if found.stat.kind is :folder { return Entry { path: "{found.name}/" } }
  Entry { path: found.name, is_special: found.stat.kind is not :file }
}

// A lecturer may have a schedule.txt of their own, so this goes by what's in it.
fn was_rolled_over(folder: io.Folder) -> Bool {
  if folder.stat(schedule.file_name)?.kind is not some(:file) { return false }
  text = folder.read(schedule.file_name).into_text() else return false
  saved = schedule.parse(text) catch _ { return false }
  not saved.items.is_empty()
}
