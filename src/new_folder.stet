// Makes the new term's folder, with every file private to begin with.
import file_details
import file_trees { TreeWriter }
import io
import system
import ./plan { FileCopy, Plan }
import ./promises
import ./schedule

// The folder appears whole or not at all, and only takes the place of an empty one.
pub fn create(to: Path, source: io.Folder, planned: Plan) {
  proved require planned.fits()

  // It copies all of the plan's files, and no others.
  claim before add_copy(_, _, each) { planned.all_copies().has(each) }
  claim if succeeds {
    every wanted in planned.all_copies() { add_copy(each: wanted) returned _ }
  }

  // The schedule that it writes, read as `release` will read it, keeps the spec's rules.
  claim before add_schedule(_, text) {
    schedule.parse(text) returns saved and promises.are_kept(planned, saved)
  }

  claim if succeeds { add_schedule returned _ }
  claim never uses TreeWriter.add_file except [add_schedule, add_copy]

  scheduled = planned.schedule()
  proof promises.follow_from_plan(planned, scheduled)
  schedule_text = scheduled.checked_text()
  options = system.TreeOptions {
    max_total_bytes: system.no_limit,
    mode: 0o666,
    allow_executable: true,
    allow_empty_target: true,
  }

  file_trees.save_tree_with(to, options, (edit tree) => {
    tree.add_folder("private", mode: 0o700)
    tree.add_folder("student")
    add_schedule(edit tree, schedule_text)
    for each in planned.copies() { add_copy(edit tree, source, each) }
  })
}

fn add_schedule(edit tree: TreeWriter, text: Str) {
  tree.add_file(schedule.file_name, fill: add => add(text))
}

fn add_copy(edit tree: TreeWriter, source: io.Folder, each: FileCopy) {
  claim before io.Folder.open(_, path) { path == each.file.source() }
  claim before TreeWriter.add_file(_, name) { name == "private/{each.item.path}" }

  original = source.open(each.file.source())

  // The private folder is what hides a file, and students have to be able to read it afterward.
  mode = file_details.metadata_of(original).mode | 0o644
  tree.add_file("private/{each.item.path}", mode, add => original.read_with(f: chunk => add(chunk)))
}
