// Makes the new term's folder, with every file private to begin with.
import file_details
import file_trees { TreeWriter }
import io
import system
import ./plan { FileCopy, Plan }
import ./schedule

// The folder appears whole or not at all, and only takes the place of an empty one.
pub fn create(to: Path, source: io.Folder, planned: Plan) {
  proved require planned.fits()

  // It copies all of the plan's files, and no others.
  claim before add_copy(_, _, each) { planned.all_copies().has(each) }
  claim if succeeds {
    every wanted in planned.all_copies() { add_copy(each: wanted) returned _ }
  }

  options = system.TreeOptions {
    max_total_bytes: system.no_limit,
    mode: 0o666,
    allow_executable: true,
    allow_empty_target: true,
  }

  file_trees.save_tree_with(to, options, (edit tree) => {
    tree.add_folder("private", mode: 0o700)
    tree.add_folder("student")
    tree.add_file(schedule.file_name, fill: add => add(planned.schedule().text()))
    for each in planned.copies() { add_copy(edit tree, source, each) }
  })
}

fn add_copy(edit tree: TreeWriter, source: io.Folder, each: FileCopy) {
  original = source.open(each.file.source())

  // The private folder is what hides a file, and students have to be able to read it afterward.
  mode = file_details.metadata_of(original).mode | 0o644
  tree.add_file("private/{each.item.path}", mode, add => original.read_with(f: chunk => add(chunk)))
}
