// The new folder during its term, when files move from private/ to student/.
import io
import printf
import time { Date }
import ./due
import ./giving
import ./holds { HeldSheets }
import ./label
import ./lines { Mistake }
import ./schedule { Deadline, Item, Schedule }
import ./status

// Runs take turns, so the schedule can't gain a deadline while a release is going by it.
pub type TermFolder {
  folder: io.Folder,
  _lock: io.Lock,
  pub readonly schedule: Schedule,
  held_sheets: HeldSheets,
}
  claim every item in @schedule.items { item.guards_any_solution() }

pub fn TermFolder.open(path: Path) -> TermFolder {
  // It knows each numbered sheet that has a `hold` line, unless that wasn't found in private/.
  claim if succeeds {
    every listed in result.schedule.items {
      if listed.timing is :hold and holds.is_numbered_sheet(listed.path) {
        result.held_sheets.paths.has(listed.path) or is_private(item: listed) returned false
      }
    }
  }

  // No other file keeps a solution back.
  claim if succeeds {
    every sheet in result.held_sheets.paths {
      holds.is_numbered_sheet(sheet)
        and result.schedule.items.any(item => item.path == sheet and item.timing is :hold)
    }
  }

  claim before io.Folder.read_text(_, _) { io.Folder.lock returned _ }
  claim never uses files except [files.read, io.Folder.open_to_edit, io.Folder.lock]

  folder = io.Folder.open_to_edit(path)
  lock = folder.lock()
  saved = read_schedule(folder)
  held_sheets = find_held_sheets(folder, saved)
  TermFolder { folder, _lock: lock, schedule: saved, held_sheets }
}

fn find_held_sheets(folder: io.Folder, saved: Schedule) -> HeldSheets {
  var paths = List<Text>()
  for item in saved.items {
    if item.timing is :hold and holds.is_numbered_sheet(item.path) and is_private(folder, item) {
      paths.push(item.path)
    }
  }

  HeldSheets(paths)
}

// We don't look behind a link, so the file may be there.
fn is_private(folder: io.Folder, item: Item) -> Bool {
  folder.exists("private/{item.path}") catch io.Error { reason: :link, .. } { true }
}

pub fn read_schedule(folder: io.Folder) -> Schedule {
  schedule.parse(folder.read_text(schedule.file_name)) catch Mistake(e) {
    fail e.in_file(folder.name_of(schedule.file_name))
  }
}

pub fn TermFolder.status(self, today: Date) -> List<status.Row> {
  (private, student) = (@files_in("private", _ => true), @files_in("student", _ => true))
  status.rows(@schedule, @held_sheets, private, student, today)
}

fn TermFolder.files_in(self, name: Str, enter: fn(Str) -> Bool) -> Set<Text> {
  if not @folder.exists(name) { return Set() }
  entries = @folder.walk(name, enter: below => enter(below))
  Set.of(entries.filter(entry => entry.stat.kind is not :folder).map(entry => entry.name))
}

pub data Outcome { released: List<Text> = [], failures: List<Text> = [] }

// Moves each file whose day has come, except the solutions to sheets that are held. One that can't
// be moved doesn't hold up the rest.
pub fn TermFolder.release_due(self, today: Date) -> Outcome {
  // A file only moves once its day has come.
  claim before move_to_students(_, item) { @schedule.day_has_come(item, today) }

  // A solution never moves while any deadline of its assignment is still to pass.
  claim before move_to_students(_, item) {
    if item.timing is :solution(assignment, _) { @schedule.is_closed(assignment, today) }
  }

  // Nor does it move while one of that assignment's sheets is held.
  claim before move_to_students(_, item) {
    if item.timing is :solution(assignment, _) { not @held_sheets.have_one_for(assignment) }
  }

  // However the schedule was edited, that covers every file that's named like a solution.
  claim before move_to_students(_, item) {
    item.timing is :solution(_, _) or label.role_at(item.path) is not :solution
  }

  // It tries every file whose day has come, except the solutions to sheets that are held.
  claim every listed in @schedule.items {
    if @schedule.allows(listed, today) and @held_sheets.awaited_by(listed) is none {
      move_to_students(item: listed) called
    }
  }

  claim never uses files except [move_to_students]

  var outcome = Outcome {}
  for item in @schedule.items {
    if not due.is_due(@schedule, @held_sheets, item, today) { continue }
    has_moved = move_to_students(@folder, item) catch e {
      outcome.failures.push("{e}")
      continue
    }

    if has_moved { outcome.released.push(item.path) }
  }

  outcome
}

// Moves the file or the folder that's named, ahead of its days.
pub fn TermFolder.give(self, named: Str, today: Date) -> Outcome {
  // It moves nothing that the path doesn't cover.
  claim before move_to_students(_, item) { giving.is_at_or_below(item.path, named) }

  // Any other file than the very one that's named has a line that gives it a day.
  claim before move_to_students(_, item) {
    item.path == named or (@schedule.items.has(item) and item.timing is not :hold)
  }

  // A file with a line goes by that line, so a solution can't pass for a file that has none.
  claim before move_to_students(_, item) {
    @schedule.items.has(item)
      or (item.timing is :hold and @schedule.items.all(listed => listed.path != item.path))
  }

  // A solution never moves while any deadline of its assignment is still to pass.
  claim before move_to_students(_, item) {
    if item.timing is :solution(assignment, _) { @schedule.is_closed(assignment, today) }
  }

  // Nor does it move while one of that assignment's sheets is held.
  claim before move_to_students(_, item) {
    if item.timing is :solution(assignment, _) { not @held_sheets.have_one_for(assignment) }
  }

  // That covers every file that's named like a solution, even one that was kept back.
  claim before move_to_students(_, item) {
    item.timing is :solution(_, _) or label.role_at(item.path) is not :solution
  }

  claim before move_to_students(_, item) {
    if item.timing is :hold { not giving.is_named_like_solution(item.path) }
  }

  // It tries every file in the schedule that was asked for.
  claim if succeeds {
    every listed in @schedule.items {
      if listed.path == named
          or (giving.is_at_or_below(listed.path, named) and listed.timing is not :hold) {
        TermFolder.give_file(item: listed) called
      }
    }
  }

  claim never uses files except [files.read, move_to_students]

  wanted = @files_covered_by(named).filter(item => giving.asks_for(named, item))

  // Solutions come last, so that they find their sheets out however the lines are ordered.
  var moved = Set<Text>(), failures = List<Text>()
  for item in wanted.sorted_by(item => item.timing is :solution(_, _)) {
    has_moved = @give_file(item, today) catch e {
      failures.push("{e}")
      continue
    }

    if has_moved { moved.add(item.path) }
  }

  Outcome { released: wanted.map(item => item.path).filter(path => moved.has(path)), failures }
}

// A file that has no line is kept back, just as if it had a `hold` line.
fn TermFolder.files_covered_by(self, named: Str) -> List<Item> {
  claim if succeeds {
    every item in @schedule.items {
      if giving.is_at_or_below(item.path, named) { result.has(item) }
    }
  }

  claim if succeeds { result.all(item => item.guards_any_solution()) }

  listed = @schedule.items.filter(item => giving.covers(named, item.path))
  if not listed.is_empty() { return listed }

  var unlisted = Set<Text>()
  for shelf in ["private", "student"] {
    found = @files_in(shelf, below => giving.covers(below, named) or giving.covers(named, below))
    unlisted.add_all(found)
  }

  unlisted.retain(path => giving.covers(named, path))
  if unlisted.is_empty() {
    fail Mistake { message: "nothing is named {named} in the schedule, private/ or student/" }
  }

  unlisted.map(path => Item { path, timing: :hold })
}

// Returns false if the file is already out.
fn TermFolder.give_file(self, item: Item, today: Date) -> Bool {
  // Only a solution is refused.
  claim if item.timing is not :solution(_, _) and not giving.is_named_like_solution(item.path) {
    move_to_students(item: item) called
  }

  reason = giving.refusal(@schedule, @held_sheets, item, today, sheet => @is_out(sheet))
    else return move_to_students(@folder, item)

  from = "private/{item.path}"
  if @is_out(item) and not @folder.exists(from) { return false }
  fail Mistake { message: "\"{printf.replace_control_chars(@folder.name_of(from))}\": {reason}" }
}

fn TermFolder.is_out(self, item: Item) -> Bool { @folder.exists("student/{item.path}") }

// Returns false if an earlier run has moved it. Where a file is says whether it has been released,
// so there's no other record for a crash to leave out of step.
fn move_to_students(folder: io.Folder, item: Item) -> Bool {
  // It moves only this file, and never in place of another.
  claim before io.Folder.rename_new(_, from, to) {
    from == "private/{item.path}" and to == "student/{item.path}"
  }

  // It only removes the private name of a file that it has just seen in student/ too.
  claim before io.Folder.remove(_, path) {
    path == "private/{item.path}" and has_both_names(path, "student/{item.path}")
  }

  claim never uses files except [
    files.read,
    io.Folder.sync,
    io.Folder.make_folders,
    io.Folder.rename_new,
    io.Folder.remove,
  ]

  from = "private/{item.path}"
  to = "student/{item.path}"
  found = folder.stat(from) else {
    if not folder.exists(to) { fail folder.error(from, :missing) }

    // The run that moved it may have ended before the move reached the disk.
    folder.sync(parent_of(to))
    if folder.exists(parent_of(from)) { folder.sync(parent_of(from)) }
    return false
  }

  // A folder or a link could carry a solution out with it.
  if found.kind is not :file { fail folder.error(from, :not_file) }

  folder.make_folders(parent_of(to))
  if folder.stat(to) is some(there) and there.is_same_file(found) {
    // A move that was cut short has left the one file with both names.
    folder.sync(parent_of(to))
    folder.remove(from)
  } else {
    folder.rename_new(from, to)
  }

  true
}

spec fn has_both_names(first: [u8], second: [u8]) -> Bool {
  any io.Folder.stat(_, path) returned some(file) {
    path.bytes == first and any io.Folder.stat(_, other_path) returned some(other) {
      other_path.bytes == second and other.is_same_file(file)
    }
  }
}

fn parent_of(path: Str) -> Str { path.cut_last('/').0 }

// Adds a later deadline, keeping the rest of the schedule's text as the lecturer left it.
pub fn TermFolder.extend(edit self, deadline: Deadline) {
  claim before io.Folder.save(_, path) { path == schedule.file_name }
  claim never uses files except [files.read, io.Folder.save]

  name = deadline.assignment
  if not @schedule.scheduled_or_held_work().has(name) {
    known = @schedule.scheduled_or_held_work().keys().join(", ")
    fail Mistake { message: "there's no assignment {name}; the schedule has: {known}" }
  }

  if @schedule.last_deadline(name) is some(last) and last > deadline.date {
    fail Mistake { message: "{name} already runs until {last}" }
  }

  if @schedule.last_hand_out(name) is some(handed_out) and handed_out > deadline.date {
    fail Mistake { message: "{name} isn't all handed out until {handed_out}" }
  }

  for item in @schedule.items {
    if item.timing is :solution(solved, _) and solved == name and @is_out(item) {
      fail Mistake { message: "students already have {item.path}; move it back to private/ first" }
    }
  }

  var text = @folder.read_text(schedule.file_name)
  if not @schedule.deadlines.has(deadline) { text = "{text.trim_end()}\n{deadline.line()}" }
  @folder.save(schedule.file_name, text)
  @schedule.deadlines.push(deadline)
}
