// Decides which files the lecturer may give to students ahead of their days.
import time { Date }
import ./holds { HeldSheets }
import ./label
import ./schedule { Item, Schedule }
import ./tutorial_names

// `named` is a file, or a folder with or without a final slash.
pub fn covers(named: Str, path: Str) -> Bool {
  claim result == is_at_or_below(path, named)

  path == named or path.starts_with(if named.ends_with("/") { named } else { "{named}/" })
}

// The path begins with `named`, and that doesn't end partway through a name.
pub spec fn is_at_or_below(path: Str, named: Str) -> Bool {
  path.starts_with(named)
    and (path.size == named.size or named.ends_with("/") or path[named.size] == '/')
}

// A kept-back file doesn't go along with its folder.
pub fn asks_for(named: Str, item: Item) -> Bool {
  if item.timing is :hold { item.path == named } else { covers(named, item.path) }
}

// Returns why the file can't go out today, even if the lecturer asks for it. `is_out` says whether
// students have a sheet.
pub fn refusal<E>(
  saved: Schedule,
  held: HeldSheets,
  item: Item,
  today: Date,
  is_out: fn(Item) -> Bool fails E,
) -> Text? {
  claim if succeeds and result is none and item.timing is :solution(assignment, _) {
    saved.is_closed(assignment, today) and not held.have_one_for(assignment)
  }

  claim if succeeds and result is none and item.timing is :hold {
    not is_named_like_solution(item.path)
  }

  // Nothing else is refused.
  claim if item.timing is not :solution(_, _) and not is_named_like_solution(item.path) {
    succeeds and result is none
  }

  match item.timing {
    :solution(assignment, _) if not saved.has_closed(assignment, today) =>
      "it's a solution, and {why_open(saved, assignment, today)}"
    :solution(assignment, _) => {
      sheet = try (sheet_not_out(saved, assignment, is_out) else held.awaited_by(item))
      "it's a solution, and students don't have {sheet} yet"
    }

    // These lines don't say whose deadlines or meetings to wait for.
    :hold if label.role_at(item.path) is :solution or is_named_like_tutorials_solution(item.path) =>
      needs_solution_line
    :release(day) | :sheet(_, day)
      if day > today and is_named_like_tutorials_solution(item.path) and has_tutorials(saved) =>
        needs_solution_line
    else => none
  }
}

fn why_open(saved: Schedule, assignment: Str, today: Date) -> Text {
  match saved.last_deadline(assignment) {
    none => "{assignment} has no deadline yet"
    some(last) if last >= today => "{assignment} runs until {last}"
    some(_) => "part of {assignment} is handed out after its last deadline"
  }
}

// A sheet's day may have passed with no run of `release` to move it.
fn sheet_not_out<E>(saved: Schedule, assignment: Str, is_out: fn(Item) -> Bool fails E) -> Text? {
  for item in saved.items {
    if item.timing is :sheet(name, _) and name == assignment and not is_out(item) {
      return item.path
    }
  }

  none
}

pub spec fn is_named_like_solution(path: Str) -> Bool {
  label.role_at(path) is :solution
    or (tutorial_names.label_of(path) is some(named) and named.role is :solution)
}

const needs_solution_line = "it's named like a solution, so it needs a solution line"

fn is_named_like_tutorials_solution(path: Str) -> Bool {
  tutorial_names.label_of(path)?.role is some(:solution)
}

// If there are none, a name such as seminar-relational-model.pdf is likely to be a lecture's.
fn has_tutorials(saved: Schedule) -> Bool {
  saved.scheduled_work().any(name => name.starts_with("tutorial"))
}
