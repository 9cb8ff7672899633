// Compares the schedule with where the files really are.
import time { Date }
import ./due
import ./holds { HeldSheets }
import ./schedule { Item, Schedule }

pub table State | needs_attention: Bool {
  released      | false
  due           | false
  waiting       | false
  held          | false
  unlisted      | false  // It's private, and the schedule doesn't mention it.
  exposed       | true   // It's a solution that students could still use, but it's in student/.
  clash         | true   // It's in both folders.
  missing       | true
}

pub data Row { state: State, date: Date?, path: Text }

// Returns the files in order of release, ending with those that have no date.
pub fn rows(
  saved: Schedule,
  held: HeldSheets,
  private: Set<Text>,
  student: Set<Text>,
  today: Date,
) -> List<Row> {
  var found = saved.items.map(
    item => row_for(saved, held, item, private.has(item.path), student.has(item.path), today)
  )

  for path in private.difference(Set.of(saved.items.map(item => item.path))) {
    found.push(Row { state: :unlisted, date: none, path })
  }

  found.sorted_by(row => row.date?.day_number() else Int.max_value())
}

fn row_for(
  saved: Schedule,
  held: HeldSheets,
  item: Item,
  is_private: Bool,
  is_out: Bool,
  today: Date,
) -> Row {
  state: State = match (is_private, is_out) {
    // Once its assignment has closed, a solution may have been given ahead of its own day.
    (_, true) if item.timing is :solution(name, _) and not saved.has_closed(name, today) => :exposed
    (true, true) => :clash
    (false, false) => :missing
    (false, true) => :released
    (true, false) => return private_row(item.path, due.first_day(saved, held, item), today)
  }

  Row { state, date: saved.release_date(item), path: item.path }
}

fn private_row(path: Str, first_day: Date?, today: Date) -> Row {
  state: State = match first_day {
    none => :held
    some(day) => if day <= today { :due } else { :waiting }
  }

  Row { state, date: first_day, path }
}
