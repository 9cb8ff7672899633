// Compares the schedule with where the files really are.
import time { Date }
import ./holds { HeldSheets }
import ./schedule { Item, Schedule }

pub table State | needs_attention: Bool {
  released      | false
  due           | false
  waiting       | false
  held          | false
  unlisted      | false  // It's private, and the schedule doesn't mention it.
  exposed       | true   // It's a solution that students could still use, but it's in student/.
  clash         | true   // It's in both folders.
  missing       | true
}

pub data Row { state: State, date: Date?, path: Text }

// Returns the files in order of release, ending with those that have no date.
pub fn rows(
  saved: Schedule,
  held: HeldSheets,
  private: Set<Text>,
  student: Set<Text>,
  today: Date,
) -> List<Row> {
  var found = saved.items.map(item => {
    state = state_of(saved, item, private.has(item.path), student.has(item.path), today)
    if state is :due | :waiting and held.awaited_by(item) is not none {
      return Row { state: :held, date: none, path: item.path }
    }

    Row { state, date: saved.release_date(item), path: item.path }
  })

  for path in private.difference(Set.of(saved.items.map(item => item.path))) {
    found.push(Row { state: :unlisted, date: none, path })
  }

  found.sorted_by(row => row.date?.day_number() else Int.max_value())
}

fn state_of(saved: Schedule, item: Item, is_private: Bool, is_out: Bool, today: Date) -> State {
  // Once its assignment has closed, a solution may have been given ahead of its own day.
  if is_out and item.timing is :solution(name, _) and not saved.has_closed(name, today) {
    return :exposed
  }

  match (is_private, is_out) {
    (true, true) => :clash
    (false, false) => :missing
    (false, true) => :released
    (true, false) if saved.is_due(item, today) => :due
    (true, false) => if saved.release_date(item) is none { :held } else { :waiting }
  }
}
