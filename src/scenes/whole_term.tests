// Generated courses are created, extended and released, beside a model.
import time { Date }
import server/scenarios { read_file, run_command }
import ../drawn_course { Draw, DrawnCourse, new_date, tag_of }
import ../expectations
import ../main { files_in, schedule_of, set_time, with_files }
import ../schedule { Deadline }

type Days = Int where 0 <= it <= 20
type Action = release_after(Days) | extend(which: Days, until_days_ahead: Days)
type Actions = List<Action> where it.size <= 6

test "in any course, students have just what's due, whatever is extended" (
  draw: Draw,
  actions: Actions,
) with scenarios {
  set_time_limit(120s)
  drawn = DrawnCourse(draw)
  exclusions = drawn.lookalikes().map(path => "exclude {path}\n").join("")
  with_files(drawn.paths.map(path => path[..]), drawn.calendar_text() + exclusions, () => {
    exit_code = run_command("create old new.txt spring").exit_code
    if expectations.spare_days(drawn) < 0 {
      expect exit_code == 1 and files_in("spring").is_empty()
    } else {
      expect exit_code == 0
      saved = schedule_of("spring")
      expectations.expect_rules(drawn, saved)
      live_through_term(drawn, saved, actions)
    }

    expect files_in("old") == drawn.paths.sorted()
  })
}

// The model starts as the schedule that `create` wrote, and keeps its own list of extensions.
fn live_through_term(drawn: DrawnCourse, take model: schedule.Schedule, actions: [Action]) {
  var day = 0, released = List<Text>()
  for action in actions {
    match action {
      :release_after(days) => {
        day += days
        set_time("{new_date(day)}T12:00")
        expect run_command("release spring").exit_code == 0
        released = model.items
          .filter(item => may_be_seen(item, model.deadlines, new_date(day)))
          .map(item => item.path)
      }
      :extend(which, days) => try_extension(edit model, which, new_date(day + days), released)
    }

    expect files_in("spring/student") == released.sorted()
    expect files_in("spring/private").size == model.items.size - released.size
    for item in model.items {
      shelf = if released.has(item.path) { "student" } else { "private" }
      expect read_file("spring/{shelf}/{item.path}") == drawn.paths[tag_of(item.path)]
    }
  }
}

fn may_be_seen(item: schedule.Item, deadlines: [Deadline], date: Date) -> Bool {
  match item.timing {
    :release(day) | :sheet(_, day) => day <= date
    :solution(name, day) => {
      own = deadlines.filter(deadline => deadline.assignment == name)
      day <= date and not own.is_empty() and own.all(deadline => deadline.date < date)
    }
    :hold => false
  }
}

fn try_extension(edit model: schedule.Schedule, which: Int, date: Date, released: [Text]) {
  solutions = model.items.filter(item => item.timing is :solution(_, _))
  if solutions.is_empty() { return }
  solution = solutions[which % solutions.size]
  :solution(assignment, _) = solution.timing else panic("it's a solution")

  is_refused = released.has(solution.path)
    or model.deadlines.any(deadline => deadline.assignment == assignment and deadline.date > date)
    or model.items.any(
      item => item.timing is :sheet(name, day) and name == assignment and day > date
    )
  expect run_command("extend spring {assignment} {date}").exit_code
    == if is_refused { 2 } else { 0 }
  if not is_refused { model.deadlines.push(Deadline { assignment, date }) }
}
