// Gives each tutorial its meetings, and its files their new names and days.
part of plan

pub type PlannedTutorial {
  pub readonly was: Tutorial,
  pub readonly name: Text,
  pub readonly handed_out: Date,
  pub readonly meetings: List<Date>,  // There's one for each of the calendar's groups, in turn.
  pub readonly copies: List<FileCopy>,
}

// Stops at the first for which a group has no day, since it has none for a later one either.
fn plan_tutorials(
  tutorials: [Tutorial],
  assignments: [PlannedAssignment],
  lectures: [PlannedLecture],
  calendar: Calendar,
  padding: Padding,
) -> List<PlannedTutorial> {
  var planned = List<PlannedTutorial>(), previous = List<Date>()
  for was in tutorials {
    handed_out = ready_day(was, lectures, calendar)
    days = meetings.next(handed_out, previous, calendar) else break
    name = free_name("tutorial", was.number, earliest(days), wanted => {
      planned.any(other => other.name == wanted) or assignments.any(other => other.name == wanted)
    })

    planned.push(PlannedTutorial {
      was,
      name,
      handed_out,
      meetings: days,
      copies: tutorial_copies(was, name, handed_out, days, calendar, padding),
    })

    previous = days
  }

  planned
}

// That's the new day of the last lecture that it follows, or else term's first.
fn ready_day(tutorial: Tutorial, lectures: [PlannedLecture], calendar: Calendar) -> Date {
  var ready = calendar.term.first
  for lecture in lectures {
    if lecture.was.date <= tutorial.date and lecture.place is :on(day) and day > ready {
      ready = day
    }
  }

  ready
}

fn earliest(days: [Date]) -> Date {
  days.min() else panic("a course only has tutorials if it has groups")
}

fn tutorial_copies(
  was: Tutorial,
  name: Str,
  handed_out: Date,
  days: [Date],
  calendar: Calendar,
  padding: Padding,
) -> List<FileCopy> {
  solved = timing.solution_date(handed_out, days)
  week = calendar.week_of(earliest(days))
  moved = Map.of_pairs([(was.date, earliest(days))])
  was.files.map(file => {
    when: Timing = match file.label.role {
      _ if course.stays_back(file, was.files) => :hold
      :solution => :solution(name, solved)
      else => :sheet(name, handed_out)
    }

    path = names.rename(file.own.path, week, padding, moved)
    unmoved_date = names.first_unmoved_date(file.own.path, moved)
    FileCopy { file, item: Item { path, timing: when }, unmoved_date }
  })
}

// A meeting is written as a deadline, so that the solutions wait for it.
fn meeting_lines(tutorials: [PlannedTutorial]) -> List<Deadline> {
  tutorials.filter(each => not are_all_held(each.copies)).flat_map(tutorial => {
    tutorial.meetings.sorted().map(date => Deadline { assignment: tutorial.name, date })
  })
}
