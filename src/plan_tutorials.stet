// Gives each tutorial its meetings, and its files their new names and days.
part of plan

pub type PlannedTutorial {
  pub readonly was: Tutorial,
  pub readonly name: Text,
  pub readonly handed_out: Date,
  pub readonly meetings: List<Date>,  // There's one for each of the calendar's groups, in turn.
  pub readonly copies: List<FileCopy>,
}
  // Every group has the sheets by the day that it meets.
  claim not @meetings.is_empty() and @meetings.all(day => @handed_out <= day)
  claim are_copies_of(@was, @copies, @name, @handed_out, @meetings)

// Each file is copied. Unless it's kept back, a solution waits for all of the meetings.
spec fn are_copies_of(
  was: Tutorial,
  copies: [FileCopy],
  name: Str,
  handed_out: Date,
  days: [Date],
) -> Bool {
  copies.size == was.files.size and every i, each in copies {
    each.file == was.files[i]
      and if course.stays_back(each.file, was.files) {
        each.item.timing is :hold
      } else if each.file.label.role is :solution {
        each.item.timing is :solution(own, day)
          and own == name
          and days.all(meeting => meeting < day)
      } else {
        each.item.timing is :sheet(own, day) and own == name and day == handed_out
      }
  }
}

// Each group meets on its own weekday, in term and not on a holiday.
pub spec fn PlannedTutorial.has_every_group(self, calendar: Calendar) -> Bool {
  @meetings.size == calendar.groups.size
    and every at, group in calendar.groups { calendar.may_meet_on(group, @meetings[at]) }
}

spec fn is_ready_on(ready: Date, tutorial: Tutorial, lectures: [PlannedLecture]) -> Bool {
  every lecture in lectures {
    if lecture.was.date <= tutorial.date and lecture.place is :on(day) { day <= ready }
  }
}

spec fn PlannedTutorial.precedes(self, later: PlannedTutorial) -> Bool {
  @meetings.size == later.meetings.size and every at, day in @meetings { day < later.meetings[at] }
}

spec fn are_met_in_order(tutorials: [PlannedTutorial]) -> Bool {
  every i in 0..tutorials.size {
    every j in 0..i { tutorials[j].precedes(tutorials[i]) }
  }
}

// Stops at the first for which a group has no day, since it has none for a later one either.
fn plan_tutorials(
  tutorials: [Tutorial],
  assignments: [PlannedAssignment],
  lectures: [PlannedLecture],
  calendar: Calendar,
  padding: Padding,
) -> List<PlannedTutorial> {
  claim if succeeds {
    result.size <= tutorials.size and every i, each in result { each.was == tutorials[i] }
  }

  claim if succeeds {
    are_met_in_order(result) and result.all_distinct(each => each.name)
  }

  claim if succeeds {
    every each in result {
      each.has_every_group(calendar)
        and is_ready_on(each.handed_out, each.was, lectures)
        and assignments.all(other => other.name != each.name)
    }
  }

  var planned = List<PlannedTutorial>(), previous = List<Date>()
  for at, was in tutorials {
    invariant planned.size == at and (at == 0 or previous == planned[at - 1].meetings)
    invariant every each in planned {
      each.has_every_group(calendar) and assignments.all(other => other.name != each.name)
    }

    handed_out = ready_day(was, lectures, calendar)
    days = meetings.next(handed_out, previous, calendar) else break
    name = free_name("tutorial", was.number, earliest(days), wanted => {
      planned.any(other => other.name == wanted) or assignments.any(other => other.name == wanted)
    })

    planned.push(PlannedTutorial {
      was,
      name,
      handed_out,
      meetings: days,
      copies: tutorial_copies(was, name, handed_out, days, calendar, padding),
    })

    previous = days
  }

  planned
}

// That's the new day of the last lecture that it follows, or else term's first.
fn ready_day(tutorial: Tutorial, lectures: [PlannedLecture], calendar: Calendar) -> Date {
  claim is_ready_on(result, tutorial, lectures)

  var ready = calendar.term.first
  for lecture in lectures {
    if lecture.was.date <= tutorial.date and lecture.place is :on(day) and day > ready {
      ready = day
    }
  }

  ready
}

fn earliest(days: [Date]) -> Date {
  days.min() else panic("a course only has tutorials if it has groups")
}

fn tutorial_copies(
  was: Tutorial,
  name: Str,
  handed_out: Date,
  days: [Date],
  calendar: Calendar,
  padding: Padding,
) -> List<FileCopy> {
  claim if succeeds { are_copies_of(was, result, name, handed_out, days) }

  solved = timing.solution_date(handed_out, days)
  week = calendar.week_of(earliest(days))
  moved = Map.of_pairs([(was.date, earliest(days))])
  was.files.map(file => {
    day = if file.label.role is :solution { solved } else { handed_out }
    renamed_copy(file, work_timing(file, was.files, name, day), week, padding, moved)
  })
}

// A meeting is written as a deadline, so that the solutions wait for it.
fn PlannedTutorial.meeting_lines(self) -> List<Deadline> {
  claim are_lines_for(result, @name, @meetings, @copies)

  deadline_lines(@name, @meetings.sorted(), @copies)
}
