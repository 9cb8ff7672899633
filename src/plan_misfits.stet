// Finds all that doesn't fit in a plan, and so stops the copy.
part of plan

// The kinds are kept apart, since the preview lists other problems between them.
pub data Misfits {
  lectures: List<Remark>,
  assignments: List<Remark>,
  shared_names: List<Remark>,
  folder_names: List<Remark>,
  tutorials: List<Remark>,
}

pub fn Plan.misfits(self) -> Misfits {
  claim @fits()
    == (result.lectures.is_empty()
      and result.assignments.is_empty()
      and result.shared_names.is_empty())
  claim result.tutorials.is_empty() == @tutorials_with_no_room.is_empty()

  copies = @copies()
  Misfits {
    lectures: @lectures.filter(lecture => lecture.place is :no_room).map(lecture => Remark {
      subject: "lecture of {lecture.was.date}",
      text: "no teaching day is left for it; add a day, or mark a lecture optional",
    }),
    assignments: overruns(@assignments, @calendar.last_deadline),
    shared_names: clashes(copies),
    folder_names: folder_clashes(copies),
    tutorials: @tutorials_with_no_room.map(tutorial => Remark {
      subject: "tutorial of {tutorial.date}",
      text: "a group has no day left for it; lengthen the term, or exclude it",
    }),
  }
}

// No lecture is waiting for a day, no work runs on too long, and no copy would replace another.
pub spec fn Plan.fits(self) -> Bool {
  limit = @calendar.last_deadline
  @lectures.all(lecture => lecture.place is not :no_room)
    and @assignments.all(assignment => assignment.ends_by(limit))
    and @all_copies().all_distinct(each => each.item.path)
}

spec fn PlannedAssignment.ends_by(self, limit: Date) -> Bool {
  if @deadlines.is_empty() { @handed_out <= limit } else { @deadlines.all(date => date <= limit) }
}

fn overruns(assignments: [PlannedAssignment], limit: Date) -> List<Remark> {
  claim result.is_empty() == assignments.all(assignment => assignment.ends_by(limit))

  var found = List<Remark>()
  for at, assignment in assignments {
    invariant found.is_empty() == assignments[..at].all(each => each.ends_by(limit))

    end = assignment.deadlines.max() else assignment.handed_out
    if end > limit {
      text = "it would run until {end}, past {limit}; set a later last-deadline, or exclude it"
      found.push(Remark { subject: assignment.name, text })
    }
  }

  found
}

fn clashes(copies: [FileCopy]) -> List<Remark> {
  claim result.is_empty() == copies.all_distinct(each => each.item.path)

  var found = List<Remark>()
  groups = copies.group_by(each => each.item.path)
  for path, group in groups {
    if group.size > 1 {
      sources = group.map(each => each.file.source()).join(" and ")
      found.push(Remark {
        subject: path,
        text: "{sources} would share this name; rename or exclude one",
      })
    }
  }

  prove found.is_empty() == every _, group in groups { group.size <= 1 }

  found
}

// Returns the copies that would have the name of a folder that another is in.
fn folder_clashes(copies: [FileCopy]) -> List<Remark> {
  var folders = Set<Text>()
  for each in copies {
    for at, byte in each.item.path.bytes {
      if byte == '/' { folders.add(each.item.path[..at]) }
    }
  }

  copies.filter(each => folders.has(each.item.path)).map(each => Remark {
    subject: each.item.path,
    text: "{each.file.source()} and a folder would share this name; rename or exclude one",
  })
}
