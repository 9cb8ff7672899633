// Finds last term's lectures, and the extras that go with each.
part of course

pub type Lecture {
  pub readonly date: Date,
  pub readonly week: Int?,
  pub readonly is_optional: Bool,
  pub readonly files: List<File>,
}
  // A solution doesn't go out with a lecture, even if it was shown in one.
  claim every file in @files { file.label.role is :lecture | :material }
  claim every file in @files {
    if file.label.role is :lecture { file.label.taught_on == @date }
  }

pub spec fn in_order(lectures: [Lecture]) -> Bool {
  every i in 0..lectures.size {
    every j in 0..i { lectures[j].date < lectures[i].date }
  }
}

pub spec fn is_marked_optional(date: Date, files: [File], choices: Choices) -> Bool {
  not choices.required.has(date)
    and (choices.optional.has(date) or every file in files {
      if file.label.taught_on == date { file.label.is_optional }
    })
}

fn find_lectures(files: [File], choices: Choices) -> List<Lecture> {
  claim in_order(result)
  claim every lecture in result {
    if lecture.is_optional { is_marked_optional(lecture.date, files, choices) }
  }

  claim every file in files {
    if file.label.role is :lecture {
      any lecture in result { lecture.files.has(file) }
    }
  }

  files_by_day = files.group_by(file => file.label.taught_on)
  var lectures = List<Lecture>()
  for taught_on, group in files_by_day {
    invariant every lecture in lectures { not _rest.has(lecture.date) }
    invariant lectures.all_distinct(lecture => lecture.date)
    invariant every file in files {
      if file.label.role is :lecture and file.label.taught_on is some(day) and not _rest.has(day) {
        any lecture in lectures { lecture.files.has(file) }
      }
    }

    date = taught_on else continue

    // One optional extra mustn't make the whole lecture optional.
    is_marked = group.all(file => file.label.is_optional) or choices.optional.has(date)
    lectures.push(Lecture {
      date,
      week: group.filter_map(file => file.label.week).first(),
      is_optional: is_marked and not choices.required.has(date),
      files: group.filter(file => file.label.role is :lecture),
    })
  }

  lectures.sorted_by(lecture => lecture.date)
}

// A mistyped date would reorder the lectures, so their weeks have to tell the same story.
fn week_conflicts(files: [File]) -> List<Remark> {
  dated = files
    .filter_map(file => (try file.label.taught_on, try file.label.week, file.source()))
    .sorted()
  var conflicts = List<Remark>()
  for at in 1..dated.size {
    (earlier_date, earlier_week, earlier_path) = dated[at - 1]
    (date, week, path) = dated[at]
    if week < earlier_week or (date == earlier_date and week != earlier_week) {
      text = "its week and date disagree with {earlier_path}; rename or exclude one"
      conflicts.push(Remark { subject: path, text })
    }
  }

  conflicts
}

fn Course.add_material(edit self, file: File) {
  proved require file.label.role is :material
  claim @accounts_for(file) and @keeps_files_of(old self)

  if @lecture_for(file.label) is some(at) {
    @lectures[at].files.push(file)
  } else {
    @add_unplaced(file, "no lecture with a date such as 2026-10-05 matches it")
  }
}

fn Course.lecture_for(self, label: Label) -> Size? {
  if label.date is some(date) {
    // A reading may be set ahead of its week's first lecture.
    if label.week is some(own_week)
        and @lectures.find_where(lecture => lecture.week == own_week) is some(first)
        and date < @lectures[first].date {
      return first
    }

    return @lectures.find_last_where(lecture => lecture.date <= date)
  }

  if label.lecture_number is some(number) {
    return @lectures.find_where(
      lecture => lecture.files.any(file => file.label.lecture_number == number)
    )
  }

  // A week's notes shouldn't be dropped along with its optional lecture.
  week = try label.week
  @lectures.find_where(lecture => lecture.week == week and not lecture.is_optional)
    else @lectures.find_where(lecture => lecture.week == week)
}
