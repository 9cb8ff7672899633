// Gathers the files of each of last term's tutorials.
part of course

pub type Tutorial {
  pub readonly number: Int?,
  pub readonly week: Int?,
  pub readonly date: Date,
  pub readonly files: List<File>,  // Its sheets, and then its solutions.
}
  // It never has another tutorial's solution, or any file of an assignment.
  claim every file in @files { @fits_sheet(file.label) or @fits_solution(file.label) }

spec fn Tutorial.fits_sheet(self, sheet: Label) -> Bool {
  sheet.role is :sheet
    and sheet.is_tutorial
    and sheet.number == @number
    and if sheet.date is some(date) { date <= @date }
}

spec fn Tutorial.fits_solution(self, solution: Label) -> Bool {
  solution.role is :solution
    and solution.is_tutorial
    and not solution.names_several
    and match (solution.number, solution.week) {
      (some(number), _) => number == @number
      (none, some(week)) => week == @week
      (none, none) => solution.date is none or solution.date == @date
    }
}

// They're in order of old day, and no solution that one has could be another's.
pub spec fn are_ordered_and_unambiguous(tutorials: [Tutorial]) -> Bool {
  every i, tutorial in tutorials {
    every j, other in tutorials {
      (i >= j or tutorial.date <= other.date)
        and (i == j or every file in tutorial.files { not other.fits_solution(file.label) })
    }
  }
}

// No assignment has a solution that says nothing but a tutorial's week.
pub spec fn leave_tutorials_their_weeks(
  assignments: [Assignment],
  tutorials: [Tutorial],
  lectures: [Lecture],
) -> Bool {
  every assignment in assignments {
    every file in assignment.files {
      if file.label.role is :solution and file.label.kind is none and file.label.number is none {
        every tutorial in tutorials { not tutorial.has_week(file.label.week, lectures) }
      }
    }
  }
}

// Its sheets name that week, or it met in the same Monday to Sunday as one of that week's lectures.
spec fn Tutorial.has_week(self, week: Int?, lectures: [Lecture]) -> Bool {
  @week == week or any lecture in lectures {
    lecture.week == week and lecture.date.monday() == @date.monday()
  }
}

fn Course.add_tutorials(edit self, sheets: [File]) {
  proved require @tutorials.is_empty()
  proved require sheets.all(file => file.label.role is :sheet and file.label.is_tutorial)
  claim @keeps_files_of(old self)
  claim every file in sheets { @accounts_for(file) }
  claim are_ordered_and_unambiguous(@tutorials)

  groups = sheets.group_by(file => key_of(file.label))
  for _, group in groups {
    invariant every file in sheets { _rest.has(key_of(file.label)) or @accounts_for(file) }
    invariant every each in @tutorials { each.files.all(file => file.label.role is :sheet) }

    @add_tutorial(group)
  }

  @tutorials.sort_by(tutorial => (tutorial.date, tutorial.number else -1))
}

fn Course.add_tutorial(edit self, sheets: [File]) {
  proved require sheets.all(file => file.label.role is :sheet and file.label.is_tutorial)
  proved require every file in sheets { key_of(file.label) == key_of(sheets[0].label) }
  claim @keeps_files_of(old self)
  claim every file in sheets { @accounts_for(file) }
  claim every tutorial in @tutorials { (old @tutorials).has(tutorial) or tutorial.files == sheets }

  Identity { number, week, date: named } = Identity.of(sheets.map(file => file.label))
  date = named else @guess_hand_out(week, due: none) else {
    @add_undated(sheets)
    return
  }

  @tutorials.push(Tutorial { number, week, date, files: copy sheets })
}

// These were read as assignments, but a tutorial's solution with no number may still be theirs.
fn Course.tutorials_with_deadlines(self, sheets: [File]) -> List<Identity> {
  if @tutorials.is_empty() { return [] }
  labels = sheets
    .filter(file => not file.label.is_tutorial)
    .filter_map(file => tutorial_names.label_of(file.own.path))
  tutorial_names.identities(labels).values()
}

fn Course.add_tutorial_solution(edit self, file: File, rivals: [Identity]) {
  proved require file.label.role is :solution and file.label.is_tutorial
  claim @accounts_for(file) and @keeps_files_of(old self)
  claim if are_ordered_and_unambiguous(old @tutorials) { are_ordered_and_unambiguous(@tutorials) }

  var matches = List<Size>()
  for at, tutorial in @tutorials {
    invariant every i in 0..at {
      if @tutorials[i].fits_solution(file.label) { matches.has(i) }
    }

    identity = Identity { number: tutorial.number, week: tutorial.week, date: tutorial.date }
    if identity.matches(file.label) { matches.push(at) }
  }

  match matches {
    [_] if file.label.names_several => @add_unplaced(file, "it solves several tutorials")
    [at] if not rivals.any(rival => rival.matches(file.label)) => @tutorials[at].files.push(file)
    [] => @add_unplaced(file, "no tutorial matches this solution")
    else => @add_unplaced(file, "several tutorials match this solution")
  }
}

// A name such as week1/solutions.pdf says only its week, so it fits that week's tutorial too.
fn Course.may_solve_tutorial(self, label: Label) -> Bool {
  if label.kind is not none or label.number is not none { return false }
  week = label.week else return false
  mondays =
    @lectures.filter_map(lecture => if lecture.week == week { lecture.date.monday() } else { none })
  @tutorials.any(tutorial => tutorial.week == week or mondays.has(tutorial.date.monday()))
}
