// Gathers the files of each of last term's tutorials.
part of course

pub type Tutorial {
  pub readonly number: Int?,
  pub readonly week: Int?,
  pub readonly date: Date,
  pub readonly files: List<File>,  // Its sheets, and then its solutions.
}

fn Course.add_tutorials(edit self, sheets: [File]) {
  groups = sheets.group_by(file => key_of(file.label))
  for _, group in groups { @add_tutorial(group) }

  @tutorials.sort_by(tutorial => (tutorial.date, tutorial.number else -1))
}

fn Course.add_tutorial(edit self, sheets: [File]) {
  Identity { number, week, date: named } = Identity.of(sheets.map(file => file.label))
  date = named else @guess_hand_out(week, due: none) else {
    @add_undated(sheets)
    return
  }

  @tutorials.push(Tutorial { number, week, date, files: copy sheets })
}

// These were read as assignments, but a tutorial's solution with no number may still be theirs.
fn Course.tutorials_with_deadlines(self, sheets: [File]) -> List<Identity> {
  if @tutorials.is_empty() { return [] }
  labels = sheets
    .filter(file => not file.label.is_tutorial)
    .filter_map(file => tutorial_names.label_of(file.own.path))
  tutorial_names.identities(labels).values()
}

fn Course.add_tutorial_solution(edit self, file: File, rivals: [Identity]) {
  var matches = List<Size>()
  for at, tutorial in @tutorials {
    identity = Identity { number: tutorial.number, week: tutorial.week, date: tutorial.date }
    if identity.matches(file.label) { matches.push(at) }
  }

  match matches {
    [_] if file.label.names_several => @add_unplaced(file, "it solves several tutorials")
    [at] if not rivals.any(rival => rival.matches(file.label)) => @tutorials[at].files.push(file)
    [] => @add_unplaced(file, "no tutorial matches this solution")
    else => @add_unplaced(file, "several tutorials match this solution")
  }
}
