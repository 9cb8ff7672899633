// Gathers the files of each of last term's tutorials.
part of course

pub type Tutorial {
  pub readonly number: Int?,
  pub readonly week: Int?,
  pub readonly date: Date,
  pub readonly files: List<File>,  // Its sheets, and then its solutions.
}
  // It never has another tutorial's solution, or any file of an assignment.
  claim every file in @files { @fits_sheet(file.label) or @fits_solution(file.label) }

spec fn Tutorial.fits_sheet(self, sheet: Label) -> Bool {
  sheet.role is :sheet
    and sheet.is_tutorial
    and sheet.number == @number
    and if sheet.date is some(date) { date <= @date }
}

fn Course.add_tutorials(edit self, sheets: [File]) {
  proved require @tutorials.is_empty()
  proved require sheets.all(file => file.label.role is :sheet and file.label.is_tutorial)
  claim @keeps_files_of(old self)
  claim every file in sheets { @accounts_for(file) }
  claim are_ordered_and_unambiguous(@tutorials)

  groups = sheets.group_by(file => key_of(file.label))
  for _, group in groups {
    invariant every file in sheets { _rest.has(key_of(file.label)) or @accounts_for(file) }
    invariant every each in @tutorials { each.files.all(file => file.label.role is :sheet) }

    @add_tutorial(group)
  }

  @tutorials.sort_by(tutorial => (tutorial.date, tutorial.number else -1))
}

fn Course.add_tutorial(edit self, sheets: [File]) {
  proved require sheets.all(file => file.label.role is :sheet and file.label.is_tutorial)
  proved require every file in sheets { key_of(file.label) == key_of(sheets[0].label) }
  claim @keeps_files_of(old self)
  claim every file in sheets { @accounts_for(file) }
  claim every tutorial in @tutorials { (old @tutorials).has(tutorial) or tutorial.files == sheets }

  Identity { number, week, date: named } = Identity.of(sheets.map(file => file.label))
  date = named else @guess_hand_out(week, due: none) else {
    @add_undated(sheets)
    return
  }

  @tutorials.push(Tutorial { number, week, date, files: copy sheets })
}
