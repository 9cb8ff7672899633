import ./helpers { day, period, spring }

fn days_of(calendar: Calendar) -> Text {
  calendar.teaching_days().map(date => "{date.month}/{date.day}").join(" ")
}

test "teaching days leave out the holidays" {
  expect days_of(spring()) == "1/12 1/14 1/26 1/28 2/2 2/4"
}

test "both ends of a term and of a holiday count, however the holidays are ordered" {
  calendar = Calendar {
    ..spring(),
    term: period("2027-01-12", "2027-02-04"),
    holidays: [period("2027-01-26", "2027-01-28"), period("2027-01-14", "2027-01-26")],
  }

  expect days_of(calendar) == "1/12 2/2 2/4"
}

test "a term may have no teaching days" {
  expect days_of(Calendar { ..spring(), holidays: [period("2000-01-01", "9999-12-31")] }) == ""
}

test "weeks run from Monday, even if the term starts later" {
  calendar = Calendar { ..spring(), term: period("2027-01-13", "2027-02-05") }
  expect calendar.week_of(day("2027-01-17")) == 1
  expect calendar.week_of(day("2027-01-18")) == 2
  expect calendar.week_of(day("2027-01-26")) == 3
}
