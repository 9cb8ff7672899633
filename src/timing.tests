import ./helpers { day, period, spring }

// Last term's lectures were on Mondays and Wednesdays in October. The fifth has been dropped.
fn lectures() -> List<Move> {
  [
    Move { from: day("2026-10-05"), to: day("2027-01-12") },
    Move { from: day("2026-10-07"), to: day("2027-01-14") },
    Move { from: day("2026-10-12"), to: day("2027-01-26") },
    Move { from: day("2026-10-14"), to: day("2027-01-28") },
    Move { from: day("2026-10-26"), to: none },
    Move { from: day("2026-10-28"), to: day("2027-02-02") },
  ]
}

fn moved(october_days: [Int]) -> Text {
  dates = october_days.map(number => day("2026-10-{number.zero_pad(2)}"))
  move_dates(dates, lectures(), spring()).map(date => "{date.month}/{date.day}").join(" ")
}

test "a deadline waits for a lecture that a holiday has delayed" {
  expect moved([5, 13]) == "1/12 1/27"
}

test "work that's due at a lecture is still due at it" { expect moved([7, 12]) == "1/14 1/26" }

test "a deadline skips weekends and holidays, and a late deadline keeps its distance" {
  expect moved([5, 9, 13]) == "1/12 1/25 1/29"
}

test "a deadline that was at a weekend may be again" { expect moved([5, 10]) == "1/12 1/17" }

test "students keep their time when the lectures close up" { expect moved([14, 28]) == "1/28 2/11" }

test "work that was set during a break is set by the next lecture" { expect moved([23]) == "2/2" }

test "work that followed a dropped lecture follows the one before" { expect moved([27]) == "1/29" }

test "work that was set before any lecture is set when term starts" { expect moved([1]) == "1/11" }

test "a solution comes after every deadline, in whatever order they're given" {
  deadlines = [day("2027-02-03"), day("2027-02-01")]
  expect solution_date(day("2027-02-02"), deadlines) == day("2027-02-04")
  expect solution_date(day("2027-02-03"), deadlines) == day("2027-02-04")
  expect solution_date(day("2027-02-09"), deadlines) == day("2027-02-09")
}

test "running out of dates is a failure" {
  endless = Calendar { ..spring(), holidays: [period("9999-01-01", "9999-12-31")] }
  late = [Move { from: day("2026-10-05"), to: day("9998-12-31") }]
  expect move_dates([day("2026-10-06")], late, endless) fails OutOfDates {}
  expect solution_date(day("2027-01-01"), [day("9999-12-31")]) fails OutOfDates {}
}
