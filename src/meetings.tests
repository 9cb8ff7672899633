import ./helpers { day, period, spring }

fn two_groups() -> Calendar { Calendar { ..spring(), groups: [:wednesday, :friday] } }

fn days(wednesday: Str, friday: Str) -> List<Date> { [day(wednesday), day(friday)] }

test "a group may meet on the lecture's own day, but not before it or before term" {
  ready = day(each("2026-12-01", "2027-01-13"))
  expect next(ready, [], two_groups()) == days("2027-01-13", "2027-01-15")
  expect next(day("2027-01-14"), [], two_groups()) == days("2027-01-27", "2027-01-15")
}

test "a holiday delays only the group that it hits, which then stays behind" {
  calendar = Calendar { ..two_groups(), holidays: [period("2027-01-13", "2027-01-13")] }
  first = try next(day("2027-01-12"), [], calendar)
  expect first == days("2027-01-20", "2027-01-15")
  expect next(day("2027-01-12"), first, calendar) == days("2027-01-27", "2027-01-22")
}

test "every group needs a day, and term's last will do" {
  expect next(day("2027-02-03"), [], two_groups()) == days("2027-02-03", "2027-02-05")
  expect next(day("2027-02-04"), [], two_groups()) is none
}

test "no day follows the last one there is" {
  calendar = Calendar { ..spring(), term: period("9999-12-27", "9999-12-31"), groups: [:friday] }
  first = try next(calendar.term.first, [], calendar)
  expect first == [day("9999-12-31")] and next(calendar.term.first, first, calendar) is none
}
