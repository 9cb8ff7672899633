// Fits a sequence of lectures to the days that there are for them.
import time { Date }
import ./calendar { Calendar }

// A lecture with `no_room` is required, so the course can't be copied.
pub type Place = on(Date) | dropped | no_room

// Returns a place for each lecture. They take the teaching days in turn, and if there are too few,
// the latest optional lectures give way.
pub fn place_lectures(is_optional: [Bool], calendar: Calendar) -> List<Place> {
  claim result.size == is_optional.size

  // Lectures keep their order, and no two share a day.
  claim in_order(result)

  // No lecture lands on a holiday, outside the term or on the wrong day of the week.
  claim every place in result {
    if place is :on(day) { calendar.may_teach_on(day) }
  }

  // Only an optional lecture is dropped.
  claim every i, place in result {
    if place is :dropped { is_optional[i] }
  }

  // No lecture goes without a day while one is free.
  claim result.count(place => place is :on(_)) == min(result.size, calendar.teaching_days().size)
  claim result.all(place => place is :on(_)) or every day: Date {
    if calendar.may_teach_on(day) { result.has(:on(day)) }
  }

  // A course is only turned away if its required lectures outnumber the days.
  claim if required_count(is_optional) <= calendar.teaching_days().size {
    every place in result { place is not :no_room }
  }

  days = calendar.teaching_days()
  spare_days = days.size - is_optional.count(optional => not optional)
  var places = List<Place>(), used = 0, optional_kept = 0
  for at, may_drop in is_optional {
    invariant every place in places {
      if place is :on(day) { used > 0 and day <= days[used - 1] }
    }

    invariant every i in 0..used { places.has(:on(days[i])) }
    invariant used == places.count(place => place is :on(_))
    invariant optional_kept == min(at - required_count(is_optional[..at]), max(spare_days, 0))
    invariant used == min(optional_kept + required_count(is_optional[..at]), days.size)

    if may_drop and optional_kept >= spare_days {
      places.push(:dropped)
    } else if used == days.size {
      places.push(:no_room)
    } else {
      places.push(:on(days[used]))
      used += 1
      if may_drop { optional_kept += 1 }
    }
  }

  places
}

spec fn required_count(is_optional: [Bool]) -> Int { is_optional.count(optional => not optional) }

spec fn in_order(places: [Place]) -> Bool {
  every i in 0..places.size {
    every j in 0..i {
      if places[j] is :on(earlier) and places[i] is :on(later) { earlier < later }
    }
  }
}
