import ./helpers { spring }

// Each letter is a lecture: r for a required one, and o for an optional one. There are six days.
fn fitted(lectures: Str) -> Text {
  places = place_lectures(lectures.bytes.map(letter => letter == 'o'), spring())
  places
    .map(place => match place {
      :on(date) => "{date.month}/{date.day}"
      :dropped => "dropped"
      :no_room => "no-room"
    })
    .join(" ")
}

test "lectures take the first days, and optional ones stay if there's room" {
  expect fitted("") == ""
  expect fitted("ror") == "1/12 1/14 1/26"
  expect fitted("oorroo") == "1/12 1/14 1/26 1/28 2/2 2/4"
}

test "the latest optional lectures give way" {
  expect fitted("orororrr") == "1/12 1/14 dropped 1/26 dropped 1/28 2/2 2/4"
}

test "a required lecture that doesn't fit isn't dropped" {
  expect fitted("orrrrrrr") == "dropped 1/12 1/14 1/26 1/28 2/2 2/4 no-room"
}
