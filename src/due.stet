// Says when a file is due. That takes the schedule, which gives it a day, and the sheets that are
// held, which keep their solutions back whatever their days.
import time { Date }
import ./holds { HeldSheets }
import ./schedule { Item, Schedule }

pub fn is_due(saved: Schedule, held: HeldSheets, item: Item, today: Date) -> Bool {
  // A file waits for its day and for any held sheet that it solves, and for nothing else.
  claim result == (saved.allows(item, today) and held.awaited_by(item) is none)

  saved.day_has_come(item, today) and held.awaited_by(item) is none
}

// Returns none for a file that's held, whether by the schedule or along with its sheet.
pub fn first_day(saved: Schedule, held: HeldSheets, item: Item) -> Date? {
  claim every today: Date {
    (result is some(day) and day <= today) == is_due(saved, held, item, today)
  }

  day = try saved.release_date(item)
  if held.awaited_by(item) is none { day } else { none }
}
