// The schedule says when each file moves to the student folder. The lecturer may edit it.
import time { Date }
import ./holds
import ./label
import ./lines { Mistake, cut_word, parse_date }

pub const file_name = "schedule.txt"

pub type Timing =
  | release(on: Date)
  | sheet(assignment: Text, on: Date)
  | solution(assignment: Text, not_before: Date)
  | hold

pub data Item { path: Text, timing: Timing }
pub data Deadline { assignment: Text, date: Date }
pub data Schedule { items: List<Item> = [], deadlines: List<Deadline> = [] }

// A solution may still have to wait for a held sheet, so ask `due.is_due` before moving a file.
pub fn Schedule.day_has_come(self, item: Item, today: Date) -> Bool {
  // Nobody who can still hand in an assignment sees its solution.
  claim if result and item.timing is :solution(assignment, _) { @is_closed(assignment, today) }

  // The schedule keeps no file back for longer than its lines say.
  claim result == @allows(item, today)

  @release_date(item) is some(date) and date <= today
}

pub spec fn Schedule.allows(self, item: Item, today: Date) -> Bool {
  match item.timing {
    :release(day) | :sheet(_, day) => day <= today
    :solution(assignment, day) => day <= today and @is_closed(assignment, today)
    :hold => false
  }
}

// Its deadlines have passed, and each of its sheets was out by one of them.
pub spec fn Schedule.is_closed(self, assignment: Str, today: Date) -> Bool {
  (any deadline in @deadlines { deadline.assignment == assignment })
    and every deadline in @deadlines {
      if deadline.assignment == assignment { deadline.date < today }
    }
    and every item in @items {
      if item.timing is :sheet(name, day) and name == assignment {
        any deadline in @deadlines { deadline.assignment == assignment and day <= deadline.date }
      }
    }
}

pub fn Schedule.has_closed(self, assignment: Str, today: Date) -> Bool {
  claim result == @is_closed(assignment, today)

  last = @last_deadline(assignment) else return false
  last < today and (@last_hand_out(assignment) else last) <= last
}

// Returns none for a file that's held, as a solution is until a deadline follows all of its sheets.
pub fn Schedule.release_date(self, item: Item) -> Date? {
  match item.timing {
    :release(day) | :sheet(_, day) => day
    :solution(assignment, day) => {
      last = try @last_deadline(assignment)
      if @last_hand_out(assignment) is some(handed_out) and handed_out > last { return none }
      if day > last { day } else { last.plus_days(1) }
    }
    :hold => none
  }
}

pub fn Schedule.last_deadline(self, assignment: Str) -> Date? {
  @deadlines
    .filter(deadline => deadline.assignment == assignment)
    .map(deadline => deadline.date)
    .max()
}

pub fn Schedule.last_hand_out(self, assignment: Str) -> Date? {
  claim every item in @items {
    if item.timing is :sheet(name, day) and name == assignment {
      result is some(last) and day <= last
    }
  }

  claim if result is some(last) {
    any item in @items {
      item.timing is :sheet(name, day) and name == assignment and day == last
    }
  }

  var last: Date? = none
  for item in @items {
    if item.timing is :sheet(name, day) and name == assignment and day >= (last else day) {
      last = day
    }
  }

  last
}

// Returns the assignments and tutorials that a `sheet` or `solution` line names.
pub fn Schedule.scheduled_work(self) -> Set<Text> {
  var names = Set<Text>()
  for item in @items {
    if item.timing is :sheet(name, _) | :solution(name, _) { names.add(name) }
  }

  names
}

// Returns all that may have a deadline, which includes work whose files are all held.
pub fn Schedule.scheduled_or_held_work(self) -> Set<Text> {
  var names = @scheduled_work()
  for item in @items {
    if item.timing is :hold { names.extend(holds.work_named(item.path)) }
  }

  names
}

// A later rollover knows our schedules by this line.
pub const heading = "# When each file moves from private/ to student/. You can edit this."

const header = """
  {heading}
  #   release DATE PATH              moves a file on that day
  #   sheet ASSIGNMENT DATE PATH     does the same for part of an assignment
  #   solution ASSIGNMENT DATE PATH  also waits until all of its deadlines have passed
  #   deadline ASSIGNMENT DATE       lasts to the end of that day
  #   hold PATH                      keeps a file private

  """

pub fn Schedule.text(self) -> Text {
  var text = "{header}\n"
  for item in @items { text.add(item.line()) }
  text.add("\n")
  for deadline in @deadlines { text.add(deadline.line()) }
  text
}

// Returns the text to save, having made sure that a later run will read this very schedule from it.
pub fn Schedule.checked_text(self) -> Text {
  claim if succeeds { parse(result) returns saved and saved == self }

  text = @text()
  if parse(text) != self {
    fail Mistake { message: "its schedule wouldn't read back as it is" }
  }

  text
}

fn Item.line(self) -> Text {
  match @timing {
    :release(day) => "release {day} {@path}\n"
    :sheet(assignment, day) => "sheet {assignment} {day} {@path}\n"
    :solution(assignment, day) => "solution {assignment} {day} {@path}\n"
    :hold => "hold {@path}\n"
  }
}

pub fn Deadline.line(self) -> Text { "deadline {@assignment} {@date}\n" }

// A slip in an edit could let a solution out early, so any mistake fails the whole schedule.
pub fn parse(text: Str) -> Schedule {
  claim if succeeds {
    every item in result.items { item.guards_any_solution() }
  }

  claim if succeeds { result.items.all_distinct(item => item.path) }

  var schedule = Schedule {}, paths = Set<Text>()
  lines.each_line(text, (keyword, rest) => {
    invariant every item in schedule.items { paths.has(item.path) and item.guards_any_solution() }

    if keyword == "deadline" {
      (assignment, date) = cut_word(lines.without_comment(rest))
      schedule.deadlines.push(Deadline { assignment, date: parse_date(date) })
    } else {
      item = parse_item(keyword, rest)
      if not paths.add(item.path) { fail Mistake { message: "{item.path} is listed twice" } }
      schedule.items.push(item)
    }
  })

  known_work = schedule.scheduled_or_held_work()
  for deadline in schedule.deadlines {
    if not known_work.has(deadline.assignment) {
      fail Mistake { message: "{deadline.assignment} has a deadline, but no sheet or solution" }
    }
  }

  schedule
}

pub spec fn Item.guards_any_solution(self) -> Bool {
  @timing is :solution(_, _) | :hold or label.role_at(@path) is not :solution
}

fn parse_item(keyword: Str, fields: Str) -> Item {
  claim if succeeds { result.guards_any_solution() }

  (first, after_first) = cut_word(fields)
  (second, after_second) = cut_word(after_first)
  item = match keyword {
    "hold" => Item { path: fields, timing: :hold }
    "release" => Item { path: after_first, timing: :release(parse_date(first)) }
    "sheet" => Item { path: after_second, timing: :sheet(first, parse_date(second)) }
    "solution" => Item { path: after_second, timing: :solution(first, parse_date(second)) }
    else => fail Mistake {
      message: "expected release, sheet, solution, deadline or hold, not \"{keyword}\"",
    }
  }

  if item.path.split('/').any(name => name is "" | "." | "..") {
    fail Mistake { message: "expected the path of a file inside private/" }
  }

  if item.timing is :release(_) | :sheet(_, _) and label.role_at(item.path) is :solution {
    fail Mistake { message: "{item.path} is named like a solution, so it needs a solution line" }
  }

  item
}
