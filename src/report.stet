// Lays out what the commands print.
import printf
import time { Date }
import unicode
import zone
import ./plan { FileCopy, Plan, PlannedAssignment, PlannedLecture, PlannedTutorial }
import ./proposal { Proposal }
import ./selection { Remark }
import ./status { Row }

pub fn preview(proposed: Proposal) -> Text {
  planned = proposed.plan
  [
    section("Lectures", planned.lectures.flat_map(lecture_lines)),
    section("Tutorials", planned.tutorials.flat_map(tutorial_lines)),
    section("Assignments", planned.assignments.flat_map(assignment_lines)),
    section("Copied, but kept private", planned.held.map(each => each.item.path)),
    section("Spare teaching days", spare_days(planned).map(with_weekday)),
    section("Not copied", proposed.left_out.map(remark_line)),
    section("To check", proposed.warnings.map(remark_line)),
    section("To settle before copying", proposed.problems.map(remark_line)),
  ].join("")
}

fn section(title: Str, lines: [Text]) -> Text {
  if lines.is_empty() { return "" }
  "{title}\n{lines.map(line => "  {printf.replace_control_chars(line)}\n").join("")}\n"
}

fn lecture_lines(lecture: PlannedLecture) -> List<Text> {
  place = match lecture.place {
    :on(day) => with_weekday(day)
    :dropped => "dropped"
    :no_room => "no room"
  }

  mark = if lecture.was.is_optional { " (optional)" } else { "" }
  ["{with_weekday(lecture.was.date)} -> {place}{mark}"]
    + lecture.copies.map(each => copy_line(each))
}

fn tutorial_lines(tutorial: PlannedTutorial) -> List<Text> {
  days = tutorial.meetings.sorted().map(with_weekday).join(", ")
  ["{tutorial.name}: out {with_weekday(tutorial.handed_out)}, meets {days}"]
    + work_lines(tutorial.copies, tutorial.handed_out, has_final_deadline: true)
}

fn assignment_lines(assignment: PlannedAssignment) -> List<Text> {
  var heading = "{assignment.name}: out {with_weekday(assignment.handed_out)}"
  for at, deadline in assignment.deadlines {
    heading += ", {if at == 0 { "due" } else { "then" }} {with_weekday(deadline)}"
  }

  [heading] + work_lines(assignment.copies, assignment.handed_out, assignment.has_final_deadline())
}

fn work_lines(copies: [FileCopy], handed_out: Date, has_final_deadline: Bool) -> List<Text> {
  copies.map(each => copy_line(each, release_note(each, handed_out, has_final_deadline)))
}

fn release_note(each: FileCopy, handed_out: Date, has_final_deadline: Bool) -> Text {
  match each.item.timing {
    :hold => " (solution, kept private)"
    :solution(_, _) if not has_final_deadline => " (solution, kept private)"
    :solution(_, day) => " (solution, out {with_weekday(day)})"
    :sheet(_, day) if day != handed_out => " (out {with_weekday(day)})"
    else => ""
  }
}

fn copy_line(each: FileCopy, usual_note: Str = "") -> Text {
  note = if each.file.was_kept_back { " (kept private, as last term)" } else { usual_note }
  "  {each.file.source()} -> {each.item.path}{note}"
}

fn remark_line(remark: Remark) -> Text { "{remark.subject}: {remark.text}" }

fn spare_days(planned: Plan) -> List<Date> {
  used = planned.lectures.count(lecture => lecture.place is :on(_))
  copy planned.calendar.teaching_days()[used..]
}

pub fn status_table(rows: [Row]) -> Text {
  cells = rows.map(row => {
    columns: List<Text> = [row.state.name, row.date.map(with_weekday) else "", row.path]
    columns
  })

  unicode.format_table(cells, [])
}

fn with_weekday(date: Date) -> Text { "{zone.format("%a", date.start_of_day())} {date}" }
