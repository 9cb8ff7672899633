// How the weeks in the copies' names are padded, in generated courses.
import ./helpers { autumn, days_after }
import ./plan { Plan }
import ./schedule { Item }
import ./stages { plan_for }

table Spelling | text: Str {
  spaced       | "Week "
  capital      | "Week"
  small        | "week"
  dashed       | "week-"
  letter       | "W"
}

table Part         | counts_for_padding: Bool {
  lecture          | true
  optional_lecture | true
  extra            | true
  sheet            | true
  solution         | true
  held             | false
  excluded         | false
  students_work    | false
}

type Zeros = Int where 1 <= it <= 2
type OldWeek = Int where 0 <= it <= 12
type TermWeeks = Int where 1 <= it <= 12
data Style { spelling: Spelling, zeros: Zeros? }

// Its week is written twice: as its folder's name, and at the start of its own.
data WeeklyFile { part: Part, week: OldWeek, styles: [Style; 2] }

type WeeklyFiles = List<WeeklyFile> where it.size <= 8

fn WeeklyFile.digits(self, style: Style) -> Text { "0".repeat(style.zeros else 0) + "{@week}" }

fn WeeklyFile.path(self, n: Int) -> Text {
  date = autumn(7 * @week + n % 7)
  rest = match @part {
    :lecture => "{date}-intro"
    :optional_lecture => "{date}-optional"
    :extra => "reading-{date}"
    :sheet => "lab{n}-{date}"
    :solution => "hw{n}-solution"
    :held => "midterm"
    :excluded => "{date}-draft"
    :students_work => "hw{n}-submission"
  }

  weeks = @styles.map(style => "{style.spelling.text}{@digits(style)}")
  "{weeks[0]}/{weeks[1]}_{rest}-v{n}.pdf"
}

// Only the term's first and last weeks have lectures, so the new weeks may be long or short, and
// some lectures may get no day.
fn weekly_plan(files: [WeeklyFile], term_weeks: TermWeeks) -> Plan {
  var paths: List<Text> = ["lecture-{autumn(0)}.pdf"]
  for n, file in files {
    paths.push(file.path(n))
    if file.part is :solution { paths.push("hw{n}-due-{autumn(7 * file.week + 6)}.pdf") }
  }

  var text = "term 2027-01-11 to {days_after("2027-01-11", 7 * term_weeks - 1)}\ndays Tue Thu\n"
  if term_weeks > 2 {
    text += "holiday 2027-01-18 to {days_after("2027-01-11", 7 * term_weeks - 8)}\n"
  }

  plan_for(paths, "include *midterm*\nexclude *draft*", calendar: text)
}

// A week in a renamed copy's path. `week` is when the copy is released.
data NewWeek { spelling: Spelling, digits: Text, week: Int }

fn new_weeks(files: [WeeklyFile], term_weeks: TermWeeks) -> List<NewWeek> {
  planned = weekly_plan(files, term_weeks)
  var found = List<NewWeek>()
  for n, file in files {
    item = planned.copies().first_where(each => each.file.source() == file.path(n))?.item
    if file.part is :held { expect item?.path == file.path(n) }
    some(Item { path, timing: :release(date) | :sheet(_, date) | :solution(_, date) }) =
      item else continue

    for at, written in path.cut('_').0.split('/').list() {
      spelling = file.styles[at].spelling
      digits = written.strip_prefix(spelling.text) else panic("{path} has lost its spelling")
      found.push(NewWeek { spelling, digits, week: planned.calendar.week_of(date) })
    }
  }

  found
}

// Returns the old weeks with a leading zero, from the files that count.
fn padded_weeks(files: [WeeklyFile]) -> List<(Spelling, Text)> {
  files.filter(file => file.part.counts_for_padding).flat_map(file => {
    file.styles
      .filter(style => style.zeros is not none)
      .map(style => (style.spelling, file.digits(style)))
  })
}

test "a new week is as long as the longest padded old week with its spelling" (
  files: WeeklyFiles,
  term_weeks: TermWeeks,
) {
  for new in new_weeks(files, term_weeks) {
    models = padded_weeks(files).filter(((spelling, _)) => spelling == new.spelling)
    width = models.map(((_, digits)) => digits.size).max() else 0
    expect new.digits == "{new.week}".pad_start(width, '0')
  }
}

test "one week with one spelling is always written one way" (
  files: WeeklyFiles,
  term_weeks: TermWeeks,
) {
  for _, alike in new_weeks(files, term_weeks).group_by(new => (new.spelling, new.week)) {
    for new in alike { expect new.digits == alike[0].digits }
  }
}

test "a course with no leading zeros gets none" (files: WeeklyFiles, term_weeks: TermWeeks) {
  var unpadded = copy files
  for edit file in unpadded {
    for edit style in file.styles { style.zeros = none }
  }

  for new in new_weeks(unpadded, term_weeks) { expect not new.digits.starts_with("0") }
}
