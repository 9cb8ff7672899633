# rollover

rollover is for a lecturer whose files are named by week and date. It copies last term's course into
a new calendar, moves the lectures around the holidays, keeps tutorials and assignments in step with
them, and renames the copies. During term, it moves each file from a private folder to the students'
as it falls due. It goes by names alone, so dates inside your documents are yours to update.

Build it with `stet release -o out/rollover`, and put the folder out/ on your PATH.

## Rolling a course over

Run these commands in example/, where last term's course is in autumn/. You describe the new term in
a calendar file. This one's term is already over, so that you can see its files released.

    $ cat winter.txt
    term 2026-11-30 to 2026-12-18
    days Tue Thu
    holiday 2026-12-07 to 2026-12-11  # Reading week
    include syllabus.md

`preview` changes nothing. It shows each file's new name, and what no longer fits.

    $ rollover preview autumn winter.txt
    Lectures
      Mon 2026-10-05 -> Tue 2026-12-01
        week1-2026-10-05-intro.md -> week1-2026-12-01-intro.md
      Wed 2026-10-07 -> Thu 2026-12-03
        week1-2026-10-07-lists.md -> week1-2026-12-03-lists.md
      Mon 2026-10-12 -> Tue 2026-12-15
        week2-2026-10-12-trees.md -> week3-2026-12-15-trees.md
      Wed 2026-10-14 -> dropped (optional)
      Mon 2026-10-19 -> Thu 2026-12-17
        week3-2026-10-19-graphs.md -> week3-2026-12-17-graphs.md

    Assignments
      hw1: out Thu 2026-12-03, due Wed 2026-12-16, then Fri 2026-12-18
        week1-2026-10-07-hw1-due-2026-10-13-late-2026-10-15.md -> week1-2026-12-03-hw1-due-2026-12-16-late-2026-12-18.md
        hw1-solution.md -> hw1-solution.md (solution, out Sat 2026-12-19)

    Copied, but kept private
      syllabus.md

    Not copied
      week2-2026-10-14-history-optional.md: its optional lecture no longer fits
      submissions/: students' work

    Ready to copy 7 files.

If the preview lists anything "to settle", do as it says, since nothing is copied until then. `create`
prints the same preview, and makes the new folder.

    $ rollover create autumn winter.txt winter | tail -n 1
    Copied 7 files. They stay private until they're released.

The folder winter/ now has the copies in private/, an empty student/, and a schedule.txt that gives
each file its day. Share only student/. Next term, you can roll winter/ over in its turn.

## Releasing it

If a student gets an extension, record it with `extend`, and the solution will wait for it.

    $ rollover extend winter hw1 2099-01-30
    Solutions to hw1 stay private until 2099-01-30 is over.

Run `release` daily, by hand or from cron. It moves what's due to student/, and prints nothing if
nothing is due.

    $ rollover release winter
    released week1-2026-12-01-intro.md
    released week1-2026-12-03-lists.md
    released week3-2026-12-15-trees.md
    released week3-2026-12-17-graphs.md
    released week1-2026-12-03-hw1-due-2026-12-16-late-2026-12-18.md

`give` moves a file or a whole folder now, and `status` shows where everything stands.

    $ rollover give winter syllabus.md
    released syllabus.md
    $ rollover status winter
    released  Tue 2026-12-01  week1-2026-12-01-intro.md
    released  Thu 2026-12-03  week1-2026-12-03-lists.md
    released  Thu 2026-12-03  week1-2026-12-03-hw1-due-2026-12-16-late-2026-12-18.md
    released  Tue 2026-12-15  week3-2026-12-15-trees.md
    released  Thu 2026-12-17  week3-2026-12-17-graphs.md
    waiting   Sat 2099-01-31  hw1-solution.md
    released                  syllabus.md

To change a file's day, or add a file, edit schedule.txt, which explains itself. The exit code is 1
if something needs your attention, and 2 if the command couldn't be carried out.

### Keeping files back, and giving them early

A file in private/ with a `hold` line, or with no line, is *kept back*. At each rollover its copy gets
a `hold` line, until you give it a day or `give` it. If it's a sheet, the solutions to it get one too.
Last term's extensions and edited days are forgotten.

While a numbered sheet such as hw1's or tutorial2's has a `hold` line and is in private/, its
solutions stay there too. `release` passes over them, `status` shows them as held, and `give` refuses
them. Their `deadline` lines may stay.

`give` takes a path as `status` shows it, and doesn't change schedule.txt. It only moves a kept-back
file if you name that very file. It refuses a solution until its last deadline or meeting has passed
and its sheets are out, but the other files go ahead. A kept-back solution needs a `solution` line
first, though an exam's answers don't.

## The calendar file

    term 2027-01-11 to 2027-01-29
    days Tue Thu                      # one lecture on each
    tutorials Wed Fri                 # one tutorial group on each
    holiday 2027-01-18 to 2027-01-22  # or just one date
    last-deadline 2027-02-05          # if work may be due after term ends
    optional 2026-10-19               # last term's lecture of that day may be dropped
    required 2026-10-14               # this one may not, whatever its name says
    include syllabus.md
    exclude drafts/

Only `term` and `days` are needed. `include` and `exclude` take a path or a pattern, as in .gitignore,
and no comment can follow it. But an `include` that's just the name of a file at the course's top, or
directly in private/, public/ or student/, reaches no deeper.

## What's proved, and what's only tested

The proofs start from what has been read in each file's name, the calendar and the old schedule. They
end at the schedule that `create` writes (see src/promises.stet), and at the calls that copy or move
a file. **Reading a name is only tested,** so check in the preview that each solution is under its
own work, and look through "Not copied". The Limits below list the names that are known to be misread.

These rules are proved:

- **Lectures** keep their order, and only land on teaching days that are in term and aren't holidays.
  One is only dropped if you marked it optional and no teaching day is free.
- **Every group meets for every tutorial,** in order, on its own weekday, in term and not on a holiday.
  The sheets and the remaining lectures that it follows are due by then, unless they were kept back.
- **An assignment** has all of its sheets, and every deadline that they or its solutions name. Its
  dates aren't holidays, get no closer together, and don't come before any remaining lecture that
  they used to follow.
- **A solution** that's copied is either held, or tied to the only assignment or tutorial that its
  name fits. It isn't due before its sheets, or until all of its deadlines or meetings have passed.
  But if `release` can't move a sheet that's due, it says so, and still moves the solution on its day.
- An assignment never gets a solution that names a kind of work which only other work's sheets name.
  Nor does it get one that names only a week, if that's the week of a tutorial too.
- A sheet, an extra or a lecture with the word `key` or `solved` is only copied if you include its
  whole path. So is a sheet or a solution with a word such as `exam`, `midterm` or `quiz`.
- **However you edit the schedule,** `release` and `give` only move a file that's named like a solution
  if it has a `solution` line, and the work on that line has deadlines which have all passed. They
  don't move it while a numbered sheet of that work has a `hold` line, unless they looked for that
  sheet in private/ and it wasn't there. A `release` or `sheet` line can still let out an exam's
  answers, or a tutorial's solution that's named like `tutorialsol.pdf` or only says `key`, `model`,
  `worked` or `solved`.
- **Students' work** isn't copied, whatever you include, if its path has a word such as `submission`
  or `handin`, and nor is a file that was listed as a link. The same goes for a word such as `student`,
  `marked` or `feedback`, unless it could be in a dated lecture's title and you include the whole
  path. In a folder that was rolled over, student/ doesn't count as part of the path.
- An `include` of just the name of a file at the course's top includes nothing in a deeper folder.
- The copy of a file that was **kept back** gets a `hold` line and no other.
- **`create`** copies nothing if a required lecture or a group's tutorial has no day, work runs past
  `last-deadline`, two files would share a name, or anything else is left to settle. If it succeeds,
  it has copied every file that was selected, except those of dropped lectures.
- **`release`** tries every file whose day has come, except the solutions to a held sheet, and no other.
- **`give`** moves nothing that its path doesn't cover, and no kept-back file but the one that you name.
  It tries every other file there that's in the schedule and isn't a solution or named like one.
- Neither of them renames one file over another, and they only remove a name from private/ if they
  have just seen that same file in student/.

On every run, `create` also checks that its schedule's text reads back as it was planned.

The rest is only tested, with examples and with generated courses in many naming styles. Tests check:

- how names are read, including which dates are deadlines, whose sheet or solution a file is, which
  lecture an extra goes with, when work was handed out, and what's in doubt;
- that it notices names that contradict each other, a file with a folder's name and a stray deadline;
- the very days that sheets and tutorials get, and the new dates and weeks in the names;
- how it lists folders, copies bytes, and reads the calendar, a schedule and the clock;
- what the commands print, what `extend` saves, and that a sound course is accepted;
- that `give` finds a file with no line, and gives a solution once that's safe and its sheets are out;
- that a held sheet's solutions come out once it has left private/;
- that it survives crashes, disk faults and two runs at once.

## How names are read

Folders' names count too. A week is `week03`, `Week 3`, `wk3` or `w3`. A date is `2026-10-05`,
`2026_10_05`, `2026.10.05` or `20261005`. src/words.stet has all the words, and NOTES.md has the
rules for rarer cases.

| A name like | Is |
|-|-|
| `week3-2026-10-19-graphs.pdf`, `lectures/2026-10-19.pdf` | a lecture |
| `week2-2026-10-14-history-optional.pdf` | a lecture that may be dropped |
| `week3/notes.pdf`, `lecture5-code.zip` | an extra, which goes with that lecture |
| `2026-10-07-hw1-due-2026-10-13-late-2026-10-15.pdf` | an assignment (or `lab2`, `pset3`, `project`…) |
| `hw1-solution.pdf`, `solutions/hw1.pdf`, `hw1-key.pdf`, `hw1-marking-scheme.pdf` | its solution |
| `submissions/`, `marked/`, `hw1-feedback.pdf`, `grades.csv` | students' work, which no `include` will copy |
| `hw1-trees.pdf`, `hw1/alice/main.py` | in doubt, until you `include` or `exclude` it |
| `week4-2026-10-26-feedback-control.pdf`, `week2/key.pdf`, `hw1.key` | in serious doubt: `include` needs its whole path, and a pattern won't do |
| `week3/midterm-problems.pdf`, `week2/lab-exam.pdf` | in serious doubt too, since it may be an exam: with its whole path, it goes out as an assignment |
| `week3/questions-late-2026-10-23.pdf` | in serious doubt too, since that may be a deadline: write `due` before the date if it is |
| `2026-10-22-graphs.pdf`, `photos/20261005.jpg` | perhaps a lecture: put its week in its name, `exclude` it, or `include` its whole path to have it held |
| `syllabus.pdf` | left out, or copied and held if you `include` it |

If a lecture's title has a word such as "project", "reading" or "extension", put "lecture" before the
title. The word `key` or `solved` anywhere in a lecture's path puts it in serious doubt, even in
`public-key-ciphers`. Its `.key` extension doesn't, and nor does `model` or `worked` in its title.

Name a week's folder `week1/`, and not `week1-2026-10-05/`, since such a date may stay in the copy's
name. The preview then warns of it under "To check", which doesn't stop the copy.

### Tutorials

If the calendar has a `tutorials` line, a file is a tutorial's if its path has `tutorial` or `seminar`,
or a plural. It's judged as an assignment's is, so `tutorial1-key.pdf` is a solution. But a path is
read as if there were no such line if it has a word for an assignment or an exam, if "lecture" comes
first in its name, or if any of that tutorial's files has a deadline.

A tutorial uses no teaching day, and is never dropped. Its sheets go out with the last lecture that
it followed last term. Each group meets on its next free day from then on, so a holiday delays only
the group that it hits. Solutions go out the day after the last group's meeting.

The schedule calls it `tutorial1`, or with no number `tutorial-2027-01-15`, and has a `deadline` line
for each meeting. So `extend` can delay its solutions for a make-up class.

## Limits

The program asks no question in most of these cases, so read the preview, and keep `include` patterns
narrow. It can't recognize a student's file that's named just like one of yours, or a solution that's
named like a sheet.

### A solution can come out early

- `week2/solutions.pdf` can be tied to the wrong work if the right work has a file in an earlier week.
  Name its work, as in `project1-solutions.pdf`.
- Renaming can move `week2/solutions.pdf` to another week, and the next rollover then ties it to that
  week's assignment. Name its work here too.
- `week4/solution1.pdf` waits only for hw1, and `tutorial1/solutions.pdf` only for that tutorial,
  whatever they really solve. Again, name their work.
- A backup such as `hw1.sol~` or `hw1.key~` goes out with the questions, as do `hw1.ans1` and
  `hw1.sol2`. Add `exclude *~`, and put `solution` in the others' names.
- If a tutorial has a deadline, `week1/tutorial1-2026-10-05-worked.pdf` goes out as a lecture, and so
  does a student's dated file. Write `solution` for `worked`, and exclude the student's.
- A word for a solution can be missed if it runs into the next, as in `solvedhw1` or
  `hw1solutionsv2`. Put a hyphen between the words.
- A `solution` line that you wrote is forgotten at the next rollover, so `hw1/code.py` goes out with
  the questions. Put `solution` in the file's name.
- A deadline is forgotten at the next rollover if the file that named it was deleted. Keep that file,
  or add the deadline again with `extend`.
- `week3/late-questions-2026-10-23.pdf` is taken for a lecture, so no solution waits for its date.
  Rename it `questions-late-due-2026-10-23.pdf`.
- Holding a sheet with no number during term, or deleting any sheet's line, doesn't keep its solutions
  back. Give them `hold` lines too. If that leaves work with no number wholly held, remove its
  `deadline` lines, or every release stops.

### Other files can reach students

- If your own file is in a folder, `include hw1-heaps.pdf` also includes `hw1/alice/hw1-heaps.pdf`.
  Write its whole path instead.
- `week2-2026-10-12-alice.pdf` is taken for a lecture. Exclude it if it's a student's.
- With `include *`, `week3/final-problems.pdf` goes out as an assignment, since `final` and `test`
  aren't words for an exam. Write `exam` in place of `problems`.
- A schedule.txt that lists no file and has lost its first comment is taken for your own, so nothing
  in private/ is kept back, and student/ is left out. Leave that comment in.

### Teaching can be moved, renamed or left out

- A date from years ago, as in `week1/data-2019-03-01.csv`, is taken for a day of last term, and can
  add a lecture or reorder the tutorials. Write it another way, such as `March-2019`.
- A tutorial with no date is guessed to have met at its week's first lecture. It can then come before
  that week's others, or slip by a week at every rollover. Put its date in a sheet's name.
- Numbered tutorials that have deadlines but no weeks become one assignment, and go out together. Put
  each one's week in its files' names.
- A word such as `W3C` or `w2v` is rewritten as if it were a week. Spell it another way, or rename the
  copy and change its line in schedule.txt.
- A student/ that's a link is left out as students' work. Put the real folder back before you roll it
  over.
- `week3-2026-10-21-project-feedback.pdf` is left out as students' work. Put "lecture" before its
  title, and include that whole path.
- `week5-2026-11-02-java-optional.pdf` is taken for an optional lecture. Add `required 2026-11-02`.
- `hw1/model.py` is taken for a solution. Rename it `hw1/starter.py` if it isn't one.

### During term

- Under a umask of 077, `release` makes folders that students can't enter. Run `umask 022` first.
- `give` takes minutes on an assignment with thousands of sheets and solutions. Leave the solutions
  to `release`, which takes seconds.
- `give` can't find a path as `status` shows it if the name has an invisible character or isn't
  UTF-8. Give its folder instead, or rename the file and change its line.
