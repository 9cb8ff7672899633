# rollover

Copies last term's course into a new calendar. Lectures shift around the holidays, tutorials and
assignments keep in step with them, and the copies are renamed to match. During term, it moves each
file from a private folder to the students' as it falls due. It goes by names alone, so dates inside
your documents are yours to update.

Build it with `stet release -o out/rollover`, and put that folder on your PATH.

## Try it

    cd example
    rollover preview autumn spring.txt          # the new names, and what no longer fits
    rollover create autumn spring.txt spring    # makes private/, student/ and schedule.txt in spring/
    rollover status spring                      # what's released, due, waiting or held
    rollover extend spring hw1 2027-02-03       # a later deadline, which the solution waits for
    rollover release spring                     # moves what's due from private/ to student/
    rollover give spring syllabus.md            # moves a file or a folder now, ahead of its days

Share only student/, and run `release` daily, by hand or from cron. It prints nothing if nothing is
due. To change a file's day, or add a file, edit schedule.txt, which explains itself. Next term, roll
spring/ over in its turn.

A file in private/ with a `hold` line, or with no line, is *kept back*. At each rollover its copy gets
a `hold` line, until you give it a day or `give` it. If it's a sheet, the solutions to it get one too.
Last term's extensions and edited days are forgotten. A mistake in its schedule.txt stops `preview`
and `create`: mend the file, or rename it if this program didn't write it.

A file with a `hold` line belongs to the numbered assignment or tutorial that it's named for, such as
hw1 or tutorial2, whose `deadline` lines may stay. While such a sheet is in private/, its solutions
stay private too: `release` passes over them, `status` shows them as held, and `give` refuses them.

The exit code is 1 if something needs your attention, and 2 if the command couldn't be carried out.
`create` copies nothing while the preview has anything "to settle".

## Giving files early

`rollover give spring week2` moves the files in week2/, at any depth, without changing schedule.txt.
Write the path as `status` shows it. A kept-back file only moves if you name that very file.

A solution isn't given until its last deadline or meeting has passed and its sheets are out. It's
reported, the other files go ahead, and the exit code is 1. A kept-back file that's named like a
solution needs a `solution` line first, to say which deadlines are its own.

## The calendar file

    term 2027-01-11 to 2027-01-29
    days Tue Thu                      # one lecture on each
    tutorials Wed Fri                 # one tutorial group on each
    holiday 2027-01-18 to 2027-01-22  # or just one date
    last-deadline 2027-02-05          # if work may be due after term ends
    optional 2026-10-19               # last term's lecture of that day may be dropped
    required 2026-10-14               # this one may not, whatever its name says
    include syllabus.md
    exclude drafts/

Only `term` and `days` are needed. `include` and `exclude` take a path or a pattern, as in .gitignore.
It runs to the end of the line, so no comment can follow it. But an `include` that's just the name of
a file at the course's top, or directly in private/, public/ or student/, reaches no deeper. So
`include hw1-heaps.pdf` then leaves `hw1/alice/hw1-heaps.pdf` in doubt.

## How names are read

Folders' names count too. A week is `week03`, `Week 3`, `wk3` or `w3`. A date is `2026-10-05`,
`2026_10_05`, `2026.10.05` or `20261005`. src/words.stet has all the words.

Name a week's folder by its number alone: `week1/`, and not `week1-2026-10-05/`. A name can't tell
what such a date means, so it may stay in the copy's name. The preview then warns of it under
"To check", which doesn't stop the copy. If you rename a copy, change its line in schedule.txt too.

Each spelling of a week (`Week 3`, `week3`, `week-3` and `W3` all differ) is written one way in all
the renamed copies. If it ever had a leading zero in the path of a lecture (even a dropped one), an
extra, a tutorial, an assignment or a solution, it's padded to the length of the longest such number,
and otherwise it isn't padded.

| A name like | Is |
|-|-|
| `week3-2026-10-19-graphs.pdf`, `lectures/2026-10-19.pdf` | a lecture |
| `week2-2026-10-14-history-optional.pdf` | a lecture that may be dropped |
| `week3/notes.pdf`, `lecture5-code.zip` | an extra, which goes with that lecture |
| `2026-10-07-hw1-due-2026-10-13-late-2026-10-15.pdf` | an assignment (or `lab2`, `pset3`, `project`…) |
| `hw1-solution.pdf`, `solutions/hw1.pdf`, `hw1-key.pdf`, `hw1-marking-scheme.pdf` | its solution |
| `submissions/`, `marked/`, `hw1-feedback.pdf`, `grades.csv` | students' work, which no `include` will copy |
| `hw1-trees.pdf`, `hw1/alice/main.py` | in doubt, until you `include` or `exclude` it |
| `week4-2026-10-26-feedback-control.pdf`, `week2/key.pdf`, `hw1.key` | in serious doubt: `include` needs its whole path, and a pattern won't do |
| `week3/midterm-problems.pdf`, `week2/lab-exam.pdf` | in serious doubt too, since it may be an exam: with its whole path, it goes out as an assignment |
| `week3/questions-late-2026-10-23.pdf` | in serious doubt too, since that may be a deadline: write `due` before the date if it is |
| `2026-10-22-graphs.pdf`, `photos/20261005.jpg` | perhaps a lecture: put its week in its name, `exclude` it, or `include` its whole path to have it held |
| `syllabus.pdf` | left out, or copied and held if you `include` it |

If a lecture's title has a word such as "project", "reading" or "extension", put "lecture" before the title. The
word `key` or `solved` anywhere in a lecture's path puts it in serious doubt, even in
`public-key-ciphers`. Its `.key` extension doesn't, and nor does `model` or `worked` in its title.

A solution isn't tied to an assignment if its path names a kind of work that other work's sheets name,
and that assignment's don't. So `project-solution-1.pdf` isn't hw1's if you set a project too. It has
to be settled, and is held if you `include` it. `tutorial` and `seminar` are one kind.

## Tutorials

If the calendar has a `tutorials` line, a file is a tutorial's if its path has `tutorial` or `seminar`,
or a plural. It's judged as an assignment's is: `tutorial1-key.pdf` is a solution,
`tutorial1-alice.pdf` is in doubt, and `tutorial1-feedback.pdf` is students' work. But these are read
as if there were no such line:
- a path with a word for an assignment or an exam, such as `tutorial1-exercises.pdf` or
  `tutorials/sheet1.pdf`
- a name in which "lecture" comes first, such as `lecture-2026-10-19-git-tutorial.pdf`
- all of a tutorial's files, if any has a deadline

A tutorial is known by its number, else its week, else its date, and solutions are matched in that
order. Its old day is the latest date on its sheets. It follows the lectures that had been given by
then, uses no teaching day, and is never dropped.

Every group has every tutorial, in order of old day and then number. It meets on the first of its
weekdays that's in term, isn't a holiday, is after its previous tutorial and isn't before those
lectures. So a holiday delays only the group that it hits. If a group has no day left, nothing is
copied until you lengthen the term or exclude a tutorial.

Sheets go out with the last of those lectures, or else on term's first day. Solutions go out the day
after the last group's meeting. In the names, the old day becomes the earliest meeting, and each week
becomes that meeting's week.

The schedule calls it `tutorial1`, or with no number `tutorial-2027-01-15`, and has a `deadline` line
for each meeting. So `rollover extend spring tutorial1 2027-01-27` delays its solutions for a make-up
class.

## Limits

The program asks no question in most of these cases, so read the preview, and keep `include` patterns
narrow. It can't recognize a student's file that's named just like one of yours, or a solution that's
named like a sheet.

### A solution can come out early

- `week2/solutions.pdf` can be tied to the wrong work if the right work has a file in an earlier week.
  Name its work, as in `project1-solutions.pdf`.
- Renaming can move `week2/solutions.pdf` to another week, and the next rollover then ties it to that
  week's assignment. Name its work here too.
- `week4/solution1.pdf` waits only for hw1, and `tutorial1/solutions.pdf` only for that tutorial,
  whatever they really solve. Again, name their work.
- A backup such as `hw1.sol~` or `hw1.key~` goes out with the questions, as do `hw1.ans1` and
  `hw1.sol2`. Add `exclude *~`, and put `solution` in the others' names.
- If a tutorial has a deadline, `week1/tutorial1-2026-10-05-worked.pdf` goes out as a lecture, and so
  does a student's dated file. Write `solution` for `worked`, and exclude the student's.
- A word for a solution can be missed if it runs into the next, as in `solvedhw1` or
  `hw1solutionsv2`. Put a hyphen between the words.
- A `solution` line that you wrote is forgotten at the next rollover, so `hw1/code.py` goes out with
  the questions. Put `solution` in the file's name.
- A deadline is forgotten at the next rollover if the file that named it was deleted. Keep that file,
  or add the deadline again with `extend`.
- `week3/late-questions-2026-10-23.pdf` is taken for a lecture, so no solution waits for its date.
  Rename it `questions-late-due-2026-10-23.pdf`.
- Holding a sheet with no number during term, or deleting any sheet's line, doesn't keep its solutions
  back. Give them `hold` lines too. If that leaves work with no number wholly held, remove its
  `deadline` lines, or every release stops.

### Other files can reach students

- If your own file is in a folder, `include hw1-heaps.pdf` also includes `hw1/alice/hw1-heaps.pdf`.
  Write its whole path instead.
- `week2-2026-10-12-alice.pdf` is taken for a lecture. Exclude it if it's a student's.
- With `include *`, `week3/final-problems.pdf` goes out as an assignment, since `final` and `test`
  aren't words for an exam. Write `exam` in place of `problems`.
- A schedule.txt that lists no file and has lost its first comment is taken for your own, so nothing
  in private/ is kept back, and student/ is left out. Leave that comment in.

### Teaching can be moved, renamed or left out

- A date from years ago, as in `week1/data-2019-03-01.csv`, is taken for a day of last term, and can
  add a lecture or reorder the tutorials. Write it another way, such as `March-2019`.
- A tutorial with no date is guessed to have met at its week's first lecture. It can then come before
  that week's others, or slip by a week at every rollover. Put its date in a sheet's name.
- Numbered tutorials that have deadlines but no weeks become one assignment, and go out together. Put
  each one's week in its files' names.
- A word such as `W3C` or `w2v` is rewritten as if it were a week. Spell it another way, or rename the
  copy and change its line in schedule.txt.
- A student/ that's a link is left out as students' work. Put the real folder back before you roll it
  over.
- `week3-2026-10-21-project-feedback.pdf` is left out as students' work. Put "lecture" before its
  title, and include that whole path.
- `week5-2026-11-02-java-optional.pdf` is taken for an optional lecture. Add `required 2026-11-02`.
- `hw1/model.py` is taken for a solution. Rename it `hw1/starter.py` if it isn't one.

### During term

- Under a umask of 077, `release` makes folders that students can't enter. Run `umask 022` first.
- `give` takes minutes on an assignment with thousands of sheets and solutions. Leave the solutions
  to `release`, which takes seconds.
- `give` can't find a path as `status` shows it if the name has an invisible character or isn't
  UTF-8. Give its folder instead, or rename the file and change its line.

## What's proved

The proofs start from what has been read in each file's name, the calendar and the old schedule. They
end at the schedule that `create` writes (see src/promises.stet), and at the calls that copy or move
a file. Two gaps run through the rules for solutions:

- **Reading whose solution a file is, from its name, is only tested.** A misread one waits for the
  wrong deadline, as `week4/solution1.pdf` does for hw1's if it solves week 4's exercises. So check in
  the preview that each solution is under its own assignment or tutorial.
- **"Due" means that a file's day has come,** and not that it has moved. If `release` can't move a
  sheet, it reports that, and still moves the solution on its day.

**Lectures**
- They keep their order, and only land on teaching days that are in term and aren't holidays. Each of
  a lecture's files is scheduled for its day, unless it was kept back.
- One is only dropped if the calendar or all of its own files mark it optional, the calendar doesn't
  require it, and no teaching day is free. That doesn't cover a file that wasn't recognized as a
  lecture, so look through the preview's "Not copied". Asking about a dated one is only tested.

**Tutorials** (one with a deadline or a word for an assignment counts as an assignment instead)
- Every group meets for each one, in order of old day, on its own weekday, in term and not on a
  holiday. The sheets and the remaining lectures that it follows are due by then, unless kept back.
- A tutorial's solution that's copied is either held, or tied to the only tutorial that its name fits.
  It isn't due until every group has met for that one, or before its sheets.

**Assignments and solutions**
- An assignment has all the sheets with its kind and number (or week), and every deadline that they
  or its solutions name.
- Its dates aren't holidays, get no closer together, and don't come before any remaining lecture that
  they used to follow. A solution may come out on a holiday.
- A path with words for both an assignment and a solution is never taken for a sheet or a lecture.
- A sheet or an extra with a word such as `key` or `solved` is only copied if an `include` line gives
  its whole path. So is a lecture with either of those two, and a sheet or a solution with a word such
  as `exam`, `midterm` or `quiz`.
- Unless it's a tutorial's, a solution that's copied is either held, or tied to the only assignment
  that its name fits. It isn't due until all of that one's deadlines have passed, and is held if a
  sheet comes after the last or was kept back.
- An assignment never gets a solution that names a kind of work which only other work's sheets name.
  Sheets that are left out don't count, and finding the kinds in a path is only tested.
- A solution that names only a week, such as `week1/solutions.pdf`, is never tied to an assignment if
  that week has a tutorial too. It has if it's the earliest week in that tutorial's sheets' paths, or
  one of its lectures was in the same Monday to Sunday as the tutorial's old day.

**Solutions, however you edit the schedule**
- `release` and `give` only move a file that's named like a solution if it has a `solution` line. The
  assignment on that line must have a deadline, and all of its deadlines must have passed.
- They don't move it while a sheet that's named for that assignment's kind and number has a `hold`
  line, unless they looked for that sheet in private/ and it wasn't there. Reading from a held file's
  name that it's a sheet, and whose, is only tested.
- They take the schedule's word for which assignment that is, and for its deadlines. `give` doesn't
  wait for the day on the `solution` line itself.
- Two kinds of file aren't covered, so a `release` or `sheet` line can let them out early:
  - An exam's answers, such as `midterm-answers.pdf`. They're held at first, and `give` treats them
    like any other file.
  - A tutorial's solution that's named like `tutorialsol.pdf`, or only says `key`, `model`, `worked`
    or `solved`.

**Students' work**
- No file is copied whose path has a word such as `submission`, `handin` or `roster`, whatever you
  include. Nor is one that was listed as a link.
- The same goes for a word such as `student`, `marked`, `grades` or `feedback`, with two exceptions.
  One is the student/ of a folder that was rolled over. The other is a word that could be in a dated
  lecture's title, as in `week4-2026-10-26-feedback-control.pdf` or `week4-2026-10-26-grades.csv`.
  Such a file is only copied if an `include` line gives its whole path.
- If an `include` is just the name of a file that was listed at the course's top, or directly in
  private/, public/ or student/, it includes nothing in a deeper folder.

**Your files**
- The copy of a file that was kept back gets a `hold` line and no other, so it never falls due.
- `create` copies nothing if a required lecture or a group's tutorial has no day, work runs past
  `last-deadline`, two files would share a name, or anything else is on the list "to settle".
- If it succeeds, it has copied every file that was selected, except those of dropped lectures.
- `release` tries every file that's due, except the solutions to a held sheet, and no other.
- `give` moves nothing that its path doesn't cover, and no kept-back file but the very one that you
  name. It tries every other file there that's in the schedule and isn't a solution or named like one.
- Neither renames one file over another, and they only remove a name from private/ if they have just
  seen that same file in student/.

**Checked on every run:** `create` reads its schedule's text back before it copies anything, and stops
unless that gives the schedule that it planned.

**Only tested:**
- Splitting a name into words, weeks and dates, and the rest of what it means: which dates are
  deadlines, which assignment it names, which lecture an extra goes with, and whether it's in doubt.
- Working out when a sheet was handed out last term.
- Telling which files are a tutorial's, gathering its sheets, finding its week and its old day, and
  ordering tutorials that share a day.
- That a tutorial's sheets, meetings and solutions get the very days that are given above.
- Noticing names that contradict each other, a file with a folder's name, and a deadline that can't
  be read or isn't in its own assignment's files.
- Writing the new dates into the names, warning of those that stay, and numbering and padding the weeks.
- Listing the old folder, telling whether it was rolled over and what's in its private/, reading or
  refusing its schedule, and copying each file's bytes.
- Reading the calendar, an edited schedule and the clock, and what `extend` saves.
- That a held sheet's solutions come out once it has left private/.
- That `give` finds a file with no line, gives a solution once that's safe, and waits until its sheets
  are in student/.
- What `preview`, `status` and `give` print, and that a sound course is accepted.
- Surviving crashes, disk faults and two runs at once.

The tests include generated courses in many naming styles, which are created, extended and released.
