# Notes

## Rules that must always hold
1. My lectures stay in the order that I gave them.
2. No lecture lands on a holiday, or on a day when I don't teach.
3. Only a lecture that I marked optional is dropped, and only if there's no room for it.
4. Students have had an assignment's lectures before it's due, and have as long for it as before.
5. Every group has every tutorial, in order, never on a holiday or before a lecture that it follows.
6. Nobody sees a solution until its assignment's last deadline has passed, or every group has met for
   its tutorial. Nor does anyone see it before its sheets, or while I hold back its numbered
   assignment's sheet.
7. An assignment never gets a solution that names a kind of work which only other work's sheets name.
8. A lecture's file with the word `key` or `solved` is only copied if I included its whole path.
9. Former students' work is never copied.
10. Including a file at the course's top by its name never includes another file of that name in a
    deeper folder.
11. A file that I kept back stays private, however often I roll the course over, until I give it a day
    or `give` that very file.
12. `give` moves nothing that its PATH doesn't cover.
13. None of my files is lost or overwritten, even if a run is cut short.
14. Among the renamed copies, one week with one spelling is always written one way, and none has a
    leading zero if none of my weeks had one.

## Other rules
- Lectures take the teaching days in turn, so spare days come last. The latest optional ones go first.
- Files with one date are one lecture. It's optional only if each of their titles begins or ends with
  that word, or the calendar says so.
- A lecture goes by the first date in its path. Unless that's on a numbered lecture's folder, a file
  below it with another date that's within a year is in serious doubt.
- A dated extra goes with the latest lecture up to its date, or its week's first if that came later.
- A copy with the name of a folder stops the copy, and so do lectures whose weeks and dates disagree.
- Weeks run from Monday, and a week of holidays has a number. Every week in a path is rewritten.
- Each copy under Lectures, Tutorials or Assignments with a date that wasn't rewritten gets one
  warning, which gives the first such date in the form 2026-10-05. These come last under "To check",
  in the preview's order. A date that moves to the very same day counts as rewritten.
- A week's spelling is its word and whatever comes before its number, exactly as written. If it ever
  had a leading zero in the path of a lecture (even a dropped one), an extra, a tutorial, an assignment
  or a solution, it's padded to the length of the longest such number. A lone 0 isn't a leading zero.
- Files that are left out, are students' work or are "copied, but kept private" have no say in how
  weeks are padded, and the last keep their names. Nor has a file that's in doubt or has no place,
  until it's settled. A lecture or tutorial with no room and a solution with no deadline do count.
- An assignment depends on all the lectures that had been given by its deadline last term. If one is
  dropped, the assignment stays, and the preview warns if it was under way or the next due.
- The last deadline is the latest of the due date, any late deadlines and any extensions. It lasts
  all day, so a solution comes out the next day at the earliest.
- Each date of an assignment stays as many days after its lecture as it was, or more to keep the gap
  from its previous date. It then moves past holidays, and past weekends unless it was on one. But
  work is handed out by the next lecture.
- An assignment with no date of its own was handed out at its week's first lecture, or else a week
  before it was due. One with no number is known by its week, and is named for its new date.
  If that name is taken, it gets -2, -3 and so on.
- A date on its other files, such as hints, doesn't delay the sheet that has the deadline, or one from
  an earlier week. A sheet with no date and a later week goes with that week's first lecture, or its
  Monday if there's none, unless it was due by then.
- A solution is matched by kind and number, or else by week. One that matches no assignment or several
  has to be included or excluded, as does an exam that's named by week or filed like a lecture. If
  included, it's held.
- So does a solution with no word for an assignment that matches one by its week alone, if that week
  has a tutorial too. It has if it's that tutorial's week, or the tutorial's old day falls in the same
  Monday to Sunday as one of its lectures. A tutorial with a deadline doesn't count.
- So does a solution that matches just one assignment, but names a kind of work that only other work's
  sheets name, as `project-solution-1.pdf` may. Those sheets count even if they're held, but not if
  they're left out or in doubt. `tutorial` and `seminar` are one kind. With no `tutorials` line, a
  tutorial's files are only sheets if they have a deadline or a word for an assignment.
- A solution with no number counts as matching several if its path has more than one week, as
  `week1-3-solutions.pdf` and `week3/week2-solutions.pdf` do.
- A file that names several assignments stops the copy if its deadline is later than the one that
  any of their solutions would wait for. Its numbers count as a range, so `hw1-3` includes hw2.
- So does a later deadline in the name of a file that's left out or held, or of an extension that
  matches no sheet, such as `week2-essay-extended-to-2026-10-23.pdf`. An excluded file's doesn't count.
  If it's a solution that may solve other work, that work's solutions have to wait for it too.
- A deadline that can't be read, such as `due-Oct-30`, `late-week4` or `due-5pm-2026-10-30`, puts its
  file in serious doubt. A weekday may come before the date.
- In a path with no word for an assignment, a solution or a deadline, a word for lateness counts if
  it begins a name, or a date follows it and "lecture" doesn't come before it. A month, a week or two
  numbers in a row count as a date there, and one number doesn't.
- A file in serious doubt gets one line, and its whole path settles every such doubt. A word for an
  exam is only given as the reason if there's no other.
- An assignment stops the copy if any of its files has it due before it was handed out.
- A solution is held if its assignment has no deadline, or a sheet that comes after the last one,
  until `extend` or the schedule gives it a deadline that follows them all.
- A deadline counts as a date in the path of a file that isn't a lecture or an assignment, so that
  file has to be settled too.
- Two known words that run together are read apart if one means a solution or students' work, as in
  `hwsolutions`. So are `resubmitted`, `samplesolutions` and a word after initials, as in `TAGrades`.
  `GradeBook`, `mark-scheme`, `marking-scheme` and `hand in` are each one word. An extension only
  counts if it's such a word, as `.sol` and `.marks` are.
- A file is only at the course's top, for an `include` of its name, if its folder is entered. So one
  in an excluded private/, or in a student/ that counts as students' work, isn't.
- `exclude` beats `include`. Hidden files and special files are never copied.
- A leading private/ or public/ is dropped from an old path. So is student/, but only in a folder
  that was rolled over. Anywhere else it counts as students' work.
- A folder was rolled over if it has a valid schedule.txt that lists a file or has our heading.
- A schedule.txt that `release` would refuse, even for being a link or not UTF-8, stops `preview` and
  `create` if it's beside private/ and student/. If it has our heading, private/ is enough.
- A file that was kept back is judged, placed and renamed like any other. One that's in student/
  wasn't kept back, whatever its line says.
- An assignment or a tutorial with nothing but `hold` lines gets no `deadline` lines.
- The new folder has to be missing or empty. Only its owner can enter private/, and the copies in it
  are as readable as the umask allows.
- Days go by the machine's clock and time zone, and a file is due from the start of its day.
- Any mistake in schedule.txt stops every release. A file that's missing, or whose name is taken in
  student/, is reported and doesn't stop the others. A released file is never taken back.
- A `release` or `sheet` line for a file that's named like a solution is a mistake. That goes for a
  marking scheme too, even in a schedule that an older version wrote.
- A held file that names several pieces of work belongs to each, so `hw1-3.pdf` is hw2's too. A held
  sheet keeps back each `solution` line that names its work, or whose file is named for that work.
- The schedule calls a tutorial with a deadline by a date, so a `hold` line can't be traced to it,
  except that a solution with its number waits.
- A held sheet that's behind a link counts as being in private/, and any other failure to look for
  one stops the command.
- `extend` refuses a date before the last deadline, meeting or sheet, and an assignment or a tutorial
  whose solution is already out. It takes numbered work even if all of its files are held, and renames
  nothing.
- `give` doesn't wait for a solution's own day, and `status` then calls it released, and not exposed.
  It reports one that it refuses, even in a folder, unless that's kept back or already out.
- If the schedule has a tutorial, `give` does wait for the day on the `release` or `sheet` line of a
  file that's named like a tutorial's solution.
- A PATH that ends in a slash only names a folder. It's compared exactly, so `./week2` names nothing.
- If a path has `tutorial` or `seminar` in several names, the last decides whether "lecture" comes
  first. So `Lectures and Tutorials/tutorial1.pdf` is a tutorial's, and
  `tutorials/lecture3-git-tutorial.pdf` isn't.
- A weekday that `tutorials` repeats is one group. It's a mistake if its lines name no day at all.
- In a tutorial's path, `tutorial` and `seminar` are read as `hw` is. So `tutorialkey` is two words,
  and `tutorial1-late-2026-10-15` has a deadline.
- A tutorial has a deadline even if the file that names it is in doubt or is left out, unless that's
  excluded. One that can't be read only puts its own file in serious doubt.
- A tutorial is known by its number, else its week, else its date. Each of its files goes by the latest
  date in its path. Its old day is its sheets' latest, and its week their earliest, as an assignment's is.
- A tutorial's solution is matched only by the first that it has of a number, a week and a date, which
  has to be the old day. With none, it matches every tutorial. If it matches several, it has to be
  settled, even if all but one of them have deadlines.
- Groups take the tutorials in order of old day and then number, and those with no number come first.
  A group meets on the first of its weekdays that's in term, isn't a holiday, is after its previous
  tutorial and isn't before the lectures that had been given by the old day.
- In a tutorial's names, the old day becomes the earliest meeting, and each week becomes that
  meeting's.
- `last-deadline` doesn't limit tutorials. If one follows no lecture, its sheets go out on term's first
  day, even if that's a holiday. Any solution may come out on a holiday.
- A tutorial with no day left gets no warning, even if it's the first after a dropped lecture.
