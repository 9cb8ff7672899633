# Reviews

## 2027-01-08, at 89e0dcf

I read the code, and tried the built program on names that resemble weeks and solutions, tutorials
beside assignments, second rollovers, one course inside another, the same files twice, edited and
cut-short schedules, links, odd paths for `give`, killed runs, six runs at once, and 10,000 files.
No file was lost or overwritten, and `give` moved nothing outside its PATH.

Each case was run on 2027-01-08, as `create old calendar.txt new` and then `release new`. Unless it
says otherwise, old/ also has four lectures, `week1-2026-10-05-intro.pdf`, `week2-2026-10-12-lists.pdf`,
`week3-2026-10-19-trees.pdf` and `week4-2026-10-26-graphs.pdf`, and the calendar is:

    term 2026-12-21 to 2027-02-26
    days Mon

### Bugs, worst first

**1. A solution with a number after the word goes out with another assignment's.**
- Input: `week1-hw1-due-2026-10-09.pdf`, `week2-project-due-2026-10-30.pdf` and
  `project-solution-1.pdf`. No `include` is needed.
- Right: it waits for the project's deadline of 2027-01-15, as `project-solution.pdf` does, or is asked
  about. SPEC.md forbids an earlier release, and NOTES.md matches "by kind and number".
- Seen: "Ready to copy", with no warning. It's scheduled as hw1's for 2026-12-26, two days before the
  project is even handed out, and `release` moved it.
- So did `project-solution (1).pdf` and `project/solution1.py`. Beside
  `week4/exercises-due-2026-10-30.pdf` and `week1/hw1-due-2026-10-09.pdf`,
  `week4/exercises-answer1.pdf` and `week4/solution1.pdf` were moved to week1/ and released as hw1's.

**2. A solution that names a tutorial waits only for some homework.**
- Input: `week1/tutorial1-due-2026-10-30.pdf`, `week2/hw1-due-2026-10-14.pdf` and
  `week2/tutorial1-solutions.pdf`, with `tutorials Wed Fri` and `include *tutorial*`. Without the
  `include`, the preview only asks whether such files are your own.
- Right: it waits for tutorial 1's deadline of 2027-01-15, or is held (SPEC.md, rule 5).
- Seen: no warning. It's scheduled as hw1's for 2026-12-31, and `release` moved it. So it did with
  `tutorials/tutorial1-due-2026-10-30.pdf`, `week1/hw1-due-2026-10-09.pdf` and
  `week1/tutorial1-solutions.pdf`.
- With those calendar lines and that hw1, `hw1-and-tutorial3-solutions.pdf` was released before
  `week4/tutorial3.pdf` had gone out or any group had met for it, against rule 13.

**3. A deadline in a held solution's name is ignored.** The last session noticed this, and it's still so.
- Input: `week1-hw1-due-2026-10-09.pdf`, `week1-lab1-due-2026-10-09.pdf`, `hw1-key.pdf` and
  `week1-solutions-resit-2026-10-30.pdf`, with an `include` line for the last.
- Right: the copy stops, as NOTES.md says of a later deadline in a file "that's left out or held".
- Seen: "Ready to copy". `hw1-key.pdf` is scheduled for the day after hw1's first deadline, and moved.

**4. A week's solution isn't asked about if the other work has a file in an earlier week.**
- Input: `week2/hw1-due-2026-10-13.pdf`, `week1/tutorial2-hints.pdf`, `week2/tutorial2-2026-10-22.pdf`
  and `week2/solutions.pdf`, with `tutorials Wed Fri`.
- Right: it's to be settled. The ticket asks for that, and README.md's Limits promise it if both have
  that week "in their sheets' paths".
- Seen: no question. It's scheduled as hw1's for 2026-12-30, and moved, though the last group meets on
  2027-01-08.
- Likewise `week2/solutions.pdf` waited only for `week2/lab1-due-2026-10-14.pdf`, though
  `week2/project1-due-2026-10-30.pdf` was beside it, when there was also a `week1/project1-brief.pdf`.

**5. `give` takes minutes on a large assignment.**
- Input: `hw1/week1-due-2026-10-09.pdf`, and 5,000 empty files in each of `hw1/starter/src/` and
  `hw1/solution/src/`, as a project with its dependencies has, with `include hw1/`. Run `give new hw1`.
- Right: seconds. `release` moved the same files in 5 s.
- Seen: 115 s, and 97 s more to repeat it with nothing left to move. With 2,000 of each it took 17 s.

**6. A word in a title is rewritten as a week.**
- Input: just `week1-2026-10-05-W3C-standards.pdf`, `week2-2026-10-12-w2v.pdf` and
  `week3-2026-10-19-w3schools.pdf`, with `holiday 2026-12-28`. Run `preview`.
- Right: the titles stay as they are, since none of those words is a week.
- Seen: `W1C-standards`, `w3v` and `w4schools`, with no warning.

**7. `give` can't find some paths as `status` shows them.**
- Input: a lecture whose name has an invisible U+200E, or the Latin-1 byte 0xE9. Pass `give` the path
  that `status` prints.
- Right: it's given, since the ticket says that "PATH is written as `status` shows it".
- Seen: "nothing is named", and the file stays private.

### For the owner to decide

README.md or NOTES.md allows each of these. I saw each one, and each could hurt. Should it stay?

Answers that get out early:
- A `solution` line is forgotten at the next rollover. I changed `hw1/code.py` from `sheet` to
  `solution`, and it stayed private. Next term it went out with the questions, with no warning.
- `give new week4` moved `week4/midterm-answers.pdf`, whose `release` line was for 2027-02-01.
- `give` ignores a solution's own day. With the schedule's last line cut off, which was hw1's late
  deadline, `release` still waited for that day, but `give` moved the solution.
- `week4/tutorial1-key.pdf` was released by a `release` line before its tutorial had met.
- `week1/tutorial1/solutions.pdf` went out while the hw1 in that folder was still open. And
  `week2/solutions.pdf` was scheduled before the meetings for `tutorials/2026-10-15.pdf`.
- A solution can come out before its sheet, despite rule 5. Once the deadline had passed, `give` moved
  one whose sheet had a `hold` line, and `release` moved one whose sheet was missing.

Private files that get out:
- `week2-2026-10-12-alice.pdf` is copied as a lecture, though it may be a student's.
- In a folder that was never rolled over, `private/week1-2026-10-05-intro-speaker-script.pdf` went to
  students with no question.
- With last term's schedule.txt emptied, a held draft was scheduled, and the released lectures were
  left out as students' work. The preview said "Ready to copy".

Lectures that lose their place, with no question:
- `week3-2026-10-21-project-feedback.pdf` is left out as students' work.
- `week2-2026-10-14-reading-data.pdf` becomes an extra, and gets no day of its own.
- `week5-2026-11-02-java-optional.pdf` is dropped if days are short.
- `week1/tutorial1.pdf`, which has no date, meets before week 1's second lecture.

## 2027-01-08, second review, at 2d48bba

I read the code, and tried the built program where the review above didn't: work with no word for an
assignment, exams, file extensions, words run together, dates in titles, patterns, two and three
rollovers in a row, time zones, permissions, the years 0 and 9999, 15,000 files, 2,000 `include` lines
and a 2 GB file. Nothing panicked, no file was lost, and no timed run took over 5 s. I didn't try
`give` at length, or the seven bugs above again, since the code hasn't changed.

The four lectures, the calendar and the commands are as above. The numbers go on from there.

### Bugs, worst first

**8. A late deadline is ignored if its file has no word such as `hw`.**
- Input: `week3/questions-due-2026-10-20.pdf`, `week3/questions-late-2026-10-23.pdf` and
  `week3/answers.pdf`. No `include` is needed.
- Right: the answers wait until 2027-01-09, as they do with `hw` for `questions`, or the copy stops.
  SPEC.md forbids a release before the last deadline.
- Seen: no warning. The answers were scheduled for 2027-01-06, and moved. The late notice became a
  lecture, and put week 4's lecture back a week.
- So it went with `report-due-…` and `report-extended-to-…`, the first being included. And with
  `tutorial1-due-…` and `tutorial1-late-…`, `tutorials Wed` and `include *tutorial*`, though NOTES.md
  says that such a name has a deadline. Holding `report-extended-to-2026-10-23.pdf`, by including its
  whole path, didn't stop the copy either.

**9. An exam paper goes out as an assignment's sheet.**
- Input: `week3/midterm-problems.pdf` and `week2/lab-exam.pdf`. No `include` is needed.
- Right: each is to be settled, as `week3/midterm-questions.pdf` is. NOTES.md says that an exam that's
  named by week has to be included or excluded, and is held if included.
- Seen: each was moved to student/ with its week's first lecture. The only warning was that it has no
  deadline, "so any solution stays private".

**10. A solution's backup file goes out with the questions.**
- Input: `week1/hw1-due-2026-10-30.pdf`, `hw1.sol`, and `hw1.sol~`, which an editor leaves beside it.
- Right: it waits until 2027-01-16, as `hw1.sol` does, or is asked about or left out (rule 5).
- Seen: no question. It was scheduled as a sheet for 2026-12-21, and moved. So were `hw1.key~`,
  `hw1.ans1` and `hw1.sol2`.

**11. A dated solution to a tutorial that has a deadline goes out as a lecture.**
- Input: `week1/tutorial1-due-2026-10-30.pdf` and `week1/tutorial1-2026-10-05-worked.pdf`, with
  `tutorials Wed Fri` and an `include` line for the first alone.
- Right: it waits for the deadline of 2027-01-15, or is asked about (SPEC.md, rule 5). If the sheet has
  no deadline, this same name is known for a solution. README.md does say that such a tutorial is read
  as if there were no groups, but a deadline shouldn't make its solution come out sooner.
- Seen: no question. It was moved with the first lecture. So was `week1/tutorial1-2026-10-05-alice.pdf`,
  which is asked about if the sheet has no deadline.

**12. Some words for a solution aren't seen when they run into the next word.**
- Input: `week1/hw1-due-2026-10-30.pdf` and `week1-2026-10-05-solvedhw1.pdf`.
- Right: it waits for hw1's deadline, as `…-hwsolved.pdf` does. NOTES.md says that two known words
  are read apart if one means a solution.
- Seen: no question. It was moved with the first lecture. So were names that end in `solvedproblems`,
  `solutionsps1`, `solutionsv2` and `answersq1`. With `include hw1*`, `hw1solutionsv2.pdf` went out as
  a sheet.

**13. The program's own renaming hands a solution to another assignment.**
- Input: `week2/2026-10-09-hw1-due-2026-10-23.pdf`, which was handed out on the Friday before week 2,
  `week2/solutions.pdf` and `week3/lab1-due-2026-10-20.pdf`. Then roll new/ over with the same calendar.
- Right: the solution stays hw1's, and waits until 2027-01-09 (rule 5).
- Seen: the first rollover put hw1 in week1/, and its solution in week3/ beside the lab. The second
  scheduled it as lab1's for 2027-01-06, with no warning, and `release` moved it while hw1 was open.

**14. A date from years ago is taken for a day of last term.** There's no question or warning.
- Input: `week1/tutorial1.pdf`, `week2/tutorial2.pdf`, `week4/tutorial4.pdf` and
  `week4/tutorial4-data-2019-03-01.csv`, with `tutorials Wed Fri`.
- Right: tutorial 4 stays last, after its lectures (rule 12), or the file is asked about.
- Seen: tutorial 4 meets first, in week 1, and the other two are put back a week.
- On its own, `week1/data-2019-03-01.csv` became the first lecture, and put all the others back a week.
  In a full term, an optional lecture was dropped for it. And `week3/reading-1963-08-28.pdf` was renamed
  `week3/reading-2027-01-04.pdf`.

**15. Undated tutorials slip by a week at every rollover.**
- Input: just four Tuesday lectures, from `week1-2026-10-06-t.pdf` to `week4-2026-10-27-t.pdf`, and
  `week1/tutorial1.pdf` and `week2/tutorial2.pdf`. The calendar is `term 2026-12-07 to 2027-02-26`,
  `days Tue` and `tutorials Mon`. Roll it over three times with that calendar.
- Right: after the first time nothing moves, since neither the lectures nor the calendar have changed.
- Seen: tutorial 1 went to week2/, then week3/, then week4/, with no warning.

**16. Numbered tutorials with deadlines, but no weeks, become one assignment.**
- Input: `tutorial1-due-2026-10-09.pdf`, `tutorial2-due-2026-10-16.pdf` and
  `tutorial3-due-2026-10-30.pdf`, with `tutorials Wed` and `include tutorial*`.
- Right: three assignments, each handed out in step with its own lectures (SPEC.md).
- Seen: one assignment with three deadlines. All three sheets were moved for term's first day.

One more way into bug 1: beside `week1/exercise1-due-2026-10-09.pdf` and
`week2/project-due-2026-10-30.pdf`, `week2/project/exercise1-solution.py` was released as exercise 1's.

### For the owner to decide

README.md or NOTES.md allows each of these, or says nothing. I saw each one. Should it stay?

Students' work that gets out:
- **`include hw1-trees.pdf`, for your own file, also includes `hw1/alice/hw1-trees.pdf`.** As in
  .gitignore, a name with no slash matches in any folder. Alice's file went to student/ with no question.
- `hw1/20261007.pdf`, named for a student number that reads as a date, and `hw1.alice` went out as sheets.

Last term's schedule isn't compared with its folder:
- With a late notice deleted from student/, next term's solution waited only for the first deadline,
  though the old schedule still listed both the notice and its deadline.
- With student/ moved away and linked back, `create` succeeded with one file of five, and called the
  link "students' work".

Teaching that moves or goes:
- `week2/lecture2-notes-2026-10-13.pdf`, dated the day after lecture 2, takes a teaching day of its own.
  So does a kept-back `week2-2026-12-30-draft.pdf`, and an optional lecture was dropped to make room.
- `reading-2026-11-06.pdf`, set for a required lecture, was dropped with the optional one before it.
- `week1/seminar1.pdf` and `week4/tutorial1.pdf` are one tutorial. Its solutions went out in week 1.
- `…-review-of-week1-and-week2.pdf` became `…-review-of-week4-and-week4.pdf`.

During term:
- A solution with a `hold` line that's in student/ while its assignment is open is shown as released,
  and not exposed, and `status` exits with 0.
- If `release` runs with a umask of 077, students can't enter the folders that it makes in student/.
