# Reviews

## 2027-01-08, at 89e0dcf

I read the code, and tried the built program on names that resemble weeks and solutions, tutorials
beside assignments, second rollovers, one course inside another, the same files twice, edited and
cut-short schedules, links, odd paths for `give`, killed runs, six runs at once, and 10,000 files.
No file was lost or overwritten, and `give` moved nothing outside its PATH.

Each case was run on 2027-01-08, as `create old calendar.txt new` and then `release new`. Unless it
says otherwise, old/ also has four lectures, `week1-2026-10-05-intro.pdf`, `week2-2026-10-12-lists.pdf`,
`week3-2026-10-19-trees.pdf` and `week4-2026-10-26-graphs.pdf`, and the calendar is:

    term 2026-12-21 to 2027-02-26
    days Mon

### Bugs, worst first

**1. A solution with a number after the word goes out with another assignment's.**
- Input: `week1-hw1-due-2026-10-09.pdf`, `week2-project-due-2026-10-30.pdf` and
  `project-solution-1.pdf`. No `include` is needed.
- Right: it waits for the project's deadline of 2027-01-15, as `project-solution.pdf` does, or is asked
  about. SPEC.md forbids an earlier release, and NOTES.md matches "by kind and number".
- Seen: "Ready to copy", with no warning. It's scheduled as hw1's for 2026-12-26, two days before the
  project is even handed out, and `release` moved it.
- So did `project-solution (1).pdf` and `project/solution1.py`. Beside
  `week4/exercises-due-2026-10-30.pdf` and `week1/hw1-due-2026-10-09.pdf`,
  `week4/exercises-answer1.pdf` and `week4/solution1.pdf` were moved to week1/ and released as hw1's.

**2. A solution that names a tutorial waits only for some homework.**
- Input: `week1/tutorial1-due-2026-10-30.pdf`, `week2/hw1-due-2026-10-14.pdf` and
  `week2/tutorial1-solutions.pdf`, with `tutorials Wed Fri` and `include *tutorial*`. Without the
  `include`, the preview only asks whether such files are your own.
- Right: it waits for tutorial 1's deadline of 2027-01-15, or is held (SPEC.md, rule 5).
- Seen: no warning. It's scheduled as hw1's for 2026-12-31, and `release` moved it. So it did with
  `tutorials/tutorial1-due-2026-10-30.pdf`, `week1/hw1-due-2026-10-09.pdf` and
  `week1/tutorial1-solutions.pdf`.
- With those calendar lines and that hw1, `hw1-and-tutorial3-solutions.pdf` was released before
  `week4/tutorial3.pdf` had gone out or any group had met for it, against rule 13.

**3. A deadline in a held solution's name is ignored.** The last session noticed this, and it's still so.
- Input: `week1-hw1-due-2026-10-09.pdf`, `week1-lab1-due-2026-10-09.pdf`, `hw1-key.pdf` and
  `week1-solutions-resit-2026-10-30.pdf`, with an `include` line for the last.
- Right: the copy stops, as NOTES.md says of a later deadline in a file "that's left out or held".
- Seen: "Ready to copy". `hw1-key.pdf` is scheduled for the day after hw1's first deadline, and moved.

**4. A week's solution isn't asked about if the other work has a file in an earlier week.**
- Input: `week2/hw1-due-2026-10-13.pdf`, `week1/tutorial2-hints.pdf`, `week2/tutorial2-2026-10-22.pdf`
  and `week2/solutions.pdf`, with `tutorials Wed Fri`.
- Right: it's to be settled. The ticket asks for that, and README.md's Limits promise it if both have
  that week "in their sheets' paths".
- Seen: no question. It's scheduled as hw1's for 2026-12-30, and moved, though the last group meets on
  2027-01-08.
- Likewise `week2/solutions.pdf` waited only for `week2/lab1-due-2026-10-14.pdf`, though
  `week2/project1-due-2026-10-30.pdf` was beside it, when there was also a `week1/project1-brief.pdf`.

**5. `give` takes minutes on a large assignment.**
- Input: `hw1/week1-due-2026-10-09.pdf`, and 5,000 empty files in each of `hw1/starter/src/` and
  `hw1/solution/src/`, as a project with its dependencies has, with `include hw1/`. Run `give new hw1`.
- Right: seconds. `release` moved the same files in 5 s.
- Seen: 115 s, and 97 s more to repeat it with nothing left to move. With 2,000 of each it took 17 s.

**6. A word in a title is rewritten as a week.**
- Input: just `week1-2026-10-05-W3C-standards.pdf`, `week2-2026-10-12-w2v.pdf` and
  `week3-2026-10-19-w3schools.pdf`, with `holiday 2026-12-28`. Run `preview`.
- Right: the titles stay as they are, since none of those words is a week.
- Seen: `W1C-standards`, `w3v` and `w4schools`, with no warning.

**7. `give` can't find some paths as `status` shows them.**
- Input: a lecture whose name has an invisible U+200E, or the Latin-1 byte 0xE9. Pass `give` the path
  that `status` prints.
- Right: it's given, since the ticket says that "PATH is written as `status` shows it".
- Seen: "nothing is named", and the file stays private.

### For the owner to decide

README.md or NOTES.md allows each of these. I saw each one, and each could hurt. Should it stay?

Answers that get out early:
- A `solution` line is forgotten at the next rollover. I changed `hw1/code.py` from `sheet` to
  `solution`, and it stayed private. Next term it went out with the questions, with no warning.
- `give new week4` moved `week4/midterm-answers.pdf`, whose `release` line was for 2027-02-01.
- `give` ignores a solution's own day. With the schedule's last line cut off, which was hw1's late
  deadline, `release` still waited for that day, but `give` moved the solution.
- `week4/tutorial1-key.pdf` was released by a `release` line before its tutorial had met.
- `week1/tutorial1/solutions.pdf` went out while the hw1 in that folder was still open. And
  `week2/solutions.pdf` was scheduled before the meetings for `tutorials/2026-10-15.pdf`.
- A solution can come out before its sheet, despite rule 5. Once the deadline had passed, `give` moved
  one whose sheet had a `hold` line, and `release` moved one whose sheet was missing.

Private files that get out:
- `week2-2026-10-12-alice.pdf` is copied as a lecture, though it may be a student's.
- In a folder that was never rolled over, `private/week1-2026-10-05-intro-speaker-script.pdf` went to
  students with no question.
- With last term's schedule.txt emptied, a held draft was scheduled, and the released lectures were
  left out as students' work. The preview said "Ready to copy".

Lectures that lose their place, with no question:
- `week3-2026-10-21-project-feedback.pdf` is left out as students' work.
- `week2-2026-10-14-reading-data.pdf` becomes an extra, and gets no day of its own.
- `week5-2026-11-02-java-optional.pdf` is dropped if days are short.
- `week1/tutorial1.pdf`, which has no date, meets before week 1's second lecture.
