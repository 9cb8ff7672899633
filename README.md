# rollover

Copies last term's course into a new calendar. Lectures shift around the holidays, assignments keep
in step with them, and the copies are renamed to match. During term, it moves each file from a
private folder to the students' as it falls due. It goes by names alone, so dates inside your
documents are yours to update.

Build it with `stet release -o out/rollover`, and put that folder on your PATH.

## Try it

    cd example
    rollover preview autumn spring.txt          # the new names, and what no longer fits
    rollover create autumn spring.txt spring    # makes private/, student/ and schedule.txt in spring/
    rollover status spring                      # what's released, due, waiting or held
    rollover extend spring hw1 2027-02-03       # a later deadline, which the solution waits for
    rollover release spring                     # moves what's due from private/ to student/

Share only student/, and run `release` daily, by hand or from cron. It prints nothing if nothing is
due. To change a file's day, or add a file, edit schedule.txt, which explains itself. Next term, roll
spring/ over in its turn.

The exit code is 1 if something needs your attention, and 2 if the command couldn't be carried out.
`create` copies nothing while the preview has anything "to settle".

## The calendar file

    term 2027-01-11 to 2027-01-29
    days Tue Thu                      # one lecture on each
    holiday 2027-01-18 to 2027-01-22  # or just one date
    last-deadline 2027-02-05          # if work may be due after term ends
    optional 2026-10-19               # last term's lecture of that day may be dropped
    required 2026-10-14               # this one may not, whatever its name says
    include syllabus.md
    exclude drafts/

Only `term` and `days` are needed. `include` and `exclude` take a path or a pattern, as in .gitignore.

## How names are read

Folders' names count too. A week is `week03`, `Week 3`, `wk3` or `w3`. A date is `2026-10-05`,
`2026_10_05`, `2026.10.05` or `20261005`. src/words.stet has all the words.

Each spelling of a week (`Week 3`, `week3`, `week-3` and `W3` all differ) is written one way in all
the renamed copies. If it ever had a leading zero in the path of a lecture (even a dropped one), an
extra, an assignment or a solution, it's padded to the length of the longest such number, and
otherwise it isn't padded.

| A name like | Is |
|-|-|
| `week3-2026-10-19-graphs.pdf`, `lectures/2026-10-19.pdf` | a lecture |
| `week2-2026-10-14-history-optional.pdf` | a lecture that may be dropped |
| `week3/notes.pdf`, `lecture5-code.zip` | an extra, which goes with that lecture |
| `2026-10-07-hw1-due-2026-10-13-late-2026-10-15.pdf` | an assignment (or `lab2`, `pset3`, `project`…) |
| `hw1-solution.pdf`, `solutions/hw1.pdf`, `hw1-key.pdf` | its solution |
| `submissions/`, `marked/`, `hw1-feedback.pdf`, `grades.csv` | students' work, which no `include` will copy |
| `hw1-trees.pdf`, `hw1/alice/main.py` | in doubt, until you `include` or `exclude` it |
| `syllabus.pdf` | left out, or copied and held if you `include` it |

If a lecture's title has a word such as "project" or "reading", put "lecture" before the title.

## What's proved

- Lectures keep their order, and only land on teaching days that are in term and aren't holidays.
- Only optional lectures are dropped, and none is while a day is free.
- An assignment's dates aren't holidays, get no closer together, and don't come before any remaining
  lecture that they used to follow.
- `release` moves a file that the schedule lists as a solution only if the schedule gives its
  assignment a deadline, and all of them have passed.
- A file that has been recognized as students' work can't be part of a plan.

The rest is only tested. That includes reading names, and so recognizing students' work, solutions,
deadlines and optional lectures; carrying the new dates into the names and the schedule; numbering
and padding the weeks; reading the calendar, the schedule and the clock; and surviving crashes, disk
faults and two runs at once. A student's file that's named just like one of yours can't be
recognized, so read the preview, and keep `include` patterns narrow.
