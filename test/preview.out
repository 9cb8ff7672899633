Lectures
  Mon 2026-10-05 -> Tue 2027-01-12
    week1-2026-10-05-intro.md -> week1-2027-01-12-intro.md
  Wed 2026-10-07 -> Thu 2027-01-14
    week1-2026-10-07-lists.md -> week1-2027-01-14-lists.md
  Mon 2026-10-12 -> Tue 2027-01-26
    week2-2026-10-12-trees.md -> week3-2027-01-26-trees.md
  Wed 2026-10-14 -> dropped (optional)
  Mon 2026-10-19 -> Thu 2027-01-28
    week3-2026-10-19-graphs.md -> week3-2027-01-28-graphs.md

Assignments
  hw1: out Thu 2027-01-14, due Wed 2027-01-27, then Fri 2027-01-29
    week1-2026-10-07-hw1-due-2026-10-13-late-2026-10-15.md -> week1-2027-01-14-hw1-due-2027-01-27-late-2027-01-29.md
    hw1-solution.md -> hw1-solution.md (solution, out Sat 2027-01-30)

Copied, but kept private
  syllabus.md

Not copied
  week2-2026-10-14-history-optional.md: its optional lecture no longer fits
  submissions/: students' work

Ready to copy 7 files.
