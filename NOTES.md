# Notes

## Open questions
- **How is students' work told from the lecturer's?** The spec gives only names. A file whose name
  might be a student's stops the copy until the lecturer includes or excludes it.
- **Which lectures does an assignment depend on?** Taken to be all that came before its first
  deadline last term.
- **What is a "last deadline"?** Taken to be the latest of the due date, any late deadlines and any
  extensions. It lasts all day, so a solution comes out the next day at the earliest.

## Rules that must always hold
1. My lectures stay in the order that I gave them.
2. No lecture lands on a holiday, or on a day when I don't teach.
3. Only a lecture that I marked optional is dropped, and only if there's no room for it.
4. Students have had an assignment's lectures before it's due, and have as long for it as before.
5. Nobody sees a solution until its assignment's last deadline has passed.
6. Former students' work is never copied.
7. None of my files is lost or overwritten, even if a run is cut short.
