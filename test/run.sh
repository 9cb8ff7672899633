#!/bin/sh
# Tests the output and exit codes of the built program, $PROGRAM. It runs in an empty folder.
set -eu
umask 022

# Runs a command, saves what it prints in the files out and err, and checks its exit code.
expect_exit() {
  expected_code=$1
  shift
  code=0
  "$@" > out 2> err || code=$?
  if [ "$code" != "$expected_code" ]; then
    echo "$*: expected exit code $expected_code, but got $code: $(cat err)"
    exit 1
  fi
}

expect_text() {
  grep -qF -- "$2" "$1" || { echo "expected '$2' in $1, but got: $(cat "$1")"; exit 1; }
}

expect_mode() {
  ls -ld "$1" > out
  expect_text out "$2"
}

# The new term is in the past, so all of it is due.
mkdir -p old/submissions old/hw1 'old/Week 2'
echo intro > old/week1-2019-10-07-intro.md
chmod 600 old/week1-2019-10-07-intro.md
head -c 50000000 /dev/urandom > 'old/Week 2/2019-10-14 Gödel.mp4'
echo sheet > old/hw1/due-2019-10-15.md
echo starter > old/hw1/starter.sh
chmod 755 old/hw1/starter.sh
echo solution > old/hw1/solution.md
echo alice > old/submissions/alice.md
ln -s ../submissions/alice.md old/hw1/answers.md
mkfifo old/hw1/data
printf 'term 2020-01-13 to 2020-03-20\ndays Tue Thu\n' > calendar

expect_exit 0 "$PROGRAM" preview old calendar
expect_text out week1-2020-01-14-intro.md
expect_text out 'hw1/answers.md: a link'

expect_exit 0 "$PROGRAM" create old calendar new
expect_mode new/private drwx------
expect_exit 0 "$PROGRAM" extend new hw1 9999-01-01
expect_exit 0 "$PROGRAM" release new
cmp 'old/Week 2/2019-10-14 Gödel.mp4' 'new/student/Week 1/2020-01-16 Gödel.mp4'
expect_mode new/student drwxr-xr-x
expect_mode new/student/week1-2020-01-14-intro.md -rw-r--r--
expect_mode new/student/hw1/starter.sh -rwxr-xr-x
test "$(ls new/private/hw1)" = solution.md
test ! -e new/student/hw1/answers.md
expect_exit 0 "$PROGRAM" status new

# A link isn't released, since it could lead to a solution.
ln -s ../private/hw1/solution.md new/private/link.md
echo 'release 2020-01-14 link.md' >> new/schedule.txt
expect_exit 1 "$PROGRAM" release new
expect_text err link.md
expect_exit 1 "$PROGRAM" give new link.md
expect_text err link.md
test ! -L new/student/link.md

# Nor can a link in private/ lead `give` to one.
ln -s hw1 new/private/other
expect_exit 1 "$PROGRAM" give new other
expect_exit 2 "$PROGRAM" give new other/solution.md
test "$(ls new/private/hw1)" = solution.md

# A held sheet that may be behind a link keeps its solution private, and stops nothing else.
: > new/private/hw2-key.md
printf 'hold other/hw2.md\nsolution hw2 2020-01-15 hw2-key.md\ndeadline hw2 2020-01-14\n' >> new/schedule.txt
expect_exit 1 "$PROGRAM" give new hw2-key.md
expect_text err "students don't have other/hw2.md yet"

# A move that was cut short has left one file with both names.
echo notes > new/private/notes.md
ln new/private/notes.md new/student/notes.md
expect_exit 0 "$PROGRAM" give new notes.md
expect_text new/student/notes.md notes
test ! -e new/private/notes.md

# A schedule that's a link can't be read, and mustn't be passed over.
mv new/schedule.txt new/real.txt
ln -s real.txt new/schedule.txt
expect_exit 2 "$PROGRAM" create new calendar newer
expect_text err 'mend the file'
test ! -e newer

# A far larger course than a real one: 336 lectures and 84 assignments, in 1,176 files.
mkdir large
number=0
for month in $(seq -w 1 12); do
  for day in $(seq -w 1 28); do
    for kind in pdf tex py; do : > "large/lecture-2018-$month-$day.$kind"; done
  done
  for day in $(seq -w 1 4 28); do
    number=$((number + 1))
    : > "large/hw$number-due-2018-$month-$day.pdf"
    : > "large/hw$number-solution.pdf"
  done
done
printf 'term 2020-01-13 to 2022-01-13\ndays Mon Tue Wed Thu Fri\n' > calendar
expect_exit 0 "$PROGRAM" create large calendar larger
expect_exit 0 "$PROGRAM" release larger
test "$(ls larger/student | wc -l)" -eq 1176

# With every sheet held, only the lectures come out.
expect_exit 0 "$PROGRAM" create large calendar held
sed 's/^sheet [^ ]* [^ ]* /hold /' larger/schedule.txt > held/schedule.txt
expect_exit 0 "$PROGRAM" release held
test "$(ls held/student | wc -l)" -eq 1008
expect_exit 0 "$PROGRAM" status held
test "$(grep -c '^held ' out)" -eq 168

# That course with 84 tutorials for three groups. One has a make-up class that's still to come.
for month in $(seq -w 1 12); do
  for day in $(seq -w 1 4 28); do
    : > "large/tutorial-2018-$month-$day.pdf"
    : > "large/tutorial-2018-$month-$day-key.pdf"
  done
done
echo 'tutorials Mon Wed Fri' >> calendar
expect_exit 0 "$PROGRAM" create large calendar grouped
expect_exit 0 "$PROGRAM" extend grouped tutorial-2020-01-13 9999-01-01
expect_exit 0 "$PROGRAM" release grouped
test "$(ls grouped/student | wc -l)" -eq 1343
test "$(ls grouped/private)" = tutorial-2020-01-13-key.pdf
expect_exit 0 "$PROGRAM" status grouped
expect_text out 'waiting   Sat 9999-01-02  tutorial-2020-01-13-key.pdf'

# As many files are given at once, from one folder.
mkdir nested
mv large nested/materials
expect_exit 0 "$PROGRAM" create nested calendar given
expect_exit 0 "$PROGRAM" extend given tutorial-2020-01-13 9999-01-01
expect_exit 1 "$PROGRAM" give given materials
expect_text err 'tutorial-2020-01-13 runs until 9999-01-01'
test "$(ls given/student/materials | wc -l)" -eq 1343
test "$(ls given/private/materials)" = tutorial-2020-01-13-key.pdf

expect_exit 0 "$PROGRAM" --help
expect_text out usage
