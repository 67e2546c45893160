#!/bin/sh
# Adds to archives on a real disk, for what a simulated one might miss.
set -eu

here=$(dirname "$0")
. "$here/helpers.sh"

# The archive has to give just what packing the folder would.
expect_same_as_packed() {
  rm -rf back packed.nsk
  "$PROGRAM" pack "$2" packed.nsk
  "$PROGRAM" list packed.nsk > expected
  "$PROGRAM" list "$1" | cmp - expected
  "$PROGRAM" unpack "$1" back
  diff -r "$2" back
}

# A term begins empty. Neither an empty folder nor a name that isn't UTF-8 is listed in byte order.
mkdir -p all first/fills first/stays second/fills/inner second/stays third
echo 1 > first/stays.txt
echo 2 > first/fills.txt
echo 3 > "first/$(printf '\303\251')"
echo 4 > "third/$(printf '\200')"
: > 'third/two words'
"$PROGRAM" pack all odd.nsk
chmod 640 odd.nsk
ln -s odd.nsk link.nsk
for folder in first second third; do
  "$PROGRAM" add link.nsk $folder > printed_$folder
  cp -r $folder/. all
  expect_same_as_packed odd.nsk all
done
test "$(cat printed_second)" = 'added 0 files, 0 already there'
test -L link.nsk
test -n "$(find odd.nsk -perm 640)"

# With nothing new, it's still the same file.
ln odd.nsk same.nsk
test "$("$PROGRAM" add odd.nsk all)" = 'added 0 files, 5 already there'
test odd.nsk -ef same.nsk

mkdir -p clash/stays.txt linked unfinished
echo 5 > clash/stays
expect_refusal ": stays differs from what's in the archive" add odd.nsk clash
ln -s ../first/stays.txt linked/link
expect_refusal 'neither a file nor a folder' add odd.nsk linked
: > unfinished/.partial-tree-of-x
expect_refusal 'unfinished save' add odd.nsk unfinished
expect_refusal 'holds the archive' add odd.nsk first/..
test odd.nsk -ef same.nsk

for name in first_format second_format; do
  cp "$here/archives/$name.nsk" .
  "$PROGRAM" unpack $name.nsk $name
  "$PROGRAM" add $name.nsk all
  cp -r all/. $name
  expect_same_as_packed $name.nsk $name
done

# Adds that run at once, by two names for the archive, and some that are killed.
python3 "$here/make_term.py" class 2 500
"$PROGRAM" pack class class.nsk
ln -sf class.nsk link.nsk
for number in $(seq 12); do
  mkdir late_$number
  cp class/exercise_00/student_00$((number + 10)).toy late_$number/$number.toy
done
running=
for number in 1 2 3 4; do
  "$PROGRAM" add class.nsk late_$number &
  running="$running $!"
  "$PROGRAM" add link.nsk late_$((number + 4)) &
  running="$running $!"
done
for process in $running; do wait "$process"; done
for number in 9 10 11 12; do
  timeout -s KILL 0.0$((2 * number - 17)) "$PROGRAM" add class.nsk late_$number || true
  "$PROGRAM" add class.nsk late_$number
done
cp late_*/* class
expect_same_as_packed class.nsk class
test -z "$(find . -maxdepth 1 -name '.?*')"
