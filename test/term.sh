#!/bin/sh
# Packs a whole term's work: 60 exercises, each answered by 500 students, in about 78 MB.
set -eu

python3 "$(dirname "$0")/make_term.py" term 60 500

# This takes under a second. The limit leaves room for a slow and busy machine.
timeout 30 "$PROGRAM" pack term term.nsk
"$PROGRAM" unpack term.nsk back
diff -r term back

# The same files give the same archive, however many cores there are.
STET_CORES=1 "$PROGRAM" pack term one_core.nsk
cmp term.nsk one_core.nsk

packed=$(wc -c < term.nsk)
gzipped=$(for exercise in term/*; do cat "$exercise"/*; done | gzip | wc -c)
test $((packed * 5)) -lt "$gzipped" || { echo "$packed bytes, and gzip makes $gzipped"; exit 1; }

# With a folder for each student, the answers to an exercise are far apart, and have to be found.
python3 - <<'END'
import glob, os
for path in glob.glob("back/*/*"):
    _, exercise, student = path.split("/")
    os.renames(path, f"by_student/{student}/{exercise}")
END
timeout 30 "$PROGRAM" pack by_student by_student.nsk
"$PROGRAM" unpack by_student.nsk back
diff -r by_student back
apart=$(wc -c < by_student.nsk)
test $((apart * 20)) -lt $((packed * 21)) || { echo "$packed bytes, and $apart apart"; exit 1; }

# One exercise is handed in again, with each name that has an underscore changed.
mkdir once twice twice/renamed
cp -r term/exercise_00 once/first
cp -r term/exercise_00 twice/first
for answer in once/first/*; do sed 's/_/_2/g' "$answer" > "twice/renamed/${answer##*/}"; done
"$PROGRAM" pack once once.nsk
"$PROGRAM" pack twice twice.nsk
once=$(wc -c < once.nsk)
twice=$(wc -c < twice.nsk)
test $((twice * 4)) -lt $((once * 5)) || { echo "$once bytes once, and $twice twice"; exit 1; }
