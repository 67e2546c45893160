#!/bin/sh
# Packs a whole term's work: 20 exercises, each answered by 500 students, in about 27 MB.
set -eu

python3 "$(dirname "$0")/make_term.py" term 20 500

# This takes a few seconds. The limit leaves room for a slow and busy machine.
timeout 30 "$PROGRAM" pack term term.nsk
"$PROGRAM" unpack term.nsk back
diff -r term back

packed=$(wc -c < term.nsk)
gzipped=$(cat term/*/* | gzip | wc -c)
test $((packed * 5)) -lt "$gzipped" || { echo "$packed bytes, and gzip makes $gzipped"; exit 1; }

# One exercise is handed in again, with each name that has an underscore changed.
mkdir once twice twice/renamed
cp -r term/exercise_00 once/first
cp -r term/exercise_00 twice/first
for answer in once/first/*; do sed 's/_/_2/g' "$answer" > "twice/renamed/${answer##*/}"; done
"$PROGRAM" pack once once.nsk
"$PROGRAM" pack twice twice.nsk
once=$(wc -c < once.nsk)
twice=$(wc -c < twice.nsk)
test $((twice * 4)) -lt $((once * 5)) || { echo "$once bytes once, and $twice twice"; exit 1; }
