#!/bin/sh
# Opens a term in which one answer has printed the numbers up to a million. That takes about 100 MB.
set -eu

python3 "$(dirname "$0")/make_term.py" term 4 500
seq 0 999999 > term/output.txt
"$PROGRAM" pack term term.nsk

export STET_MEMORY=1G
for cores in 1 4 64; do
  STET_CORES=$cores "$PROGRAM" unpack term.nsk "back_$cores"
  diff -r term "back_$cores"
done
test "$("$PROGRAM" list term.nsk | wc -l)" = 2001

if STET_MEMORY=64M "$PROGRAM" unpack term.nsk burst 2> err; then exit 1; fi
grep -qF 'more than may fit in memory' err
test ! -e burst

# An add has to read that answer too, but needs no room to pack it again.
mkdir late
cp term/exercise_01/student_0001.toy late
cp term.nsk one_core.nsk
STET_CORES=64 "$PROGRAM" add term.nsk late
STET_CORES=1 "$PROGRAM" add one_core.nsk late
cmp term.nsk one_core.nsk
