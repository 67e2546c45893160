#!/bin/sh
# Opens archives that earlier releases wrote. A change that's made in both a writer and its reader
# passes every round trip, and only shows here. So never write these again, but add one for each new
# format. Each hash is of the folder that was packed.
set -eu

here=$(dirname "$0")

expect_files() {
  "$PROGRAM" unpack "$here/archives/$1.nsk" "$1"
  found=$(python3 "$here/digest.py" "$1")
  test "$found" = "$2" || { echo "$1.nsk gave other files than were packed"; exit 1; }
  "$PROGRAM" explain "$here/archives/$1.nsk" > explained
  grep -qxF "$3" explained || { echo "$1.nsk isn't explained as it was: $(cat explained)"; exit 1; }
}

# From the first release. It has enough tokens for the passages, the rounds and the mixers' tables
# to reach their largest sizes, and a list of words that takes two blocks.
expect_files first_format a0be45d6e68df8bfad45bf7e2f1522e4 \
  '1,171,602 tokens, 1,155,743 of them in 1,479 copies'

# From the second release. It has two blocks of 300 answers, and a part in the first format. Among
# the answers are more styles than there are slots for, a file of several passages, one with deep
# braces, one that isn't text, and one that uses a code until its counts are halved.
expect_files second_format b4654a2d633e3366e0c1db605b906e93 \
  '639,931 tokens, 604,095 of them in 5,147 copies'

# From the release that brought --versions. Its lines end with carriage returns, in a block and in
# the first format, whose spacing streams have to go on counting only newlines.
expect_files carriage_returns 5d55a9701ac86b4d14e2dd09dba7dec9 \
  '226,195 tokens, 199,528 of them in 2,947 copies'

# From the release that brought runs of comments, and versions that are set apart in the list of
# names. It has both.
expect_files runs_and_versions 75a31567db359510813040ec4df64ef2 \
  '139,198 tokens, 127,629 of them in 3,457 copies'
