#!/bin/sh
# Round trips through a real disk, with the files and names that a simulated one might miss.
set -eu

here=$(dirname "$0")
. "$here/helpers.sh"

mkdir -p odd/empty odd/empty.d/inner odd/.git 'odd/two words'
: > odd/nothing
printf 'no newline' > odd/.git/config
printf '\357\273\277let a = "x\r\n\r/* \377\376' > 'odd/two words/broken.toy'
printf 'x' > "odd/$(printf 'bad\377\nname')"
head -c 700000 /dev/urandom > odd/noise
tr -d '\000' < odd/noise | head -c 200000 > odd/noise_without_zeros
yes 'a = a + 1;' | head -n 50000 > odd/longer_than_any_copy

"$PROGRAM" pack odd odd.nsk
"$PROGRAM" unpack odd.nsk back
diff -r odd back

# The same files always give the same archive.
"$PROGRAM" pack back again.nsk
cmp odd.nsk again.nsk

head -c 1000 odd.nsk > short.nsk
expect_refusal 'its checksum is wrong' unpack short.nsk short
test ! -e short

# An empty folder, or a link that leads nowhere, is already there too.
mkdir vacant
ln -s nowhere dangling
expect_refusal 'already exists' unpack odd.nsk vacant
expect_refusal 'already exists' unpack odd.nsk dangling
expect_refusal 'already exists' pack vacant dangling
test ! -e nowhere
rmdir vacant

mkdir linked unfinished
ln -s ../odd/nothing linked/link
expect_refusal 'neither a file nor a folder' pack linked refused.nsk
: > unfinished/.partial-tree-of-x
expect_refusal 'unfinished save' pack unfinished refused.nsk
test ! -e refused.nsk

# An archive of several parts is written into the unfinished tree, which is found by its name. What
# has been planted under that name mustn't lead the files elsewhere.
parts=$here/archives/second_format.nsk
mkdir -p elsewhere/empty .partial-tree-of-stale/decoy .partial-tree-of-inner
ln -s elsewhere .partial-tree-of-outer
ln -s ../elsewhere/empty .partial-tree-of-inner/link
"$PROGRAM" unpack "$parts" clean
for name in stale inner; do
  "$PROGRAM" unpack "$parts" $name
  diff -r clean $name
done
expect_refusal 'blocking a save' unpack "$parts" outer
test -z "$(find elsewhere .partial-tree-of-* -type f)"

# An archive of a few hundred bytes stands for 40 MB.
mkdir swollen
yes "$(printf '%01000d' 7)" | head -n 40000 > swollen/file
"$PROGRAM" pack swollen swollen.nsk
(
  export STET_MEMORY=32M
  expect_refusal 'more than may fit in memory' list swollen.nsk
  expect_refusal 'more than may fit in memory' unpack swollen.nsk burst
  "$PROGRAM" unpack --no-limit swollen.nsk forced
  cp swollen.nsk grown.nsk
  expect_refusal 'more than may fit in memory' add grown.nsk elsewhere
  cmp swollen.nsk grown.nsk
  "$PROGRAM" add --no-limit grown.nsk elsewhere
)
diff -r swollen forced
test ! -e burst
test ! -e .partial-tree-of-burst
STET_MEMORY=256M "$PROGRAM" unpack swollen.nsk burst
diff -r swollen burst
