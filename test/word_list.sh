#!/bin/sh
# Packs the files of a spelling exercise: a few short samples, and a list of 100,000 words.
set -eu

python3 - <<'END'
import os, random, string
rng = random.Random(1)

def write(name, count):
    words = {"".join(rng.choices(string.ascii_lowercase, k=rng.randint(5, 9))) for _ in range(count)}
    with open(f"class/spelling/{name}.txt", "w") as file:
        file.writelines(word + "\n" for word in sorted(words))

os.makedirs("class/spelling")
for number in range(50):
    write(f"sample_{number:02}", 3)
write("words", 100_000)
END

# Each of these takes about a second at most. The limit leaves room for a slow and busy machine.
expect_quick() {
  timeout 30 "$PROGRAM" pack class "$1.nsk" || { echo "$1.nsk wasn't packed in time"; exit 1; }
  "$PROGRAM" unpack "$1.nsk" "$1"
  diff -r class "$1"
}

expect_quick first_format

# Among many answers, the list goes in a block.
python3 "$(dirname "$0")/make_term.py" class 1 500
expect_quick block
