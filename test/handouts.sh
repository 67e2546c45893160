#!/bin/sh
# Packs a class in which every student's folder has a copy of the exercise's long data file.
set -eu

python3 - <<'END'
import os, random
rng = random.Random(1)
rows = "".join(f"{rng.randrange(1000)},{rng.randrange(1000)}\n" for _ in range(50_000))
for student in range(100):
    os.makedirs(f"class/student_{student:02}")
    with open(f"class/student_{student:02}/data.csv", "w") as file:
        file.write(rows)
END

# It's stored once, and has to be held only once as it's unpacked.
"$PROGRAM" pack class class.nsk
STET_MEMORY=64M "$PROGRAM" unpack class.nsk back
diff -r class back
