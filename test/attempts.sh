#!/bin/sh
# Packs 2,000 answers with ten attempts each, where each attempt changes one line of the last.
set -eu

here=$(dirname "$0")

python3 "$here/make_term.py" term 4 500
PYTHONPATH=$here python3 - <<'END'
import glob, pathlib, random
from helpers import next_attempt, write
rng = random.Random(1)

def with_returns(contents):
    return contents.replace(b"\r\n", b"\n").replace(b"\n", b"\r")

histories = []
for path in sorted(glob.glob("term/*/*")):
    attempts = [pathlib.Path(path).read_bytes()]
    while len(attempts) < 10:
        attempts.append(next_attempt(attempts[-1], rng, rng.randrange(100)))
    histories.append(attempts)

    folder = path.removeprefix("term/").removesuffix(".toy")
    write(f"first/{folder}/try0.toy", attempts[0])
    write(f"first_returns/{folder}/try0.toy", with_returns(attempts[0]))
    for number, attempt in enumerate(attempts):
        write(f"by_student/{folder}/try{number}.toy", attempt)
    for number, attempt in enumerate(attempts[:2]):
        write(f"returns/{folder}/try{number}.toy", with_returns(attempt))

# Without its zeros, a running number doesn't sort in order of arrival.
arrivals = histories * 10
rng.shuffle(arrivals)
for number, attempts in enumerate(arrivals):
    write(f"by_arrival/{number:05}.toy", attempts[0])
    write(f"unpadded/{number}.toy", attempts.pop(0))
END

"$PROGRAM" pack first first.nsk
for naming in by_student by_arrival unpadded; do
  # This takes under a second. The limit leaves room for a slow and busy machine.
  timeout 30 "$PROGRAM" pack $naming $naming.nsk
  "$PROGRAM" unpack $naming.nsk back_$naming
  diff -r $naming back_$naming
  later=$(($(wc -c < $naming.nsk) - $(wc -c < first.nsk)))
  test $later -le $((35 * 18000)) || { echo "$naming: $((later / 18000)) bytes an attempt"; exit 1; }
done

# Here each line ends with a carriage return alone.
"$PROGRAM" pack first_returns first_returns.nsk
"$PROGRAM" pack returns returns.nsk
"$PROGRAM" unpack returns.nsk back_returns
diff -r returns back_returns
later=$(($(wc -c < returns.nsk) - $(wc -c < first_returns.nsk)))
test $later -le $((35 * 2000)) || { echo "returns: $((later / 2000)) bytes an attempt"; exit 1; }
