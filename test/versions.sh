#!/bin/sh
# Keeps versions on a real disk, with the names that a simulated one might miss.
set -eu

# The lines are in byte order, which isn't the order of a listing, and can't control a terminal.
mkdir odd
write_odd() {
  for name in '\303\251' '\200' 'new\nline'; do echo "$1" > "odd/$(printf "$name")"; done
}
write_odd 1
"$PROGRAM" pack odd odd.nsk
write_odd 2
"$PROGRAM" add --versions odd.nsk odd > printed
cmp - printed <<'END'
new�line -> new�line~2
� -> �~2
é -> é~2
added 3 files, 0 already there
END

# What's been unpacked is all there already.
"$PROGRAM" unpack odd.nsk back
test "$(cat "back/$(printf '\200')~2")" = 2
test "$("$PROGRAM" add --versions odd.nsk back)" = 'added 0 files, 6 already there'

# The longest name and path that are let through have to unpack, from one part or from several. One
# more byte mustn't get in.
deep=$(printf '%0199d/' $(seq 20))
for long in "$(printf '%0253d' 0)" "$deep$(printf '%091d' 0)"; do
  for start in odd.nsk "$(dirname "$0")/archives/second_format.nsk"; do
    cp "$start" long.nsk
    mkdir -p "f/$deep"
    for number in $(seq 9); do
      echo "$number" > "f/$long"
      "$PROGRAM" add --versions long.nsk f > /dev/null
    done
    echo 10 > "f/$long"
    code=0
    "$PROGRAM" add --versions long.nsk f > printed 2> complaint || code=$?
    test $code = 1
    test ! -s printed
    grep -q ' is too long a name for a new version$' complaint
    "$PROGRAM" unpack long.nsk b
    test "$(cat "b/$long~9")" = 9
    rm -r b f
  done
done
