#!/bin/sh
# Runs the built program, $PROGRAM, on what only a real disk has: links, pipes and raw names.
set -eu

expect_line() {
  grep -qxF -- "$1" out || { echo "expected the line '$1' in:"; cat out; exit 1; }
}

mkdir -p top/kela outside
echo sound > outside/janjon.mp3
echo "File: kaira.mp3" > outside/secret.txt
echo sound > top/kaira.mp3
ln -s ../../outside/secret.txt top/kela/linked.txt
ln -s ../outside top/elsewhere
ln -s . top/loop
ln -s ../../outside/janjon.mp3 top/kela/janjon.mp3
echo notes > top/kela/janjon.txt
mkfifo top/kela/pipe.txt
echo notes > "top/kela/$(printf 'caf\351').txt"
ln -s top shortcut

snapshot() { find top outside -printf '%p %y %s %m %T@ %C@\n' | sort; }
snapshot > before
timeout 60 "$PROGRAM" shortcut > out
snapshot | diff before -

expect_line '2 recordings and 3 companions: 1 still together, 0 to reunite, 0 to settle by listening, 2 unmatched.'
expect_line '  kela/caf\xe9.txt (notes)'

code=0
"$PROGRAM" top > /dev/full 2> err || code=$?
[ "$code" = 3 ] || { echo "a lost report gave the exit code $code"; exit 1; }
