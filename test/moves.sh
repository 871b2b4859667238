#!/bin/sh
# Applies and undoes a plan with the built program, $PROGRAM, on what only a real disk has: links,
# locks, raw names and copies.
set -eu

# Runs the program, and compares its exit code with $1 and its output with standard input.
expect() {
  wanted=$1 code=0
  shift
  timeout 60 "$PROGRAM" "$@" > out 2> err < /dev/null || code=$?
  diff - out
  [ "$code" = "$wanted" ] || { echo "$* gave the exit code $code:"; cat err; exit 1; }
}

snapshot() { (cd "$1" && find . ! -type d -printf '%p %y %s %m %T@ %l\n' | sort); }

mkdir -p top/box top/kela outside
echo sound | tee top/kela/duga.mp3 top/kela/kaira.mp3 outside/janjon.mp3 > /dev/null
echo notes | tee "top/box/$(printf 'caf\351').txt" top/box/a.txt outside/secret.txt > /dev/null
ln -s ../../outside/secret.txt top/box/linked.txt
ln -s ../../outside/janjon.mp3 top/kela/janjon.mp3
ln -s ../outside top/elsewhere
mkfifo top/kela/kaira.txt
ln -s top shortcut
snapshot top > top.before
snapshot outside > outside.before

printf 'yes\t%s\t%s\n' box/linked.txt kela/duga.mp3 elsewhere/secret.txt kela/duga.mp3 \
  box/a.txt kela/janjon.mp3 box/a.txt kela/kaira.mp3 'box/caf\xe9.txt' kela/duga.mp3 > plan

# Nothing moves while another run has the folder, or while the record is a link.
(flock 9 && expect 2 --apply plan shortcut && expect 2 --undo top) 9< top < /dev/null
ln -s ../outside/secret.txt top/.reunite-moves.json
expect 2 --apply plan top < /dev/null
rm top/.reunite-moves.json
snapshot top | diff top.before -

expect 1 --apply plan shortcut <<'END'
left box/linked.txt: no such companion
left elsewhere/secret.txt: no such companion
left box/a.txt: no such recording
left box/a.txt: the new name is taken
moved box/caf\xe9.txt -> kela/duga.txt
1 moved, 4 left.
END

cp -a top copy

# An undo doesn't follow a link that has taken the old folder's place.
mv top/box box
ln -s ../outside top/box
"$PROGRAM" --undo top > out || true
grep -qxF '0 moved, 1 left.' out
rm top/box
mv box top/box

for folder in copy top; do
  expect 0 --undo $folder <<'END'
moved kela/duga.txt -> box/caf\xe9.txt
1 moved, 0 left.
END
  snapshot $folder | diff top.before -
done

snapshot outside | diff outside.before -

# A guess outlasts an apply, in a copy too, and a survey doesn't wait for the lock.
mkdir -p guessed/loose
touch guessed/duga.txt 'guessed/duga kita.mp3' guessed/loose/a.srt
printf 'yes\tloose/a.srt\tduga kita.mp3\n' > plan
"$PROGRAM" --apply plan guessed > out
cp -a guessed second
(flock 9 && expect 0 second) 9< second <<'END'
1 recording and 2 companions: 2 still together, 0 to reunite, 0 to settle by listening, 0 unmatched.

STILL TOGETHER UNDER DIFFERENT NAMES
  duga.txt (notes)
    == duga kita.mp3: the recording's name has all of the old name
END
