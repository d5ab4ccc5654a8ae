#!/bin/sh
# Runs the built program with its standard streams redirected, which a simulated machine can't do.
set -eu
printf '@question q (yes/no): Q?\nDear Ann\n@passage p if q: and Bo\n' > template
printf 'q: no\n' > answers

# Runs it with the options and redirections in $1, and sets $code.
run() {
  code=0
  eval "\"\$PROGRAM\" template answers $1" > stdout 2> stderr || code=$?
}

fail() { echo "$1: exited with $code"; exit 1; }

# A note that can't be written is reported, and the document isn't saved without it.
echo 'old letter' > letter
run '--out letter 2> /dev/full'
[ "$code" = 3 ] && [ "$(cat letter)" = 'old letter' ] || fail 'a lost note'
run '2> /dev/full'
[ "$code" = 3 ] || fail 'a lost note, with the document printed'

# One output can't replace the other when the shell has opened that, or through a link to a new file.
run '--note both > both'
[ "$code" = 2 ] || fail 'the note replacing the printed document'
run '--out both 2> both'
[ "$code" = 2 ] || fail 'the document replacing the printed note'
ln -s new to_new
run '--out new --note to_new'
[ "$code" = 2 ] && [ ! -e new ] || fail 'the note left under the name of the document'
