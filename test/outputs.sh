#!/bin/sh
# Runs the built program with its standard streams redirected, which a simulated machine can't do.
set -eu
printf '@question q (yes/no): Q?\nDear Ann\n@passage p if q: and Bo\n' > template
printf 'q: no\n' > answers

# Runs it with the options and redirections in $1, and sets $code.
run() {
  code=0
  eval "\"\$PROGRAM\" template answers $1" > stdout 2> stderr || code=$?
}

fail() { echo "$1: exited with $code"; exit 1; }

# A note that can't be written is reported, and the document isn't saved without it.
echo 'old letter' > letter
run '--out letter 2> /dev/full'
[ "$code" = 3 ] && [ "$(cat letter)" = 'old letter' ] || fail 'a lost note'
run '2> /dev/full'
[ "$code" = 3 ] || fail 'a lost note, with the document printed'

# So is a check whose findings can't be written.
code=0
"$PROGRAM" --check template > /dev/full 2> stderr || code=$?
[ "$code" = 3 ] || fail 'lost findings'

# One output can't replace the other when the shell has opened that, or through a link to a new file.
run '--note both > both'
[ "$code" = 2 ] || fail 'the note replacing the printed document'
run '--out both 2> both'
[ "$code" = 2 ] || fail 'the document replacing the printed note'
ln -s new to_new
run '--out new --note to_new'
[ "$code" = 2 ] && [ ! -e new ] || fail 'the note left under the name of the document'

# For every two ways to name a file, each output arrives whole, or else neither is written. The
# part of a name after its last / or _ is the file that it leads to.
names='old ./old to_old hard_old new ./new to_new via_to_new sub/up_new here/new'
"$PROGRAM" template answers > document 2> note

fresh_files() {
  rm -rf files
  mkdir -p files/sub
  (
    cd files
    cp ../template ../answers .
    : > old
    ln old hard_old
    ln -s old to_old
    ln -s new to_new
    ln -s to_new via_to_new
    ln -s ../new sub/up_new
    ln -s . here
  )
}

try_pair() {
  fresh_files
  cd files
  run "$1 $2 $3 $4"
  if [ "${2##*[/_]}" = "${4##*[/_]}" ]; then
    [ "$code" = 2 ] && ! grep -qs 'Dear\|CASEWORKER' "$2" "$4" || fail "$*"
  else
    [ "$code" = 0 ] && cmp -s ../document "$2" || fail "$*"
    # The runtime may warn on standard error that it has replaced one name of a hard link.
    grep -v '^A saved file had other names' "$4" | cmp -s ../note - || fail "$*"
  fi
  cd ..
}

for first in $names; do
  for second in $names; do
    try_pair --out "$first" --note "$second"
    try_pair --out "$first" '2>' "$second"
    try_pair '>' "$first" --note "$second"
  done
done
