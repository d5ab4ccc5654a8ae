#!/bin/sh
# Runs the built program with its standard streams redirected, which a simulated machine can't do.
set -eu
. "$(dirname "$0")/helpers.sh"
printf '@question q (yes/no): Q?\nDear Ann\n@passage p if q: and Bo\n' > template
printf 'q: no\n' > answers

# Runs it with the options and redirections in $1.
assemble() { eval "\"\$PROGRAM\" template answers $1"; }
check() { eval "\"\$PROGRAM\" --check template $1"; }

# A note that can't be written is reported, and the document isn't saved without it.
echo 'old letter' > letter
expect_exit 3 assemble '--out letter 2> /dev/full'
[ "$(cat letter)" = 'old letter' ] || fail 'the document was saved without its note'
expect_exit 3 assemble '2> /dev/full'

# So is a check whose findings can't be written.
expect_exit 3 check '> /dev/full'

# One output can't replace the other when the shell has opened that, or through a link to a new file.
expect_exit 2 assemble '--note both > both'
expect_exit 2 assemble '--out both 2> both'
ln -s new to_new
expect_exit 2 assemble '--out new --note to_new'
[ ! -e new ] || fail 'the note was left under the name of the document'

# For every two ways to name a file, each output arrives whole, or else neither is written. The
# part of a name after its last / or _ is the file that it leads to.
names='old ./old to_old hard_old new ./new to_new via_to_new sub/up_new here/new'
"$PROGRAM" template answers > document 2> note

fresh_files() {
  rm -rf files
  mkdir -p files/sub
  (
    cd files
    cp ../template ../answers .
    : > old
    ln old hard_old
    ln -s old to_old
    ln -s new to_new
    ln -s to_new via_to_new
    ln -s ../new sub/up_new
    ln -s . here
  )
}

try_pair() {
  fresh_files
  cd files
  if [ "${2##*[/_]}" = "${4##*[/_]}" ]; then
    expect_exit 2 assemble "$*"
    ! grep -qs 'Dear\|CASEWORKER' "$2" "$4" || fail "$*"
  else
    expect_exit 0 assemble "$*"
    cmp -s ../document "$2" || fail "$*"
    # The runtime may warn on standard error that it has replaced one name of a hard link.
    grep -v '^A saved file had other names' "$4" | cmp -s ../note - || fail "$*"
  fi
  cd ..
}

for first in $names; do
  for second in $names; do
    try_pair --out "$first" --note "$second"
    try_pair --out "$first" '2>' "$second"
    try_pair '>' "$first" --note "$second"
  done
done
