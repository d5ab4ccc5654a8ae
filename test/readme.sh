#!/bin/sh
# Runs the letter that README.md shows, and checks that it's shown as it really is.
set -eu
. "$(dirname "$0")/helpers.sh"
project=$(dirname "$0")/..
cp -R "$project/examples" .

# README.md has the whole of this file, as an indented block between two paragraphs.
expect_shown() {
  gap='

'
  case $(cat "$project/README.md") in
    *"$gap$(sed 's/^./    &/' "$1")$gap"[!\ ]*) ;;
    *) fail "README.md doesn't show $1 as it is" ;;
  esac
}

expect_exit 0 "$PROGRAM" examples/letter.txt examples/reid.txt
for file in examples/letter.txt examples/reid.txt stdout stderr; do expect_shown "$file"; done
expect_exit 0 "$PROGRAM" --check examples/letter.txt
