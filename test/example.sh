#!/bin/sh
# Runs the built program on the sample in examples/, and on links that a simulated disk doesn't have.
set -eu
tests=$(dirname "$0")
cp -R "$tests/../examples" .

expect_exit() {
  expected=$1
  shift
  code=0
  "$PROGRAM" "$@" > out 2> err || code=$?
  [ "$code" = "$expected" ] || { echo "$*: exited with $code, not $expected: $(cat err)"; exit 1; }
}

expect_exit 0 examples/tenancy.txt examples/amara.txt --out document --note note
diff "$tests/amara.document" document
diff "$tests/amara.note" note

sed '/^garden/d' examples/amara.txt > unsure.txt
expect_exit 1 examples/tenancy.txt unsure.txt
[ ! -s out ]
grep -q 'garden is unanswered' err

# A link can't make an output replace an input, or the other output.
ln -s examples/parts/pets.txt to_input
expect_exit 2 examples/tenancy.txt examples/amara.txt --out to_input
ln -s new_note to_note
expect_exit 2 examples/tenancy.txt examples/amara.txt --out to_note --note new_note
grep -q 'the same file' err

# Nor can it bring in a file from outside the template's folder.
echo 'Private' > private.txt
ln -sf ../../private.txt examples/parts/pets.txt
expect_exit 2 examples/tenancy.txt examples/amara.txt
[ ! -s out ]
grep -q "can't include" err
