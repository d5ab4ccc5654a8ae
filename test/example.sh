#!/bin/sh
# Runs the built program on the sample in examples/, and on links that a simulated disk doesn't have.
set -eu
. "$(dirname "$0")/helpers.sh"
tests=$(dirname "$0")
cp -R "$tests/../examples" .

expect_exit 0 "$PROGRAM" examples/tenancy.txt examples/amara.txt --out document --note note
diff "$tests/amara.document" document
diff "$tests/amara.note" note

sed '/^garden/d' examples/amara.txt > unsure.txt
expect_exit 1 "$PROGRAM" examples/tenancy.txt unsure.txt
[ ! -s stdout ]
grep -q 'garden is unanswered' stderr

# A link can't make an output replace an input, or the other output.
ln -s examples/parts/pets.txt to_input
expect_exit 2 "$PROGRAM" examples/tenancy.txt examples/amara.txt --out to_input
ln -s new_note to_note
expect_exit 2 "$PROGRAM" examples/tenancy.txt examples/amara.txt --out to_note --note new_note
grep -q 'the same file' stderr

# Nor can it bring in a file from outside the template's folder.
echo 'Private' > private.txt
ln -sf ../../private.txt examples/parts/pets.txt
expect_exit 2 "$PROGRAM" examples/tenancy.txt examples/amara.txt
[ ! -s stdout ]
grep -q "can't include" stderr
