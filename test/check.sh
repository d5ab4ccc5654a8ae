#!/bin/sh
# Checks templates that have far too many clients to try, with the built program.
set -eu
. "$(dirname "$0")/helpers.sh"

# Writes 200 questions, a dozen requirements, and whatever the awk program in $1 prints. It has its
# own random numbers, so that every awk draws the same ones.
template() {
  awk '
    function below(n) { seed = (seed * 16807 + 1) % 2147483647; return seed % n }
    function test() { return (below(2) ? "not q" : "q") below(200) }
    function condition(operator) { return test() " " operator " " test() " " operator " " test() }
    BEGIN {
      for (i = 0; i < 200; i++) printf "@question q%d (yes/no): Q?\n", i
      for (i = 0; i < 12; i++) printf "@require %s: Not for them.\n", condition("or")
      '"$1"'
    }'
}

expect_check() {
  expect_exit "$2" "$PROGRAM" --check "$1"
  mv stdout findings
  tail -n 1 findings | grep -qx "$3" || fail "$1: ended with $(tail -n 1 findings)"
}

# The answers under the stop that $2 matches make assembling say $3 about the same line.
expect_shown() {
  awk -v stop="$2" '!/^ / { is_shown = !seen && $0 ~ stop; seen += is_shown } is_shown' findings > stop
  tail -n +2 stop > answers
  expect_exit 1 "$PROGRAM" "$1" answers
  grep -q "^  $(head -n 1 stop | cut -d ' ' -f 1) $3" stderr
}

# 2,000 clauses, nested at random, that each refer to another and end with a lead-in.
template 'for (i = 0; i < 2000; i++) {
  printf "%s@clause c%d if %s\n", indent, i, condition(below(2) ? "and" : "or")
  printf "%s See {#c%d}:\n", indent, below(2000)
  indent = below(2) ? indent " " : substr(indent, 1 + below(4))
}' > nested
expect_check nested 1 'Stops: 2[0-9][0-9][0-9]\. Unused: [0-9]*\.'
expect_shown nested 'omitted c19' 'this refers to c19'
expect_shown nested 'lead-in' 'nothing is left of what this line introduces'

# With 700 optional clauses and no other words, a very few clients get nothing. With 2,000, none do.
clauses='printf "@clause c%d if %s\n Words.\n", i, condition("and")'
template "for (i = 0; i < 700; i++) $clauses" > sparse
expect_check sparse 1 'Stops: 1\. Unused: [0-9]*\.'
expect_shown sparse 'the document' 'nothing is left of the document'
template "for (i = 0; i < 2000; i++) $clauses" > dense
expect_check dense 0 'Stops: 0\. Unused: [0-9]*\.'

# 100,000 clauses that each refer to one that may be omitted.
template 'print "@clause last if q0\n Words."
  for (i = 0; i < 100000; i++) printf "@clause c%d\n See {#last}\n", i' > long
expect_check long 1 'Stops: 100000\. Unused: 0\.'
