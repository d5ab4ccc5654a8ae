#!/bin/sh
# Runs the built program on templates that are far longer and deeper than a real one.
set -eu
. "$(dirname "$0")/helpers.sh"
printf 'a: yes\nb: no\n' > answers
questions() { printf '@question a (yes/no): A?\n@question b (yes/no): B?\n'; }

# 200,000 clauses, of which every other one is omitted, and all refer to the last.
{
  questions
  awk 'BEGIN { for (i = 1; i <= 200000; i++) printf "@clause c%d if %s\n See {#c200000}\n", i, i % 2 ? "b" : "a" }'
} > long
"$PROGRAM" long answers --out document --note note
[ "$(tail -n 1 document)" = '100000. See 100000' ]
[ "$(grep -c 'See 100000$' document)" = 100000 ]
[ "$(grep -c '^Omitted: ' note)" = 100000 ]

# 1,000 lists, each inside an item of the one before, and each left with one item.
{
  questions
  awk 'BEGIN { for (i = 1; i <= 1000; i++) {
    printf "%s@numbered and\n%s @item gone%d if b: y\n%s @item kept%d: x\n", indent, indent, i, indent, i
    indent = indent "  "
  } }'
} > deep
"$PROGRAM" deep answers --out document --note note
[ "$(grep -c ' x$' document)" = 999 ]
tail -n 1 document | grep -q '(i) *x\.$'

# 100,000 lists in one paragraph, which each lose their first item, and 1,000 nested in first items.
{
  questions
  awk 'BEGIN { for (i = 1; i <= 100000; i++)
    printf "@list both\n @item gone%d if b: x\n @item y%d: y\n @item z%d: z\n", i, i, i }'
} > pairs
"$PROGRAM" pairs answers --width 0 --out document --note note
[ "$(grep -o 'both y and z' document | grep -c .)" = 100000 ]
awk 'BEGIN {
  for (i = 0; i < 1000; i++) printf "%" 2 * i "s@list either\n%" 2 * i "s @item x%d: x\n", "", "", i
  for (i = 999; i >= 0; i--) printf "%" 2 * i "s @item y%d: y\n", "", i
}' > choices
"$PROGRAM" choices answers --width 0 --out document --note note
grep -Eqx '(either x ){1000}or y( or y){999}' document

# 100,000 lead-ins that each keep a passage, and then one whose 100,000 passages are all omitted.
{
  questions
  awk 'BEGIN { for (i = 1; i <= 100000; i++) printf "Lead:\n@passage p%d if a: x\n\n", i }'
} > leads
"$PROGRAM" leads answers --out document --note note
[ "$(grep -c '^Lead: x$' document)" = 100000 ]
awk 'BEGIN { print "Last:"; for (i = 1; i <= 100000; i++) printf "@passage q%d if b: x\n", i }' >> leads
expect_exit 1 "$PROGRAM" leads answers
[ "$(grep -c 'nothing is left' stderr)" = 1 ]
grep -q 'leads:300003: nothing is left' stderr

# 100,000 items that are each an answer with a full stop, and one more of 100,000 lines and comments.
awk 'BEGIN {
  for (i = 0; i <= 100000; i++) printf "@question q%d: Q?\n", i
  print "@numbered and"
  for (i = 0; i <= 100000; i++) printf " @item i%d: {q%d}\n", i, i
}' > blanks
awk 'BEGIN {
  for (i = 1; i <= 100000; i++) printf "q%d: Acme Ltd.\n", i
  print "q0: first"
  for (i = 1; i <= 100000; i++) print "// | gone\n| more"
}' > replies
"$PROGRAM" blanks replies --width 0 --out document --note note
[ "$(grep -c ' more' document)" = 100000 ]
[ "$(tail -n 1 note | tr ' ' '\n' | grep -c '^q[1-9]')" = 100000 ]
sed 's/Ltd\./and/' replies > dangling
expect_exit 1 "$PROGRAM" blanks dangling
[ "$(grep -c 'ends an item' stderr)" = 100000 ]

# 100,000 clauses with quotations, sums and dotted lines, each below one that's commented out.
awk 'BEGIN {
  print "@question sum: Sum?"
  for (i = 1; i <= 100000; i++)
    printf "// @clause old%d\n//   Gone.\n@clause c%d\n  Pay “\n  Rs.{sum}\n  ” at https://gov.uk\n  @numbered or\n    @item i%d: now\n  | ..... sign\n", i, i, i
}' > signed
echo 'sum: .50' > sum
"$PROGRAM" signed sum --out document --note note
[ "$(grep -c 'Pay “Rs\.\.50” at https://gov\.uk$' document)" = 100000 ]
[ "$(grep -c ' now\.$' document)" = 100000 ]
[ "$(grep -c '^ *\.\.\.\.\. sign$' document)" = 100000 ]
printf '// @clause last\n  Left behind.\n' >> signed
expect_exit 2 "$PROGRAM" signed sum
grep -q 'signed:900003: this line is indented under' stderr
