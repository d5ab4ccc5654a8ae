# Notes

## Rules that must always hold
1. Every cross-reference shows the final number of its target, and a reference to an omitted clause stops the document.
2. An unanswered question is never taken as no. Nor is an answer with a line of only question marks, which is never printed.
3. A clause is in the document exactly when it applies to this client, and the note explains each one that isn't.
4. Clauses are numbered by depth, with no gap and no number used twice.
5. No word dangles from a list, whether it came from the template or from an answer. A list left with one item has no conjunction, and no "either" or "both". A longer one has just one conjunction, before its last item, and at most one opening word, at the start of its first kept item.
6. A numbered list never adds punctuation after a question mark or an exclamation mark.
7. A lead-in never goes out when all that it introduces has been omitted. README.md says what a lead-in introduces, and gives the one exception.
8. No document goes out while a requirement that applies is unmet or undecided.
9. An answer is printed with every mark that it has, or the document doesn't go out. A choice is printed as the template spells it.
10. No line of a commented-out answer is ever printed as part of another answer, and words left indented under a commented-out clause, passage or item never go out. README.md says how that's measured.
11. No part of a template's `|` line is ever joined to the words above it.
12. A stopped document writes nothing, and no output replaces an input or the other output.
13. If the check finds no stop, no client who meets the requirements and answers every question is stopped, except by an answer given in words.
14. Every stop that the check reports really happens to a client who meets the requirements, and what it calls unused applies to no such client.

## Other rules that a user would notice

### Reading a template
- Names, labels and choices are made of a-z, 0-9, `_` and `-`, and ignore case. A label is used once across a template and its included files.
- A mistake in a template is refused for every client, even if it's in a clause that this client's document omits. Only the first mistake is reported.
- A heading can't have a blank or a reference in it.
- Braces and backslashes in a `@why`, a requirement's words or a question's wording are printed as they're written, so a reference there shows no number and isn't checked.
- A requirement isn't words, so a clause or a passage that holds nothing else is a mistake. One in a kept passage applies even if nothing is left in that passage.
- Blank lines don't count inside an item, or at the top or the bottom of an included file. One above or below the `@include` does.
- An included file can't be reached by `..`, or by a link that leaves the template's folder. If the template is itself a link, that's the link's folder.
- There are no limits on size or depth but the machine's. Nesting that's hundreds of thousands deep ends the program with a stack error, and nothing is written.

### Spaces and invisible characters
- Tabs and invisible characters count as spaces before a `//`, between a comment's `//` and its `|`, and beside an answer's `?`. They're dropped from an answer's ends, unless they shape its last letter. But only ordinary spaces indent: the others are refused in a line's indentation, and don't count towards a commented-out clause's.
- Runs of spaces are printed as one.
- Control characters, and marks that change the direction of text, are refused within any line but a comment.

### Questions and answers
- Only the questions that could change this client's document need answers. `a and b` is left out when `a` is no, whatever `b` would be, though `a or not a` does need `a`. The questions inside a clause are only asked once its own condition is settled, so answering one round can bring up another.
- A question may be declared again, as in a shared file, if its wording and choices are the same. The choices may have other capitals. The document has the first declaration's, and the note and the messages give a choice in lower case.
- An answer that the template doesn't ask for is allowed, so that one client's file serves several templates. The note lists it, in case it's a misspelling.
- An answer that isn't one of the question's choices, such as `n`, is refused. So is a second answer to a question.
- An answer in words is printed as it's written, apart from spacing. Only `?` can leave it unanswered, and not another script's question mark, such as `？`.

### What's left, and how it's printed
- A line of closing punctuation alone, such as `)` or `”`, counts as nothing when it's all that's left of a clause. A row of dots counts as words, and so does `’s`.
- A heading is never a lead-in, but the words on a `@passage` line can be one. A `|` on its own is neither words nor a blank line, so it doesn't end what a lead-in introduces.
- A template's full stop isn't doubled after one such as that of "Ltd.", unless a digit follows it in the template. So `Rs.{amount}` and `{currency}.50` can each give "Rs..50".

### Lists
- A joining word at either end of an item is noticed whichever kind of space, comma or long dash parts it from the rest, and even in square brackets or below a `|` on its own. In the item's own words, it's a mistake in the template. An answer at an item's end is judged without its full stops, so "bills and..." and "bills,." stop the document, and a choice is judged as the template spells it. Other words, such as "plus", aren't noticed, and nor is a joining word in round brackets, or with `?` or `!` after it.
- A numbered item ends with `?` or `!` only if that's its last printed character, which may come from an answer. So one that ends with `?"` or `?)` doesn't.
- Numbered items count along with the clauses beside them, so a second list in a clause carries on from the first. After (z) comes (aa), then (ab).
- A list's "either" or "both" is spaced as if it were its item's first line. So it comes before a `|` that begins the item, and closing punctuation there joins it. If a numbered item begins with a numbered list, the word stands alone beside the outer number.

### Saving
- `--out` and `--note` can't name the file that the other output is redirected to. Redirecting both to one file, as `> log 2>&1` does, isn't refused. On a disk that ignores case, two new names that differ only in capitals are refused once the note has been saved.
- The note is written just before the document. If the disk fails between the two, the exit code is 3, and the new note is beside the old document. With neither `--out` nor `--note`, the document is printed first, and the exit code is 3 if the note then can't be.

### The check's findings
- A stop in a file that's included twice is one finding. It's listed at the first inclusion where it stops a client, and its answers are worked out from all of them.
- "nothing left of the document" is at line 1 of the template, and comes before the findings of a file that's included on that line.
- Alphabetical order goes by the words after `FILE:LINE: `, with a space first, then `-`, digits, `_` and letters.
