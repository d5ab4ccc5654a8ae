# Notes

## Rules that must always hold
1. Every cross-reference shows the final number of its target.
2. A reference to an omitted clause stops the document.
3. An unanswered question is never taken as no.
4. A list left with one item has no dangling conjunction, whether the joining word came from the template or from an answer. Nor does it open with "either" or "both". A longer list has just one joining word, before its last item.
5. A clause is in the document exactly when it applies to this client, and the note explains each one that isn't.
6. Clauses are numbered by depth, with no gap and no number used twice.
7. A stopped document writes nothing, and no output replaces an input or the other output.
8. A lead-in never goes out when all that it introduces has been omitted. README.md says what a lead-in introduces, and gives the one exception.
9. A numbered list never adds punctuation after a question mark or an exclamation mark, and still has its one conjunction before its last item.
10. A choice is printed as the template spells it.
11. No line of a commented-out answer is ever printed as part of another answer.
12. An answer with a line of only question marks is never printed, and is never taken as no.
13. No document goes out while a requirement that applies is unmet or undecided.
14. If the check finds no stop, no client who meets the requirements and answers every question is stopped, except by an answer given in words.
15. Every stop that the check reports really happens to a client who meets the requirements, and what it calls unused applies to no such client.
16. A list prints its opening word once at most, and nowhere but at the start of its first kept item.
17. Words left indented under a commented-out clause, passage or item never go out. README.md says how that's measured.
18. An answer is printed with every mark that it has, or the document doesn't go out.
19. No part of a template's `|` line is ever joined to the words above it.

## Other rules that a user would notice
- A list or a clause with nothing left in it stops the document, and isn't dropped. A line of closing punctuation alone counts as nothing, but a row of dots counts as words.
- Only the questions that could change this client's document need answers. `a and b` is left out when `a` is no, whatever `b` would be.
- An answer that the template doesn't ask for is allowed, so that one client's file serves several templates. The note lists it, in case it's a misspelling.
- Names, labels and choices are made of a-z, 0-9, `_` and `-`, and ignore case. A label is used once across a template and its included files.
- A question may be declared again, as in a shared file, if its wording and choices are the same. The choices may have other capitals, and the first declaration's are printed.
- A mistake in a template is refused for every client, even if it's in a clause that this client's document omits. Only the first mistake is reported.
- The questions inside a clause are only asked once its own condition is settled, so answering one round can bring up another.
- A question can be needed even though both answers would agree, as in `a or not a`.
- Only `?` is a question mark, and not one from another script, such as `？`. Tabs and invisible characters count as spaces beside it, and between a comment's `//` and its `|`.
- Tabs and invisible characters count as spaces before a `//` too, so it's refused after one.
- Only ordinary spaces count towards how far a commented-out clause is indented. A comment that begins with a longer word, such as `@items`, isn't one.
- An answer that isn't one of the question's choices, such as `n`, is refused. So is a second answer to a question.
- An answer is printed as it's written, apart from spacing and from invisible characters at its ends that don't shape its last letter. The note and the messages give a choice in lower case.
- Numbered items count along with the clauses beside them, so a second list in a clause carries on from the first, and every number is unique. After (z) comes (aa), then (ab).
- A heading can't have a blank or a reference in it, and is never a lead-in. The words on a `@passage` line can be one.
- Braces and backslashes in a `@why`, a requirement's words or a question's wording are printed as they're written, so a reference there shows no number and isn't checked.
- A comma with words after it on its line carries a lead-in's sentence on, and gives "We enclose:, and a report".
- Blank lines at the top or the bottom of an included file don't count. They don't part paragraphs, or keep a lead-in's sentence from carrying on. One above or below the `@include` does both.
- Punctuation outside an omitted passage is still printed, as in "We let, the garden.", or as a paragraph that's only a full stop. It only stops the document after a lead-in, or where it's all that's left of a clause.
- A `|` on its own is neither words nor a blank line, so it doesn't end what a lead-in introduces.
- A line of only `”` or `’` is closing punctuation, as one of `)` is, so it counts as nothing. `’s` counts as words.
- A template's full stop isn't doubled after one such as that of "Ltd.", unless a digit follows it in the template. An answer's is always printed. So `Rs.{amount}` and `{currency}.50` can each give "Rs..50".
- It's a numbered item's last printed character that counts as `?` or `!`, even if it comes from an answer. So one that ends with `?"` or `?)` still gets its semicolon.
- An item that begins or ends with "and", "or", "nor" or "&" is refused, whichever kind of space, comma or long dash parts it from the rest, and even in square brackets or below a `|` on its own. Other joining words, such as "plus", aren't noticed, and nor is one in round brackets, or with `?` or `!` after it.
- An answer at an item's end is judged without its full stops, so "bills and..." and "bills,." stop the document too. A choice is judged as the template spells it.
- A list's "either" or "both" is spaced as if it were its item's first line. So it comes before a `|` that begins the item, and closing punctuation there joins it. If a numbered item begins with a numbered list, the word stands alone beside the outer number.
- Blank lines inside an item are ignored, and runs of spaces become one.
- Tabs and special spaces are refused in indentation, and control characters and marks that change the direction of text are refused within any line but a comment.
- An included file can't be reached by `..`, or by a link that leaves the template's folder. If the template is itself a link, that's the link's folder.
- `--out` and `--note` can't name the file that the other output is redirected to. Redirecting both to one file, as `> log 2>&1` does, isn't refused. On a disk that ignores case, two new names that differ only in capitals are refused once the note has been saved.
- The note is written just before the document. If the disk fails between the two, the exit code is 3, and the new note is beside the old document. With neither `--out` nor `--note`, the document is printed first, and the exit code is 3 if the note then can't be.
- A requirement isn't words, so a clause or a passage that holds nothing else is a mistake. One in a kept passage applies even if nothing is left in that passage.
- A stop in a file that's included twice is one finding. It's listed at the first inclusion where it stops a client, and its answers are worked out from all of them.
- "nothing left of the document" is at line 1 of the template, and comes before the findings of a file that's included on that line.
- The check's alphabetical order goes by the words after `FILE:LINE: `, with a space first, then `-`, digits, `_` and letters.
- There are no limits on size or depth but the machine's. Nesting that's hundreds of thousands deep ends the program with a stack error, and nothing is written.
