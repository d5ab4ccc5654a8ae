# Reviews

## 2027-01-07, at 8f7312d
I found one bug, which needs unusual input. I found none in `either` and `both`, the numbering, the references or `--check`.

### What I tried
All of it went through the built program.
- About 11,000 generated templates, with nested lists of every kind, requirements and files included twice. `--check` gave the same stops, and the same answers under them, as assembling for each client in turn. Changing `either` and `both` to `or` and `and` changed nothing in the documents but the opening words and spacing.
- 934 hard puzzles of 50 to 90 questions, against a separate solver. They agreed on whether a client is stopped, and the answers shown were all the first such client's.
- About 75 small templates, on the edges of lists, lead-ins, punctuation, comments, encodings and line endings.
- Oddly named folders, links, pipes, closed and full outputs, and outputs that are inputs. Nothing was lost.
- A question with 3,000 choices, 2,000 references with 200 requirements, a paragraph of two million words and an answer of 300,000 lines. The slowest took 4 seconds.

### Bug: an answer can lose its decimal point
The template:

    @question amount: How much?
    Pay Rs.{amount} now.

The answers: `amount: .50`

- **The right answer** is `Pay Rs..50 now.` NOTES.md says that an answer is printed as it's written. Its rule against doubling a full stop doesn't fit, since this is a decimal point.
- **The program printed** `Pay Rs.50 now.`, a hundred times the sum, with exit code 0 and nothing in the note. `No.{size}` with `.22` likewise gives `No.22`.

It takes a blank straight after a full stop, with no space, and an answer that begins with one.

### For the owner to decide
Each of these follows the rules as they're written, but could hurt a user. All go out with exit code 0, and only the third shows in the note. The first four lose words or send private ones.

1. **A comment can swallow the next line.** If a comment ends with a lone carriage return or with U+2028, which some editors write for a soft line break, the line after it is part of the comment. `// Check this`, U+2028, `We do not admit liability.` loses that sentence. Any other line is refused for those characters.
2. **A comment after an answer is printed.** `address: 1 High St // don't tell the landlord` puts all of that in the letter. So does a comment after a template's words.
3. **An answer that's wrapped without a `|` can be cut short.** If `story: The landlord came and` is followed by an indented `said: get out`, the letter stops at "and". The note only says that the template has no question for `said`.
4. **A directive after a colon is printed, and not followed.** `@passage pets if pets: @include pets.txt` prints "@include pets.txt" in place of the clauses.
5. **Some conjunctions still dangle from an only item:** "bills and—", "bills and/" and "bills plus" in a template, and "bills AND" and "bills and…" in an answer. So does the answer "bills and" in `{papers}?`.
6. **A quotation mark counts as words.** A clause with only `."` left in it goes out. `."` on the line after a numbered list leaves `"` as a paragraph of its own. An opening bracket counts as words too, so a clause can go out as "()".
7. **An unknown answer that isn't written with `?` is printed:** "Rent is TBC." and "Rent is ？."
8. **A heading isn't a lead-in.** `@clause papers: We enclose:` goes out with none of its enclosures, if any other words are left in the clause.

I also saw these, which the history shows the owner has already settled: "We enclose:-" with nothing after it, "We enclose:, and a report", "Losses: Yours faithfully", and a paragraph that's only a full stop.
