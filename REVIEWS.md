# Reviews

## 2027-01-07, at 8f7312d
I found one bug, which needs unusual input. I found none in `either` and `both`, the numbering, the references or `--check`.

### What I tried
All of it went through the built program.
- About 11,000 generated templates, with nested lists of every kind, requirements and files included twice. `--check` gave the same stops, and the same answers under them, as assembling for each client in turn. Changing `either` and `both` to `or` and `and` changed nothing in the documents but the opening words and spacing.
- 934 hard puzzles of 50 to 90 questions, against a separate solver. They agreed on whether a client is stopped, and the answers shown were all the first such client's.
- About 75 small templates, on the edges of lists, lead-ins, punctuation, comments, encodings and line endings.
- Oddly named folders, links, pipes, closed and full outputs, and outputs that are inputs. Nothing was lost.
- A question with 3,000 choices, 2,000 references with 200 requirements, a paragraph of two million words and an answer of 300,000 lines. The slowest took 4 seconds.

### Bug: an answer can lose its decimal point
The template:

    @question amount: How much?
    Pay Rs.{amount} now.

The answers: `amount: .50`

- **The right answer** is `Pay Rs..50 now.` NOTES.md says that an answer is printed as it's written. Its rule against doubling a full stop doesn't fit, since this is a decimal point.
- **The program printed** `Pay Rs.50 now.`, a hundred times the sum, with exit code 0 and nothing in the note. `No.{size}` with `.22` likewise gives `No.22`.

It takes a blank straight after a full stop, with no space, and an answer that begins with one.

### For the owner to decide
Each of these follows the rules as they're written, but could hurt a user. All go out with exit code 0, and only the third shows in the note. The first four lose words or send private ones.

1. **A comment can swallow the next line.** If a comment ends with a lone carriage return or with U+2028, which some editors write for a soft line break, the line after it is part of the comment. `// Check this`, U+2028, `We do not admit liability.` loses that sentence. Any other line is refused for those characters.
2. **A comment after an answer is printed.** `address: 1 High St // don't tell the landlord` puts all of that in the letter. So does a comment after a template's words.
3. **An answer that's wrapped without a `|` can be cut short.** If `story: The landlord came and` is followed by an indented `said: get out`, the letter stops at "and". The note only says that the template has no question for `said`.
4. **A directive after a colon is printed, and not followed.** `@passage pets if pets: @include pets.txt` prints "@include pets.txt" in place of the clauses.
5. **Some conjunctions still dangle from an only item:** "bills and—", "bills and/" and "bills plus" in a template, and "bills AND" and "bills and…" in an answer. So does the answer "bills and" in `{papers}?`.
6. **A quotation mark counts as words.** A clause with only `."` left in it goes out. `."` on the line after a numbered list leaves `"` as a paragraph of its own. An opening bracket counts as words too, so a clause can go out as "()".
7. **An unknown answer that isn't written with `?` is printed:** "Rent is TBC." and "Rent is ？."
8. **A heading isn't a lead-in.** `@clause papers: We enclose:` goes out with none of its enclosures, if any other words are left in the clause.

I also saw these, which the history shows the owner has already settled: "We enclose:-" with nothing after it, "We enclose:, and a report", "Losses: Yours faithfully", and a paragraph that's only a full stop.

## 2027-01-07, a second look, at c6bcea0
I found two small bugs in how lines are joined. Neither loses a word. The code hasn't changed since the review above, so its bug still stands.

### What I tried
All of it went through the built program.
- 30,000 damaged copies of the example templates and answers, with stray punctuation, odd Unicode, moved lines and files cut short. None crashed it, with or without `--check`. The 4,757 that assembled kept their words with Windows line endings, with a comment after every line, as an included file and at other widths. The only trouble was three answers files that my test gave two byte order marks.
- About 60 small cases, on what follows a numbered list, names that look like keywords, answers in other scripts, slips that a volunteer could make in editing, and one folder of templates inside another.
- Outputs that are appended logs, named pipes, broken links, private files or standard input's file, and two runs saving to one file at once. No log or input was lost, no document was mixed with another, and a private note stayed private.
- `--check` on full tables of up to 16,384 cases, on conditions that say the same thing in two ways, and on 4,950 requirements with 2,000 stops. Assembling with 10,000 included files, and with includes 5,000 deep. The slowest of these took 5 seconds. One condition with 20,000 `or`s took 11 to assemble.

### Bug 1: a numbered list's last item takes the dotted line below it
The template, with an empty answers file:

    I agree to:
    @numbered and
      @item pay: pay the rent
      @item leave: leave by 1 May
    | ............ (tenant)
    | ............ (landlord)

**The right answer** has each row of dots on a line of its own, beside its signer. README.md says that `|` begins a new line, and NOTES.md says that a row of dots counts as words. That's what happens with underscores in place of the dots, and after a `@list`.

**The program printed** this, with exit code 0, so the tenant has no line to sign on:

    2.    leave by 1 May............

    (tenant)
    ............ (landlord)

It happens inside an item too, where `| ...... pounds` below a nested numbered list gives "cheque......" and then "pounds". A blank line after the outer list avoids the first case.

### Bug 2: an answer that ends with `(` runs into the next line's first word
The template:

    @question said: What did the client's message say?
    She wrote {said}
    and left.

The answers: `said: so cold :(`

- **The right answer** is `She wrote so cold :( and left.`, which is what's printed if the template has it all on one line. The bracket is the client's, and opens nothing in the template.
- **The program printed** `She wrote so cold :(and left.`

### For the owner to decide
These follow the rules as they're written, and all go out with exit code 0 and nothing in the note. The first three send words that a client shouldn't get, or that the other side shouldn't see. The numbers carry on from the list above.

9. **Commenting out a clause's first line gives its words to the clause above.** If `@clause rent` and its words are followed by `// @clause pets if pets` and an indented "The tenant may keep a dog.", every client gets "1. Pay the rent. The tenant may keep a dog." `--check` passes. An answers file is guarded against the like slip, by rule 11 of NOTES.md.
10. **The second line of a wrapped `@why` is printed in the letter.** `@why Only offer this if the`, with `client would settle for less.` below it, sends that second line to the other side. The same goes for a `@require`. Indenting the second line is refused, with a message that could lead an author to unindent it.
11. **A comment hides an unknown answer.** `rent: ? // ask Monday` counts as answered, and gives "Rent is ? // ask Monday." And `| // Flat 2` prints "// Flat 2". Both are kin to number 2.
12. **A template that's included from another folder gets the outer folder's files.** If `housing/letter.txt` has `@include sign.txt`, and is itself included from the folder above, it gets that folder's `sign.txt` where there is one. So a housing letter was signed by the debt team.
13. **An included file that's empty isn't noticed,** as after a failed copy. Its clauses are just missing, and "We enclose:" above it goes out with nothing enclosed.
14. **Nested lists can lose their grouping.** "The lease, and one of a bill or a payslip" and "the lease with a bill, or else a payslip" both come out as "the lease and a bill or a payslip". `either` and `both` mend that, if the author thinks to use them.
