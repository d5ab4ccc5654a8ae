# Conditional Clause Assembler

Assembles a legal document from a template of optional clauses and a client's answers. It picks the clauses that apply, numbers them, fills in the cross-references and punctuates the lists that are left. It also writes a caseworker's note that explains each omission.

    stet build -o tmp/assemble
    tmp/assemble examples/tenancy.txt examples/amara.txt
    tmp/assemble examples/tenancy.txt examples/amara.txt --out tmp/lease.txt --note tmp/note.txt

Without `--out` the document is printed, and without `--note` the note goes to standard error. Lines wrap at 72 columns. `--width N` changes that, and `--width 0` turns it off, for pasting into a word processor.

| Exit code | Meaning |
|-|-|
| 0 | The document and the note were written. |
| 1 | The document is stopped for this client, and nothing was written. The message lists each question that needs an answer, each requirement that isn't met, each reference to an omitted clause, each list or clause that has nothing left in it, each lead-in that has nothing left after it, and each answer that would dangle from an item. |
| 2 | The command line or a file has a mistake, or a file can't be read. |
| 3 | An output couldn't be written. |

## Writing a template
A template is UTF-8 text. Indent with spaces to put one thing inside another, and leave a blank line between paragraphs.

    @question name: What is the client's name?
    @question employed (yes/no): Is the client in work?
    @question home (rented/owned): Is their home rented or owned?

    Dear {name},

    @clause arrears if home is rented: Rent arrears
      @why Only a tenant can owe rent.
      We will write to your landlord.

    @clause papers
      Please bring
      @list and
        @item letter: this letter
        @item payslips if employed: your payslips
        @item lease if home is rented: your tenancy agreement
      to your appointment.

    Call us if you can't find the papers in paragraph {#papers}.

The answers go in a file of their own:

    name: Ms Reid
    employed: yes
    home: owned

Together they make this:

    Dear Ms Reid,

    1.    Please bring this letter and your payslips to your appointment.

    Call us if you can't find the papers in paragraph 1.

| Write | For |
|-|-|
| `@question NAME: Wording` | A question that's answered in words. Declare it above its first use. |
| `@question NAME (yes/no): Wording` | A question with two or more choices, which conditions can use. |
| `@clause LABEL if CONDITION: Heading` | A numbered clause, with its words under it. By depth, the numbers are 1, 1.1, (a), (i), (A), (I), and then (a) again. |
| `@passage LABEL if CONDITION: words` | Anything optional that takes no number, from a few words of a sentence to a group of clauses. |
| `@list and`, `@list or` | A list inside a sentence: "a, b and c". If it ends the sentence, put the full stop on the next line. |
| `@numbered and`, `@numbered or` | A list with a number for each item: "a;", "b; and", "c." If words follow with no blank line, they carry the sentence on, and the last item ends with a comma. After an item that ends with `?` or `!`, the list adds no punctuation: "a?", "b? and", "c?" Any that you write after the list is still printed. |
| `@item LABEL if CONDITION: words` | An item of either list, which may hold more words and lists. Leave off "and", "or" and any closing punctuation but `?` or `!`. |
| `@why Reason` | Under anything with an `if`, what the note should say when it's omitted. |
| `@require CONDITION: words` | Whom the template is for. For anyone else, the document stops with these words. |
| `@include parts/pets.txt` | That file's lines, as if they were written here. It's named from the main template's folder, and has to be inside it. |
| `{NAME}` | The answer to a question. A choice is printed as the question spells it, however the answer is capitalised. |
| `{#LABEL}` | The full number of a clause or a numbered item, such as 3.2(a). |
| `\| words` | Words that begin a new line, as in an address. |
| `// words` | A line that's a comment. |
| `\{`, `\}`, `\@`, `\/`, `\.`, `\\`, or `\` and a bar | That character itself. End an item with `etc\.` to keep its full stop. |

The `if CONDITION` and the colon with what follows it are optional in a clause, a passage or an item. A condition is a yes/no question's name, `NAME is CHOICE` or `NAME is not CHOICE`, or these joined by `not`, `and`, `or` and brackets. Mixing `and` with `or` needs brackets.

In the answers, a question is unanswered if it's left out or blank, or if any line of its answer has question marks and nothing else but spaces, as `?` and `??` do. "TBC" and "£400?" are words, and are printed. A line that begins with `|` continues the answer above on a new line. You can comment out such a line, as in `// | Flat 2`, but a `|` line past any other comment is refused, even in an answer that the template doesn't ask for. So to comment out a whole answer, comment out each of its lines.

examples/ has a longer template, with an included file.

### Requirements
    @require home is rented: Homeowners need the mortgage letter.

A requirement prints nothing. It goes wherever `@question` can, which is anywhere but in a list, and it applies only when the clause or passage that it's inside is kept. If its condition is no, the document stops, and the message gives its file, its line and its words, along with any other reasons. If it's undecided, its questions are asked.

### Answers in lists
A list supplies its own commas and conjunction, so an answer can't bring more. However many items are left, the document stops if a kept item:
- begins with a blank whose answer begins with a comma, a semicolon or a joining word
- ends with a blank whose answer ends with a comma, a semicolon, a colon or a joining word, even one with a full stop after it.

The message names the question, and gives the blank's file and line. The joining words are "and", "or", "nor" and "&", as in an item's own words.

**Its limit** is that in an answer only lower case counts. So "Portland, OR" and "Nor Azman" go out, and so does "bills AND". A blank in the middle of an item, in an omitted item or outside any list isn't checked. In `{papers}?` or `{papers}\.` the blank doesn't end its item, so "bills and" goes out there, and the note doesn't mention a full stop.

An answer's full stop is printed, since it could be the one in "Acme Ltd.". So "It broke." can give "It broke.; and". Where a kept item ends with such an answer, the note's last paragraph asks you to check it, and names each of those questions once, in alphabetical order.

### Lead-ins
A line such as "We enclose:" can't go out with nothing after it. There's one rule:
- A lead-in is a line of words that ends with a colon in the template. It introduces the clauses and passages that come straight after it, within the same clause, passage or document, up to the next words or list. Blank lines, comments, `@question`, `@require` and `@why` don't end that run, and included lines count as if written there.
- If a lead-in is in the document, introduces at least one, and nothing is left of any of them, the document stops. The message gives the lead-in's file and line.
- A kept passage with nothing left in it counts as nothing. A clause or passage that's undecided only asks its question.
- There's one exception. Where the last of the run is a passage, and words or a list follow it with no blank line, the sentence carries on, and nothing stops.

A line that's only closing punctuation, or that begins by ending the sentence, as ". Please reply." does, ends the run but doesn't carry the sentence on. So "We enclose:." stops the document. Nor do words outside the lead-in's own passage carry it on.

**Its limit** is that it goes by the colon and the layout, and not by what the words mean. So these go out unchecked:
- words that don't end with a colon, such as "We enclose the following." or "We enclose:-", or whose colon comes from an answer
- a lead-in that ends its own clause or passage, when what it introduces is outside that
- a lead-in whose run ends with an unrelated clause that's kept, or whose last passage has unrelated words straight after it. That goes for a passage of whole clauses too, so with no blank line after one that's omitted, "Losses:" runs into "Yours faithfully".

To be safe, put a lead-in and just what it introduces in a clause or passage of their own.

## What's proved, and what's only tested
The proofs begin with a template's parsed clauses and the answers that were read, and end with the document's paragraphs, before they're wrapped and indented. They cover every run that doesn't crash.

| Proved | Where the proof stops |
|-|-|
| **Every cross-reference shows the final number of its target.** It prints, exactly, the full number of the one clause that has its label. That clause is in the document, with the same number in its margin. | The full stops in the margin are only tested. The rule for spelling roman numerals shares its table with the code, so examples check it too. |
| **A reference to an omitted clause stops the document.** So does an unanswered blank, or a list or a clause with nothing left in it. Nothing is saved or sent to standard output, apart from help, until those checks have passed. | What the message says is only tested. So is telling a line of closing punctuation, which counts as nothing, from words. |
| **An unanswered question is never taken as no.** When a document goes ahead, it has just the clauses that apply, whatever the unanswered questions turn out to be. A blank or a `?` counts as unanswered, and so does any answer in which a line of only question marks was found. A choice is only taken if it's spelled out. | Finding such a line is only tested. So are reading conditions, and gathering the answers from their file, which includes keeping a commented-out answer's lines out of the others. |
| **A list has no dangling conjunction.** It prints just its kept items, each followed by exactly the right comma, semicolon or conjunction. It adds no conjunction to an only item, and otherwise one, before the last. | Refusing an item that brings its own conjunction is only tested. So is the mark that ends a numbered list's sentence. |
| **An answer at either end of a kept item is always checked,** as it's printed, and the document stops if it's found to dangle. | Finding the joining words and marks in an answer is only tested, and so is what counts as spacing between a blank and the item's end. |
| **The full stops to check are just those of the answers that end kept items,** each question once and in order. | Writing them into the note is only tested. |
| **A numbered list adds no punctuation between items after `?` or `!`,** and keeps its conjunction. Nor does it after the last item, where the paragraph ends or the sentence carries on with a letter from a to z. | Other ways of carrying on are only tested. |
| **The document says what the kept clauses say, and nothing else:** their numbers, headings, words and answers, in order. A choice is printed in the spelling that was recorded for it. | This leaves out spacing, paragraph breaks, full stops, commas and semicolons, except as above. Those, and recording the first declaration's spelling, are only tested. |
| **Clauses are numbered by depth,** in order, with no gap and no number twice. A number begins with that of each clause around it, and an omitted clause has none. The parser gives each clause the parent that it's printed in, and a depth to match. | That this nesting is the one that the file's indentation shows is only tested. |
| **A lead-in stops the document just when the rule above says so,** including what it introduces, emptied passages and the exception. A line of words is marked as a lead-in just when it ends with a colon. | Turning a clause's lines into words, closing punctuation and breaks is only tested. |
| **A document is only stopped for a reason:** one of those above, or a condition that's undecided and has an unanswered question. | That a correct template isn't refused as a mistake is only tested. |
| **Each omission has a cause:** its own condition is no, or it's inside the omitted clause that it goes with. The answers picked out as the reason are enough to settle that condition. | Writing those into the note is only tested. |
| **Nothing is saved until the outputs have been checked** against the inputs and each other. | The checks themselves are only tested, and so is that the document and the note each go to the right place. |
| **A failure to write the document or the note is never passed over,** even on standard error. | That this gives exit code 3 is only tested. |

These are checked on every run, by the limits in package.stet and by the library: only `--out` and `--note` can be written, and an included file is inside the template's folder.

The main tests are these:
- src/model.tests compares the document, the note and a stop's reasons with a separate plain model's. It generates templates with headings, blanks, references, questions of each kind and nested lists of both kinds, and tries each with 336 sets of answers. It also runs the whole command on them, with any lines moved to included files and at any width. It doesn't compare indentation or the words that the note quotes from a clause, which have example tests.
- src/lead_ins.tests checks which lead-ins stop a document, on generated templates.
- src/answers.tests checks that no answer gets another's lines, on generated files with any lines commented out.
- src/layout.stet checks that wrapping keeps every word, on generated paragraphs.
- src/main.tests kills the command, cuts its power and fails its disk as it saves. Each output is then the old one or the new one, and a new document has its new note.
- test/outputs.sh names the two outputs in 300 ways, with links and redirections. Both arrive whole, or neither is written.
- test/large.sh runs 200,000 clauses, 100,000 answers, and lists nested 1,000 deep.
