# Conditional Clause Assembler

Assembles a legal document from a template of optional clauses and a client's answers. It picks the clauses that apply, numbers them, fills in the cross-references and punctuates the lists that are left. It also writes a caseworker's note that explains each omission, and can check a template for every client.

    stet build -o tmp/assemble
    tmp/assemble examples/tenancy.txt examples/amara.txt
    tmp/assemble examples/tenancy.txt examples/amara.txt --out tmp/lease.txt --note tmp/note.txt
    tmp/assemble --check examples/tenancy.txt

Without `--out` the document is printed, and without `--note` the note goes to standard error. Lines wrap at 72 columns. `--width N` changes that, and `--width 0` turns it off, for pasting into a word processor.

| Exit code | Meaning |
|-|-|
| 0 | The document and the note were written, or the check found no stop. |
| 1 | The document is stopped for this client, and nothing was written. The message lists each question that needs an answer, each requirement that isn't met, each reference to an omitted clause, each list or clause that has nothing left in it, each lead-in that has nothing left after it, and each answer that would dangle from an item. With `--check`, some client is stopped, or no client meets the requirements. |
| 2 | The command line or a file has a mistake, or a file can't be read. |
| 3 | An output couldn't be written. |

## Writing a template
A template is UTF-8 text. Indent with spaces to put one thing inside another, and leave a blank line between paragraphs.

    @question name: What is the client's name?
    @question employed (yes/no): Is the client in work?
    @question home (rented/owned): Is their home rented or owned?

    Dear {name},

    @clause arrears if home is rented: Rent arrears
      @why Only a tenant can owe rent.
      We will write to your landlord.

    @clause papers
      Please bring
      @list and
        @item letter: this letter
        @item payslips if employed: your payslips
        @item lease if home is rented: your tenancy agreement
      to your appointment.

    Call us if you can't find the papers in paragraph {#papers}.

The answers go in a file of their own:

    name: Ms Reid
    employed: yes
    home: owned

Together they make this:

    Dear Ms Reid,

    1.    Please bring this letter and your payslips to your appointment.

    Call us if you can't find the papers in paragraph 1.

| Write | For |
|-|-|
| `@question NAME: Wording` | A question that's answered in words. Declare it above its first use. |
| `@question NAME (yes/no): Wording` | A question with two or more choices, which conditions can use. |
| `@clause LABEL if CONDITION: Heading` | A numbered clause, with its words under it. By depth, the numbers are 1, 1.1, (a), (i), (A), (I), and then (a) again. |
| `@passage LABEL if CONDITION: words` | Anything optional that takes no number, from a few words of a sentence to a group of clauses. |
| `@list and`, `@list or` | A list inside a sentence: "a, b and c". If it ends the sentence, put the full stop on the next line. |
| `@numbered and`, `@numbered or` | A list with a number for each item: "a;", "b; and", "c." If words follow with no blank line, they carry the sentence on, and the last item ends with a comma. After an item that ends with `?` or `!`, the list adds no punctuation: "a?", "b? and", "c?" Any that you write after the list is still printed. |
| `@list either`, `@list both`, `@numbered either`, `@numbered both` | A list that supplies its own opening word: "either a or b", "both a and b". See below. |
| `@item LABEL if CONDITION: words` | An item of either list, which may hold more words and lists. Leave off "and", "or" and any closing punctuation but `?` or `!`. |
| `@why Reason` | Under anything with an `if`, what the note should say when it's omitted. |
| `@require CONDITION: words` | Whom the template is for. For anyone else, the document stops with these words. |
| `@include parts/pets.txt` | That file's lines, as if they were written here. It's named from the main template's folder, and has to be inside it. |
| `{NAME}` | The answer to a question. A choice is printed as the question spells it, however the answer is capitalised. |
| `{#LABEL}` | The full number of a clause or a numbered item, such as 3.2(a). |
| `\| words` | Words that begin a new line, as in an address. |
| `// words` | A line that's a comment. |
| `\{`, `\}`, `\@`, `\/`, `\.`, `\\`, or `\` and a bar | That character itself. End an item with `etc\.` to keep its full stop. |

The `if CONDITION` and the colon with what follows it are optional in a clause, a passage or an item. A condition is a yes/no question's name, `NAME is CHOICE` or `NAME is not CHOICE`, or these joined by `not`, `and`, `or` and brackets. Mixing `and` with `or` needs brackets.

In the answers, a question is unanswered if it's left out or blank, or if any line of its answer has question marks and nothing else but spaces, as `?` and `??` do. "TBC" and "£400?" are words, and are printed. A line that begins with `|` continues the answer above on a new line. You can comment out such a line, as in `// | Flat 2`, but a `|` line past any other comment is refused, even in an answer that the template doesn't ask for. So to comment out a whole answer, comment out each of its lines.

examples/ has a longer template, with an included file.

### Requirements
    @require home is rented: Homeowners need the mortgage letter.

A requirement prints nothing. It goes wherever `@question` can, which is anywhere but in a list, and it applies only when the clause or passage that it's inside is kept. If its condition is no, the document stops, and the message gives its file, its line and its words, along with any other reasons. If it's undecided, its questions are asked.

### Opening a list with "either" or "both"
| Items left | `either` | `both` |
|-|-|-|
| One | a | a |
| Two | either a or b | both a and b |
| Three or more | either a, b or c | a, b and c |

The word goes before everything in the first item that's kept, and after its number if it has one. A list inside an item opens for itself, and counts only its own items. In all else these are `or` and `and` lists.

The word is always printed in lower case, however you write it, so **it isn't for the start of a sentence.** An "either" or "both" that you type, or that's in an answer, is an ordinary word, so don't type one as well.

### Answers in lists
A list supplies its own commas and conjunction, so an answer can't bring more. However many items are left, the document stops if a kept item:
- begins with a blank whose answer begins with a comma, a semicolon or a joining word
- ends with a blank whose answer ends with a comma, a semicolon, a colon or a joining word, even one with a full stop after it.

The message names the question, and gives the blank's file and line. The joining words are "and", "or", "nor" and "&", as in an item's own words.

**Its limit** is that in an answer only lower case counts. So "Portland, OR" and "Nor Azman" go out, and so does "bills AND". A blank in the middle of an item, in an omitted item or outside any list isn't checked. In `{papers}?` or `{papers}\.` the blank doesn't end its item, so "bills and" goes out there, and the note doesn't mention a full stop.

An answer's full stop is printed, since it could be the one in "Acme Ltd.". So "It broke." can give "It broke.; and". Where a kept item ends with such an answer, the note's last paragraph asks you to check it, and names each of those questions once, in alphabetical order.

### Lead-ins
A line such as "We enclose:" can't go out with nothing after it. There's one rule:
- A lead-in is a line of words that ends with a colon in the template. It introduces the clauses and passages that come straight after it, within the same clause, passage or document, up to the next words or list. Blank lines, comments, `@question`, `@require` and `@why` don't end that run, and included lines count as if written there.
- If a lead-in is in the document, introduces at least one, and nothing is left of any of them, the document stops. The message gives the lead-in's file and line.
- A kept passage with nothing left in it counts as nothing. A clause or passage that's undecided only asks its question.
- There's one exception. Where the last of the run is a passage, and words or a list follow it with no blank line, the sentence carries on, and nothing stops.

A line that's only closing punctuation, or that begins by ending the sentence, as ". Please reply." does, ends the run but doesn't carry the sentence on. So "We enclose:." stops the document. Nor do words outside the lead-in's own passage carry it on.

**Its limit** is that it goes by the colon and the layout, and not by what the words mean. So these go out unchecked:
- words that don't end with a colon, such as "We enclose the following." or "We enclose:-", or whose colon comes from an answer
- a lead-in that ends its own clause or passage, when what it introduces is outside that
- a lead-in whose run ends with an unrelated clause that's kept, or whose last passage has unrelated words straight after it. That goes for a passage of whole clauses too, so with no blank line after one that's omitted, "Losses:" runs into "Yours faithfully".

To be safe, put a lead-in and just what it introduces in a clause or passage of their own.

## Checking a template
`--check TEMPLATE` considers every client who picks a choice for each question that has choices, and meets every requirement that applies. It never samples them. It takes no answers file, `--out` or `--note`, and ignores `--width`. It prints its findings on standard output:

    letter.txt:9: nothing left of this list
      damp: no
      roof: no
    letter.txt:21: no client gets sound
    Stops: 1. Unused: 1.

| Finding | Meaning |
|-|-|
| `reference to omitted LABEL` | Some client gets this reference, and not its target. |
| `nothing left of this list` | Some client gets the list, and none of its items. |
| `nothing left of LABEL` | Some client gets this clause or item, or "the document", with nothing in it. |
| `nothing left after this lead-in` | Some client gets the lead-in, and nothing that it introduces. |
| `dangling answer to NAME` | Some client's choice, such as "nor", dangles from this item. |
| `no client gets LABEL` | This clause, passage or item is unused. That isn't a stop, and what's inside it isn't listed. |

Each finding is listed once. They come in the order of their lines, with included lines counted as if written there, and those on one line are in alphabetical order. If no client meets the requirements, that's all that it says.

The lines under a stop are answers that cause it. Save them as an answers file and assemble the template to see the stop, along with any questions that they leave unanswered. They come from the first client who's stopped, going by the first question's choices as declared, then by the second's, and so on. Then, from the last question to the first, each answer is dropped if assembling would report the stop without it.

To mend a stop, change the template, or add a `@require` that says it isn't for those clients.

**What it can't see** is any answer given in words, which it takes to be given and harmless. So a template that passes can still stop for a blank that's left unanswered, or for an answer such as "bills and" at an item's edge. Nor does it notice an answer's full stop in a list, or words that read badly.

**What makes it slow** isn't the number of clients. 200 questions, 2,000 nested clauses and a dozen requirements take under a second, and 200,000 simple clauses take a few. It never gives up, so these can take minutes, or longer than anyone would wait:
- Conditions that make a hard puzzle. That takes hundreds that share their questions and all bear on one finding, so that almost no client, or only just none, meets it. They could be requirements, one list's items, or the clauses of a document with no words of its own. With 200 yes/no questions, 2,000 such clauses that each join four answers at random with `and` are out of reach, and questions with many choices make it harder. For a list, one item with no `if` settles it at once, and for a document, so does one line of words.
- Thousands of stops that each depend on thousands of conditions, as with thousands of requirements, or clauses nested 2,000 deep.
- One stop that depends on tens of thousands of questions.

## What's proved, and what's only tested
The proofs begin with a template's parsed clauses and the answers that were read, and end with the document's paragraphs, before they're wrapped and indented. Little of the check is proved, and its rows below say which part. They cover every run that doesn't crash.

| Proved | Where the proof stops |
|-|-|
| **Every cross-reference shows the final number of its target.** It prints, exactly, the full number of the one clause that has its label. That clause is in the document, with the same number in its margin. | The full stops in the margin are only tested. The rule for spelling roman numerals shares its table with the code, so examples check it too. |
| **A reference to an omitted clause stops the document.** So does an unanswered blank, or a list or a clause with nothing left in it. Nothing is saved or sent to standard output, apart from help, until those checks have passed. | What the message says is only tested. So is telling a line of closing punctuation, which counts as nothing, from words. |
| **An unanswered question is never taken as no.** When a document goes ahead, it has just the clauses that apply, whatever the unanswered questions turn out to be. A blank or a `?` counts as unanswered, and so does any answer in which a line of only question marks was found. A choice is only taken if it's spelled out. | Finding such a line is only tested. So are reading conditions, and gathering the answers from their file, which includes keeping a commented-out answer's lines out of the others. |
| **A list has no dangling conjunction.** It prints just its kept items, each followed by exactly the right comma, semicolon or conjunction. It adds no conjunction to an only item, and otherwise one, before the last. | Refusing an item that brings its own conjunction is only tested. So is the mark that ends a numbered list's sentence. |
| **A list prints its opening word once at most,** at the start of its first kept item, after any number. It prints "either" just when two or more items are left, and "both" just when two are, so neither dangles from an only item. | The spaces around the word are only tested, and so is reading it from the `@list` or `@numbered` line. |
| **An answer at either end of a kept item is always checked,** as it's printed, and the document stops if it's found to dangle. | Finding the joining words and marks in an answer is only tested, and so is what counts as spacing between a blank and the item's end. |
| **The full stops to check are just those of the answers that end kept items,** each question once and in order. | Writing them into the note is only tested. |
| **A numbered list adds no punctuation between items after `?` or `!`,** and keeps its conjunction. Nor does it after the last item, where the paragraph ends or the sentence carries on with a letter from a to z. | Other ways of carrying on are only tested. |
| **The document says what the kept clauses say, and nothing else:** their numbers, headings, words and answers, in order. A choice is printed in the spelling that was recorded for it. | This leaves out spacing, paragraph breaks, full stops, commas and semicolons, except as above. Those, and recording the first declaration's spelling, are only tested. |
| **Clauses are numbered by depth,** in order, with no gap and no number twice. A number begins with that of each clause around it, and an omitted clause has none. The parser gives each clause the parent that it's printed in, and a depth to match. | That this nesting is the one that the file's indentation shows is only tested. |
| **A lead-in stops the document just when the rule above says so,** including what it introduces, emptied passages and the exception. A line of words is marked as a lead-in just when it ends with a colon. | Turning a clause's lines into words, closing punctuation and breaks is only tested. |
| **No document goes out while a requirement that applies is unmet or undecided,** whatever the unanswered questions turn out to be. | Reading a `@require` line into the clause that it's inside is only tested, and so is what the message says. |
| **A document is only stopped for a reason:** one of those above, or a condition that's undecided and has an unanswered question. | That a correct template isn't refused as a mistake is only tested. |
| **Each omission has a cause:** its own condition is no, or it's inside the omitted clause that it goes with. The answers picked out as the reason are enough to settle that condition. | Writing those into the note is only tested. |
| **Nothing is saved until the outputs have been checked** against the inputs and each other. | The checks themselves are only tested, and so is that the document and the note each go to the right place. |
| **A failure to write the document or the note is never passed over,** even on standard error. | That this gives exit code 3 is only tested. So is a failure to write the check's findings. |
| **The check asks the right questions** about whom a clause applies to, who meets the requirements and whom a reference stops. For every client, these agree with assembling. | Its questions about the other four kinds of stop are only tested. So is that it asks about every place, and that its search is right when it finds nobody. **So it's only tested that the check misses no stop, and that what it calls unused is unused.** |
| **The answers under a stop are enough:** they're all one client's, and every client who gives them is among those that the check was looking for. | That assembling reports the stop from just those answers is only tested. So are starting from the first client, which answers are dropped, and the order and wording of the findings. |

These are checked on every run, by the limits in package.stet and by the library: only `--out` and `--note` can be written, and an included file is inside the template's folder. The check also tests each client that its search finds against the requirements and what it was looking for, and would crash before it reported a wrong one.

The main tests are these:
- src/model.tests compares the document, the note and a stop's reasons with a separate plain model's. It generates templates with headings, blanks, references, requirements, questions of each kind and nested lists of both kinds, with and without opening words, and tries each with 336 sets of answers. It also runs the whole command on them, with any lines moved to included files and at any width. It doesn't compare indentation or the words that the note quotes from a clause, which have example tests.
- src/every_client.tests compares the check's whole report with what assembling shows for each client in turn, on generated templates with 24 clients. Included files have example tests.
- src/solver.tests compares the check's search with truth tables, on generated circuits.
- src/lead_ins.tests checks which lead-ins stop a document, on generated templates.
- src/answers.tests checks that no answer gets another's lines, on generated files with any lines commented out.
- src/layout.stet checks that wrapping keeps every word, on generated paragraphs.
- src/main.tests kills the command, cuts its power and fails its disk as it saves. Each output is then the old one or the new one, and a new document has its new note.
- test/outputs.sh names the two outputs in 300 ways, with links and redirections. Both arrive whole, or neither is written.
- test/large.sh runs 200,000 clauses, 100,000 answers, 100,000 lists, and lists nested 1,000 deep.
- test/check.sh checks templates of 200 questions and 2,000 clauses, and one with 100,000 stops.
