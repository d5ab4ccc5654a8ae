# Conditional Clause Assembler

This command assembles letters and agreements for a legal aid charity. A volunteer writes one template with every clause that a client might need, and says which clients each clause is for. A caseworker then runs the command with one client's answers.

The command keeps the clauses that apply to that client, numbers them, fills in the cross-references and punctuates the lists that are left. It writes the document as plain text, and a separate note that tells the caseworker why each other clause was omitted. If it lacks an answer that it needs, or the document would refer to a clause that isn't there, it stops and says why.

## Assembling a letter
You need two files. The first is the template, and this one is examples/letter.txt. A line that begins with `@` is a directive, which tells the command what to do. `{name}` is a blank for an answer, and `{#papers}` is a reference to the clause that's labeled `papers`.

    @question name: What is the client's name?
    @question employed (yes/no): Is the client in work?
    @question home (rented/owned): Is their home rented or owned?

    Dear {name},

    @clause arrears if home is rented: Rent arrears
      @why Only a tenant can owe rent.
      We will write to your landlord.

    @clause papers
      Please bring
      @list and
        @item letter: this letter
        @item payslips if employed: your payslips
        @item lease if home is rented: your tenancy agreement
      to your appointment.

    Call us if you can't find the papers in paragraph {#papers}.

The second has a client's answers, and this one is examples/reid.txt.

    name: Ms Reid
    employed: yes
    home: owned

From the top of this project, build the command once, and then run it on the two files.

    stet build -o tmp/assemble
    tmp/assemble examples/letter.txt examples/reid.txt

It prints the document. Ms Reid owns her home, so the first clause is gone, the second has become paragraph 1, and the list has two items.

    Dear Ms Reid,

    1.    Please bring this letter and your payslips to your appointment.

    Call us if you can't find the papers in paragraph 1.

Then it prints the note, on standard error.

    CASEWORKER'S NOTE (not to be sent with the document)

    Template: examples/letter.txt
    Answers: examples/reid.txt
    Omissions: 2

    Omitted: arrears, "Rent arrears" (examples/letter.txt:7)

          It applies only if home is rented.
          Asked "Is their home rented or owned?", the answer was owned.
          Why: Only a tenant can owe rent.

    Omitted: lease, "your tenancy agreement" (examples/letter.txt:16)

          It applies only if home is rented.
          Asked "Is their home rented or owned?", the answer was owned.

If the answers didn't say whether she's in work, there would be no letter. The command would tell you that `employed` is unanswered, and wouldn't take that as no.

To save the document and the note in place of printing them, name a file for each.

    tmp/assemble examples/letter.txt examples/reid.txt --out tmp/letter.txt --note tmp/note.txt

Lines wrap at 72 columns. `--width N` changes that, and `--width 0` turns it off, for pasting into a word processor.

Before anyone uses a template, you can check whether it would stop for some client. "Checking a template", below, explains what this prints.

    tmp/assemble --check examples/letter.txt

For a longer example, with an included file, assemble examples/tenancy.txt with examples/amara.txt.

## What's proved, and what's only tested
The program is written in Stet, whose compiler can prove that code keeps a rule. What's proved holds for every template and every client, on every run that doesn't crash. What's only tested has been tried on examples, many of them generated, so it could be wrong on one that nobody tried.

The program reads the files, decides what the document says, and then sets that on the page and saves it. The proofs are mostly about the middle step. They start from the template and the answers as they were read, and end before the page is set. Terms such as "lead-in" and "requirement" are explained further under "Writing a template".

### Proved: which clauses a client gets
- **An unanswered question is never taken as no.** A document that goes ahead has just the clauses that apply, whatever the unanswered questions turn out to be. An empty answer or a `?` counts as unanswered, and a choice is only taken if it's spelled out. Noticing any other line of only question marks, such as `??`, is only tested.
- **Each omission has a cause.** Either the clause's own condition is no, or it's inside an omitted clause. The answers that are picked out as the reason are enough to settle that condition.
- **No document goes out while a requirement that applies is unmet or undecided.** A requirement is a line that says whom the template is for.

### Proved: what the document says
- **The document says what the kept clauses say, and nothing else.** It has their numbers, headings, words and answers, in order. It's only tested that a choice is spelled as its question first declares it.
- **Clauses are numbered by depth,** in order, with no gap and no number twice. A number begins with that of each clause around it, and an omitted clause has none.
- **Every cross-reference shows the final number of its target.** That clause is in the document, with the same number in its margin. The proof and the code share one table of roman digits, so that table is only tested.
- **An answer goes into the document with every punctuation mark that it has,** whatever is printed before it.
- **A list adds no dangling "and" or "or".** It prints just its kept items, with the right comma or semicolon between them. It adds one conjunction, before the last item, and none to an only item. Refusing an item that the template writes with an "and" of its own is only tested.
- **A list prints its "either" or "both" once at most,** at the start of its first kept item, after any number. An `either` list has it just when two or more items are left, and a `both` list just when two are.
- **After an item that ends with `?` or `!`, a numbered list leaves out its semicolon,** and keeps its conjunction. How the list's last item ends is only tested.
- **The full stops for a caseworker to check are just those of the answers that end kept items.** Each of those questions is picked for the note once, in alphabetical order.

### Proved: when a document is stopped
- **A reference to an omitted clause stops the document.** So does an unanswered blank, or a list or a clause with nothing left in it. A line of closing punctuation counts as nothing, and telling that from words is only tested.
- **A lead-in, such as "We enclose:", stops the document just when the rule under "Lead-ins" says so.** A line of words is taken as a lead-in just when it ends with a colon. Telling whether what follows it is words, closing punctuation or a blank line is only tested.
- **An answer at either end of a kept item is always checked,** and the document stops if it's found to dangle, as "bills and" would. Finding such words and marks in the answer is only tested, and so is deciding what counts as spacing between the blank and the item's end.
- **A document is only stopped for a reason.** That's one of those above, a requirement, or a condition that needs an answer.

### Proved: saving
- **A stopped document is neither saved nor printed.**
- **Nothing is saved until the outputs have been checked** against the inputs and each other. It's only tested that those checks notice a clash, that they're given every input, and that the document and the note each go to the right place.
- **A failure to write the document or the note is always noticed,** even on standard error. Reporting it is only tested, and so is noticing a failure to write the findings of `--check`.

### Proved: a little of `--check`
The check works out which answers would lead to each problem, and then searches for a client who gives them.
- **It's right about which answers lead to three things:** getting a clause, meeting the requirements, and being stopped by a reference.
- **When it shortens a client's answers to show you a stop, those that are left still meet the condition that it searched for,** whatever the dropped ones are.

**It's only tested that the check misses no stop, and that what it calls unused is unused.** The proofs don't cover the other four kinds of stop, whether it looks at every place, or the search. It's also only tested that the answers it shows come from the first such client, that the right ones are dropped, and that assembling with the rest reports the stop.

### Only tested
Apart from the pieces that are named above, none of these jobs is proved.
- **Reading the files is only tested.** That covers the template's directives, conditions, words and indentation, its included files, and the answers with their marks. It includes accepting every correct template, refusing a comment among words or a line left under a commented-out clause, and keeping a commented-out answer's lines out of the others.
- **Spacing, full stops, commas and semicolons are only tested,** except for the marks in a reference, in an answer and between a list's items. So is all that "Joining lines" says.
- **Setting the page is only tested.** That covers paragraph breaks, wrapping and indentation, and that they lose nothing.
- **Writing the note, the messages and the check's findings is only tested,** and so is choosing the exit code.

### Checked on every run
Three more rules are checked as the program runs. It can only write the files that `--out` and `--note` name, and an included file has to be inside the template's folder. And `--check` tests each client that its search finds against the requirements and what it was looking for, so it would crash before it reported a wrong one.

## Exit codes
| Exit code | Meaning |
|-|-|
| 0 | The document and the note were written, or the check found no stop. |
| 1 | The document is stopped for this client, and nothing was written. The message lists each question that needs an answer, each requirement that isn't met, each reference to an omitted clause, each list or clause that has nothing left in it, each lead-in that has nothing left after it, and each answer that would dangle from an item. With `--check`, some client is stopped, or no client meets the requirements. |
| 2 | The command line or a file has a mistake, or a file can't be read. |
| 3 | An output couldn't be written. |

## Writing a template
A template is UTF-8 text. Indent with spaces to put one thing inside another, and leave a blank line between paragraphs.

| Write | For |
|-|-|
| `@question NAME: Wording` | A question that's answered in words. Declare it above its first use. |
| `@question NAME (yes/no): Wording` | A question with two or more choices, which conditions can use. |
| `@clause LABEL if CONDITION: Heading` | A numbered clause, with its words under it. By depth, the numbers are 1, 1.1, (a), (i), (A), (I), and then (a) again. |
| `@passage LABEL if CONDITION: words` | Anything optional that takes no number, from a few words of a sentence to a group of clauses. |
| `@list and`, `@list or` | A list inside a sentence: "a, b and c". If it ends the sentence, put the full stop on the next line. |
| `@numbered and`, `@numbered or` | A list with a number for each item: "a;", "b; and", "c." If words follow with no blank line, they carry the sentence on, and the last item ends with a comma. A `\|` line is different: see "Joining lines". After an item that ends with `?` or `!`, the list adds no punctuation: "a?", "b? and", "c?" Any that you write after the list is still printed. |
| `@list either`, `@list both`, `@numbered either`, `@numbered both` | A list that supplies its own opening word: "either a or b", "both a and b". See below. |
| `@item LABEL if CONDITION: words` | An item of either list, which may hold more words and lists. Leave off "and", "or" and any closing punctuation but `?` or `!`. |
| `@why Reason` | Under anything with an `if`, what the note should say when it's omitted. |
| `@require CONDITION: words` | Whom the template is for. For anyone else, the document stops with these words. |
| `@include parts/pets.txt` | That file's lines, as if they were written here. It's named from the main template's folder, and has to be inside it. |
| `{NAME}` | The answer to a question. A choice is printed as the question spells it, however the answer is capitalised. |
| `{#LABEL}` | The full number of a clause or a numbered item, such as 3.2(a). |
| `\| words` | Words that begin a new line, as in an address. |
| `// words` | A line that's a comment. See below. |
| `\{`, `\}`, `\@`, `\/`, `\.`, `\\`, or `\` and a bar | That character itself. End an item with `etc\.` to keep its full stop. |

The `if CONDITION` and the colon with what follows it are optional in a clause, a passage or an item. A condition is a yes/no question's name, `NAME is CHOICE` or `NAME is not CHOICE`, or these joined by `not`, `and`, `or` and brackets. Mixing `and` with `or` needs brackets.

In the answers, a question is unanswered if it's left out or blank, or if any line of its answer has question marks and nothing else but spaces, as `?` and `??` do. "TBC" and "£400?" are words, and are printed. A line that begins with `|` continues the answer above on a new line. You can comment out such a line, as in `// | Flat 2`, but a `|` line past any other comment is refused, even in an answer that the template doesn't ask for. So to comment out a whole answer, comment out each of its lines.

### Comments
A comment needs a line of its own. In any answer, asked for or not, and in a template's words or headings, `//` is refused with exit code 2 where it begins them or follows a space. That includes `| // Flat 2`. So `https://gov.uk` is printed, and a template can write `\//` for two slashes anywhere. An answer has no such escape.

**Its limit** is that it goes by the space, so `£500// would go to £800` is printed whole. In a `@why`, a requirement's words or a question's wording, `//` is ordinary text, which only the caseworker sees.

To comment out a clause, a passage or an item, comment out each of its lines. Where a template's comment begins with `@clause`, `@passage` or `@item`, the next line in its file that's neither blank nor a comment can't be indented further than the comment would be with its `//` deleted. If it is, the template is refused with exit code 2, with or without `--check`, and the message gives that line.

**Its limit** is that it goes by the comment's first word, and counts every space after the `//`. So these still give their words to the clause above:
- words that are indented by just one more space than their clause was, under `// @clause pets`
- words under a line that's commented out twice, as in `// // @clause pets`, or that's deleted.

### Joining lines
Lines are joined with a space, but there's none after a template's own line that ends with `(`, `“` or `‘`. Nor is there one before a line that begins with closing punctuation: any of `.,;:!?)`, `”` or `’`, as in `’s`. So `Say “`, a list and `”.` give `Say “by post or by hand”.` After a numbered list, that punctuation or `’s` moves up to the last item. The words on a `@passage` or `@item` line count as a line. An answer's marks are the client's, so one that ends with `:(` keeps the space after it.

**Its limit** is that it goes by the character. Straight quotation marks could open or close, so they keep their spaces. `’tis` at the start of a line is joined as `’s` is, while `’90s`, `.5` and `)s` get a space.

No part of a template's `|` line is joined to the words above it. Straight after a numbered list, a `|` line doesn't carry the sentence on, even if it's empty. The list ends as it would before a blank line, with "leave by 1 May.", and the line begins a new paragraph. Only where the `|` line is itself inside an item does the list above it end with a comma.

**Its limit** is that it goes by the `|`. A row of dots with no `|` is punctuation, and still joins the line or the item above it. And `| .` after a list is a full stop on a line of its own.

### Requirements
    @require home is rented: Homeowners need the mortgage letter.

A requirement prints nothing. It goes wherever `@question` can, which is anywhere but in a list, and it applies only when the clause or passage that it's inside is kept. If its condition is no, the document stops, and the message gives its file, its line and its words, along with any other reasons. If it's undecided, its questions are asked.

### Opening a list with "either" or "both"
| Items left | `either` | `both` |
|-|-|-|
| One | a | a |
| Two | either a or b | both a and b |
| Three or more | either a, b or c | a, b and c |

The word goes before everything in the first item that's kept, and after its number if it has one. A list inside an item opens for itself, and counts only its own items. In all else these are `or` and `and` lists.

The word is always printed in lower case, however you write it, so **it isn't for the start of a sentence.** An "either" or "both" that you type, or that's in an answer, is an ordinary word, so don't type one as well.

### Answers in lists
A list supplies its own commas and conjunction, so an answer can't bring more. However many items are left, the document stops if a kept item:
- begins with a blank whose answer begins with a comma, a semicolon or a joining word
- ends with a blank whose answer ends with a comma, a semicolon, a colon or a joining word, even one with a full stop after it.

The message names the question, and gives the blank's file and line. The joining words are "and", "or", "nor" and "&", as in an item's own words.

**Its limit** is that in an answer only lower case counts. So "Portland, OR" and "Nor Azman" go out, and so does "bills AND". A blank in the middle of an item, in an omitted item or outside any list isn't checked. In `{papers}?` or `{papers}\.` the blank doesn't end its item, so "bills and" goes out there, and the note doesn't mention a full stop.

An answer's full stop is printed, since it could be the one in "Acme Ltd.". So "It broke." can give "It broke.; and". Where a kept item ends with such an answer, the note's last paragraph asks you to check it, and names each of those questions once, in alphabetical order.

### Lead-ins
A line such as "We enclose:" can't go out with nothing after it. There's one rule:
- A lead-in is a line of words that ends with a colon in the template. It introduces the clauses and passages that come straight after it, within the same clause, passage or document, up to the next words or list. Blank lines, comments, `@question`, `@require` and `@why` don't end that run, and included lines count as if written there.
- If a lead-in is in the document, introduces at least one, and nothing is left of any of them, the document stops. The message gives the lead-in's file and line.
- A kept passage with nothing left in it counts as nothing. A clause or passage that's undecided only asks its question.
- There's one exception. Where the last of the run is a passage, and words or a list follow it with no blank line, the sentence carries on, and nothing stops.

A line that's only closing punctuation, or that begins by ending the sentence, as ". Please reply." does, ends the run but doesn't carry the sentence on. So "We enclose:." stops the document. Nor do words outside the lead-in's own passage carry it on.

**Its limit** is that it goes by the colon and the layout, and not by what the words mean. So these go out unchecked:
- words that don't end with a colon, such as "We enclose the following." or "We enclose:-", or whose colon comes from an answer
- a lead-in whose sentence is carried on by a comma with words after it, which gives "We enclose:, and a report"
- a lead-in that ends its own clause or passage, when what it introduces is outside that
- a lead-in whose run ends with an unrelated clause that's kept, or whose last passage has unrelated words straight after it. That goes for a passage of whole clauses too, so with no blank line after one that's omitted, "Losses:" runs into "Yours faithfully".

To be safe, put a lead-in and just what it introduces in a clause or passage of their own.

### Slips that aren't caught
The program doesn't refuse any of these, so read the document before you send it.
- **A comment runs on past a lone carriage return or U+2028,** which some editors write for a soft line break. The words there look like the next line, but the comment swallows them.
- **An answer that's wrapped without `|` is cut short if its next line looks like `said: get out`.** That line is read as the answer to `said`. The only sign is that the note lists `said` as an answer with no question.
- **A directive after a colon is printed, and not followed.** `@passage pets: @include pets.txt` prints "@include pets.txt". Give the directive a line of its own.
- **A `@why`, a `@require` or a `@question` is one line.** A second line beneath it is printed in the document, even if it was meant for the caseworker. Indenting that line further is refused, so keep it all on the first.
- **An empty included file isn't noticed.** Its clauses are just missing, and "We enclose:" above it goes out with nothing enclosed.
- **Punctuation outside an omitted passage is printed without it,** as in "We let, the garden.", or as a paragraph that's only a full stop. It only stops the document after a lead-in, or where it's all that's left of a clause.
- **An answer's opening punctuation moves up to a numbered list's last item,** if its blank comes straight after the list. So "... and so on" gives "leave by 1 May...", and then "and so on". To prevent that, put a `|` before the blank, as in `| {said}`.

## Checking a template
`--check TEMPLATE` considers every client who picks a choice for each question that has choices, and meets every requirement that applies. It never samples them. It takes no answers file, `--out` or `--note`, and ignores `--width`. It prints its findings on standard output:

    letter.txt:9: nothing left of this list
      damp: no
      roof: no
    letter.txt:21: no client gets sound
    Stops: 1. Unused: 1.

| Finding | Meaning |
|-|-|
| `reference to omitted LABEL` | Some client gets this reference, and not its target. |
| `nothing left of this list` | Some client gets the list, and none of its items. |
| `nothing left of LABEL` | Some client gets this clause or item, or "the document", with nothing in it. |
| `nothing left after this lead-in` | Some client gets the lead-in, and nothing that it introduces. |
| `dangling answer to NAME` | Some client's choice, such as "nor", dangles from this item. |
| `no client gets LABEL` | This clause, passage or item is unused. That isn't a stop, and what's inside it isn't listed. |

Each finding is listed once. They come in the order of their lines, with included lines counted as if written there, and those on one line are in alphabetical order. If no client meets the requirements, that's all that it says.

The lines under a stop are answers that cause it. Save them as an answers file and assemble the template to see the stop, along with any questions that they leave unanswered. They come from the first client who's stopped, going by the first question's choices as declared, then by the second's, and so on. Then, from the last question to the first, each answer is dropped if assembling would report the stop without it.

To mend a stop, change the template, or add a `@require` that says it isn't for those clients.

**What it can't see** is any answer given in words, which it takes to be given and harmless. So a template that passes can still stop for a blank that's left unanswered, or for an answer such as "bills and" at an item's edge. Nor does it notice an answer's full stop in a list, or words that read badly.

**What makes it slow** isn't the number of clients. 200 questions, 2,000 nested clauses and a dozen requirements take under a second, and 200,000 simple clauses take a few. It never gives up, so these can take minutes, or longer than anyone would wait:
- Conditions that make a hard puzzle. That takes hundreds that share their questions and all bear on one finding, so that almost no client, or only just none, meets it. They could be requirements, one list's items, or the clauses of a document with no words of its own. With 200 yes/no questions, 2,000 such clauses that each join four answers at random with `and` are out of reach, and questions with many choices make it harder. For a list, one item with no `if` settles it at once, and for a document, so does one line of words.
- Thousands of stops that each depend on thousands of conditions, as with thousands of requirements, or clauses nested 2,000 deep.
- One stop that depends on tens of thousands of questions.

## Changing the program
NOTES.md lists the rules that must always hold. A change has to pass `stet prove --thorough` and `stet test --thorough --scripts`.

| Job | Modules in src/ |
|-|-|
| The command line, and saving | main, outputs |
| Reading a template and the answers | source, comments, directives, includes, parse, prose, condition_syntax, names, answers, template |
| Choosing and numbering the clauses | condition, selection, numbering |
| Deciding whether the document stops | plan, contents, lead_ins, dangling |
| Writing the document, the note and the messages | document, joins, punctuation, layout, note, explain |
| Checking a template | check, risks, formula, clients, solver |
| Terms that only the proofs use | outline, wording |

A rule's tests are beside its module, as src/joins.tests is beside src/joins.stet. The helpers that they share are in src/helpers.tests, src/command.tests and test/helpers.sh. The main tests are these:
- src/model.tests compares the document, the note and a stop's reasons with a separate plain model's. It generates templates with headings, blanks, references, requirements, questions of each kind and nested lists of both kinds, with and without opening words, and tries each with 336 sets of answers. It also runs the whole command on them, with any lines moved to included files and at any width. It doesn't compare indentation or the words that the note quotes from a clause, which have example tests.
- src/every_client.tests compares the check's whole report with what assembling shows for each client in turn, on generated templates with 24 clients. Included files have example tests.
- src/solver.tests compares the check's search with truth tables, on generated circuits.
- src/lead_in_model.tests checks which lead-ins stop a document, on generated templates.
- src/answers.tests checks that no answer gets another's lines, on generated files with any lines commented out.
- src/comments.tests checks that comments and the lines under a commented-out clause are refused, and that nothing else is, on generated files.
- src/joins.tests checks answers' marks, `|` lines, brackets and quotation marks where one piece meets the next, on generated words.
- src/layout.stet checks that wrapping keeps every word, on generated paragraphs.
- src/main.tests kills the command, cuts its power and fails its disk as it saves. Each output is then the old one or the new one, and a new document has its new note.
- test/outputs.sh names the two outputs in 300 ways, with links and redirections. Both arrive whole, or neither is written.
- test/large.sh runs 200,000 clauses, 100,000 answers, 100,000 lists, and lists nested 1,000 deep.
- test/check.sh checks templates of 200 questions and 2,000 clauses, and one with 100,000 stops.
- test/readme.sh checks that the letter above runs as shown.
