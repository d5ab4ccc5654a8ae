# Notes

## Open questions
SPEC.md is a short brief, so these were decided here. Each takes the choice that can't send a wrong document.

- **What if nothing is left of a list or a clause?** The document stops. "The tenant must:" can't stand alone, and dropping it could lose words that matter.
- **Does every question need an answer?** No, only those that could change this client's document. `a and b` is left out when `a` is no, whatever `b` would be.
- **What about an answer that the template doesn't ask for?** It's allowed, so that one client's file serves several templates. The note lists it, in case it's a misspelling.
- **Is there a comma before "and"?** No: "a, b and c".

## Rules that must always hold
1. Every cross-reference shows the final number of its target.
2. A reference to an omitted clause stops the document.
3. An unanswered question is never taken as no.
4. A list left with one item has no dangling conjunction, and a longer one has just one, before its last item.
5. A clause is in the document exactly when it applies to this client, and the note explains each one that isn't.
6. Clauses are numbered by depth, with no gap and no number used twice.
7. A stopped document writes nothing, and no output replaces an input or the other output.
