# Conditional Clause Assembler

Assembles a legal document from a template of optional clauses and a client's answers.
