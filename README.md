# Map of Shared Meanings

A command that infers a sparse network of meanings from the words that cover them in different
languages. SPEC.md describes it.
