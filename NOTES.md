# Notes

## Open questions about the spec
None yet.

## Rules that must always hold
1. The longest defined phrase wins. Service Credit is never counted as Service.
2. A local definition applies only within its own schedule or clause, and there it beats a wider one.
3. Every finding quotes the exact words and gives their line.
4. A plural or a possessive is a use of its term, and a capital that merely starts a sentence is
   not a term.
5. A term that I use is never called unused, and one that I don't use always is.
6. Every circle of definitions is reported, and nothing else is called circular.
7. A clause is shown with every definition that it relies on, however indirectly.
