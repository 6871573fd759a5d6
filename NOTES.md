# Notes

## Open questions
- **What should happen to a note that nothing mentions?** It has no first mention, so it has no number. It stops rendering, since leaving it out would lose someone's words silently.
- **Should footnotes start again in each chapter?** They run through the whole document, since a note that two chapters cite has to have one number.

## Rules that must always hold
1. Every reference shows the same number as its target.
2. An unknown or duplicate label stops rendering.
3. Counters never skip or repeat within their scope.
4. Footnotes are numbered by first mention, and a note cited twice appears once.
5. A piece's headings fit where the piece is put: no level is ever skipped.
6. No two places in the HTML share an anchor, and every link leads to one.
7. An author's text never turns into markup or into a reference.
