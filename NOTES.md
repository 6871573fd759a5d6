# Notes

## Open questions
None.

## Rules that must always hold
1. Every reference shows its own target's number, or the words of its own target's title, and leads to that target.
2. An unknown or duplicate label stops rendering.
3. Counters never skip or repeat within their scope. So sections count 1, 2, 3 and appendices A, B, C, whatever comes between them.
4. Footnotes are numbered by first mention, and a note cited twice appears once. A range between two different notes never changes any note's number.
5. A note that's said to be never mentioned really is mentioned nowhere.
6. A piece's headings fit where the piece is put. No level is ever skipped, and the top headings of a piece that's included with no level never go directly under a heading of a piece that was included beside it.
7. When a number begins with a section's number or an appendix's letter, the thing that has it really is inside that section or appendix. A number that's built on an item's doesn't count, so "Panel 1.1" can be under an abstract's "Figure 1".
8. No two numbered things in a document have the same name.
9. A range never reads as a pair: the wording's "and" and "to" are different words.
10. Nothing else in the HTML has an element's anchor, and every link leads to one.
11. An author's text never turns into markup or into a reference.
12. A picture's address reaches the HTML, or else `to_html` fails.

## Other rules
These are the ones that neither SPEC.md nor README.md gives.

### Sections and numbers
- Only a heading ends a section. So text after an included piece is in that piece's last section, and text before a piece's first heading is in the section before it.
- An unnumbered heading takes no count and has no name, and the count of the section around it goes on for the items under it. The headings under it are unnumbered whichever piece they come from.
- A number leaves out the sections that don't exist, and never has a 0. A figure before the first heading is "Figure 1", and one that's counted within subsections is "Figure 3.1" until section 3.1 starts.
- A panel ends when its figure does, or another figure starts. An unnumbered heading or an appendix ends an item wherever an ordinary heading of its depth would, even if the count goes on.

### References and notes
- A list of references names each kind once, in the order that it first mentions them, and two kinds that share a noun are still two. Within a kind it's in the document's order, without repeats. Three or more consecutive numbers under one parent become a range, unless the list also names another of that kind between them, such as a subsection.
- The ends of a `ref_range` are put in the document's order. There and in a list, a paragraph takes its section's place.
- A reference to a note, as in "note 3", counts as a mention, and so does a range from a note to itself. A list mentions its labels in the order that they're written. The contents list mentions nothing, like a reference to a title, so a reader can see a title's words "note 2" before the mark [1].
- Footnotes run through the whole document, and don't start again in each chapter. A caption is read before its item's body.

### Problems
- Problems are looked for in this order: the options, duplicate labels, unknown labels, a request for a note's title, the order of the notes, counting, references, duplicate names, and other titles.
- Labels, names and the wording's "and" and "to" are compared exactly, so "Methods" and "methods" differ. Notes share labels with everything else. A name is compared as a caption shows it, so the nouns "figure" and "Figure" give the same names, and "FIGURE" gives others.
- The problem for an appendix under another heading has the words of its title, with one space between them, and without its references and marks.
- The message for a paragraph that has no number says that it "is in no numbered section", even if it comes before the first heading.
- If a title shows one that's missing, the problem names the inner label. If titles show each other in a circle, it names one that's on the circle.
- A picture's address that's empty or `mailto:` isn't refused.

### Rendering
- The contents list leaves footnote marks out of its titles, and is left out if there are no headings. So a title that's only a mark counts as empty there, but not in the body.
- A heading that isn't an appendix keeps a title that counts as empty, just as it's written. A document's `elements` and `contents()` keep every such title.
- In plain text, a heading's title or a grid's cell is put on one line, with one space for each run of spaces, tabs and line breaks. Apart from that, the same in a reference to a title, and an empty title that's left out, no character is changed anywhere.
- A picture or a custom body goes above its caption, and any other body goes below.
- An anchor is made from the label, or else a heading's title, or else the number, as in "section-2" or "appendix-a", or just "section" for an unnumbered heading: its letters and digits in lower case, with hyphens between. A letter keeps its accents and vowel signs, and invisible characters are ignored. A clash adds "-2", "-3" and so on, and labels have first choice, after the ids inside custom bodies.
- In HTML, a note links back to the first block that links to it, reading the body and then the notes. One that's only in the middle of "notes 1 to 3" has no link back. A heading deeper than `<h6>` is an `<h6>` with an `aria-level`.
