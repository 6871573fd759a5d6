# Notes

## Open questions
None.

## Rules that must always hold
1. Every reference to a number shows the same number as its target.
2. An unknown or duplicate label stops rendering.
3. Counters never skip or repeat within their scope.
4. Footnotes are numbered by first mention, and a note cited twice appears once.
5. A piece's headings fit where the piece is put: no level is ever skipped.
6. Nothing else in the HTML has an element's anchor, and every link leads to one.
7. An author's text never turns into markup or into a reference.
8. A picture's address reaches the HTML, or else `to_html` fails.
9. No two numbered things in a document have the same name.
10. A range between two different notes never changes any note's number.
11. A range never reads as a pair: the wording's "and" and "to" are different words.
12. Sections count 1, 2, 3 and appendices A, B, C, with no gap or repeat, whatever comes between them.
13. When a number begins with a section's number or an appendix's letter, the thing that has it really is inside that section or appendix. A number that's built on an item's doesn't count, so "Panel 1.1" can be under an abstract's "Figure 1".
14. A piece or a document that has no unnumbered heading or appendix is unaffected by them: it needs no change, and keeps its text, HTML or problem, and its speed.
15. A reference to a title shows its own target's words, and leads to that target.
16. A piece or a document that has no reference to a title is unaffected by them, in the same ways.
17. The top headings of a piece that's included with no level never go directly under a heading of a piece that was included beside it.
18. A note that's said to be never mentioned really is mentioned nowhere.

## Other rules
- Labels are compared exactly, so "Methods" and "methods" differ. Notes share them with everything else.
- Names are compared exactly, as a caption shows them. So the nouns "figure" and "Figure" give the same names, and "FIGURE" gives others.
- The wording's "and" and "to" are compared exactly, so "und" and "Und" differ.
- Assembly stops at the first problem that it finds.
- Only a heading ends a section. So text after an included piece is in that piece's last section, and text before a piece's first heading is in the section before it.
- An unnumbered heading takes no count, and every heading under it is unnumbered too, whichever piece it comes from. It has no name, so it can't clash with one.
- A paragraph has the number of the nearest numbered section or appendix that contains it, and takes that one's place in the order of a list or a range.
- Appendices are lettered with one count for the whole document, and are a kind of their own in lists and ranges. The headings below one are sections.
- An appendix under any other heading, even an unnumbered one, stops rendering. The problem has the words of its title, with one space between them, and without its references and marks.
- An appendix or an item whose title counts as empty shows none of its characters, and no colon. A footnote mark is something to see in the body, but not in the contents list, which leaves it out. Any other heading keeps such a title as it's written, and so do a document's `elements` and `contents()`.
- Including a piece as unnumbered makes all its headings so, even appendices. Including it as appendices changes only its top headings, and not the unnumbered ones. Neither moves anything.
- An item that's counted within sections is counted under the nearest numbered section or appendix that contains it, no deeper than its counter's depth, and that one's count goes on. Items that have none share one count.
- A number leaves out the sections that don't exist, and never has a 0. A figure before the first heading is "Figure 1", and one that's counted within subsections is "Figure 3.1" until section 3.1 starts.
- An item that's counted under another, such as a panel under a figure, stops rendering if no figure comes before it or the last one has ended. A heading ends a figure only if it's no deeper than the depth at which figures restart, so none ends one whose counter never restarts. A panel ends when its figure does, or another figure starts. An unnumbered heading or an appendix ends an item wherever an ordinary heading of its depth would, even if the count goes on.
- An ordinary reference to an unnumbered heading, or to a paragraph that's in no numbered section or appendix, stops rendering, since there's no number to show. So do a list of no labels, a range between different kinds, and citing something that isn't a note.
- The message for such a paragraph says that it "is in no numbered section", even if it comes before the first heading.
- A reference to a title puts the words on one line in every format, as plain text does for a heading, since they go inside a sentence. That goes for a caption too.
- Asking for the title of a paragraph or a note stops rendering, even if nothing else mentions the note. So does asking for one that counts as empty without its marks.
- If a title shows one that's missing, the problem names the inner label. If titles show each other in a circle, it names one that's on the circle.
- A list of references names each kind once, in the order that it first mentions them. Within a kind it's in the document's order, without repeats. Three or more consecutive numbers under one parent become a range, unless the list also names another of that kind between them, such as a subsection.
- The ends of a `ref_range` are put in the document's order.
- A reference to a note, as in "note 3", counts as a mention. A list mentions its labels in the order that they're written. A range from a note to itself mentions that note, and the contents list and a reference to a title mention nothing. So a reader can see a title's words "note 2" before the mark [1].
- A note that the text never leads to stops rendering, since it has no number, and leaving it out would lose someone's words.
- Footnotes run through the whole document, and don't start again in each chapter.
- A caption is read before its item's body, and the notes after the whole document. So a note that's only mentioned in another note comes after all that the body mentions.
- The contents list leaves footnote marks out of its titles, and is left out if there are no headings.
- The contents list's nesting isn't capped, though thousands of levels make the HTML slow.
- In plain text, a title or a grid's cell is put on one line, with one space for each run of spaces, tabs and line breaks. Apart from that, the same in a reference to a title, and an empty title that's left out, no character is changed anywhere, not even a control character.
- A picture or a custom body goes above its caption, and any other body goes below.
- An anchor is made from the label, or else a heading's title, or else the number, as in "section-2" or "appendix-a", or just "section" for an unnumbered heading: its letters and digits in lower case, with hyphens between. A letter keeps its accents and vowel signs, and invisible characters are ignored. A clash adds "-2", "-3" and so on, and labels have first choice, after the ids inside custom bodies.
- In HTML, a note links back to the first block that links to it, reading the body and then the notes. One that's only in the middle of "notes 1 to 3" has no link back. A heading deeper than `<h6>` is an `<h6>` with an `aria-level`.
- Two custom bodies that share an id, and a picture address that's empty or `mailto:`, aren't refused. They're up to the caller.
