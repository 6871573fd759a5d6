# Reviews

## 2027-01-07, at c450c3a
Two bugs, both small. No accepted document had a wrong number, title or link.

### Bugs
1. **`:unmentioned_note` can blame a note that is mentioned.**
   ```stet
   piece.paragraph("Text.")
   piece.note("source", "Smith 2020.")
   piece.note("aside", "An aside.{cite("source")}")
   ```
   - Right answer: `:unmentioned_note("aside")`. NOTES.md refuses "a note that nothing mentions", and that's "aside". It also allows a note that's only mentioned in another, so nothing is wrong with "source". An author gets here by deleting the sentence that cited "aside".
   - What it did: `assemble` failed with `the note "source" is never mentioned, so it has no number`. That's untrue, and doesn't name the note that needs mending.
2. **`to_text` takes minutes on a long grid that has one very long cell.** It needs an unusual table, such as a log with a dump in one row.
   ```stet
   var rows: List<List<Prose>> = List.filled(200_000, ["a", "b"])
   rows[1][1] = "{"x".repeat(500_000)}"
   piece.item("table", "Log", :grid(rows))
   ```
   - Right answer: the same text in under a second. It's only 1.5 MB, and `to_html` takes 0.06 s on this document.
   - What it did: `to_text` took 136 s. With a cell of 50,000 characters it took 15 s, with 5,000 it took 1.5 s, and with one it took 0.07 s.

### For the owner to decide
README.md or NOTES.md allows each of these, but they could hurt a user.
- **Should a title's size have a limit?** 25 headings that each show the one before twice gave 604 MB of text, and each further one doubles that. It matters if pieces come from people who aren't trusted.
- **Should a title that only has invisible characters count as empty?** One that's only a soft hyphen (U+00AD) or a direction mark (U+200E) is accepted, and `ref_title` gives a link with nothing to see. A zero-width space is refused.
- **Should a list make a range across numbered sections?** With Figures 1 and 2 in an abstract, Figure 1.1 in the body and Figure 3 in an afterword, `refs` of 1, 2 and 3 reads "figures 1 to 3". A `ref_range` from 1 to 3 reads the same, so a reader may take it to include Figure 1.1.
- **Should the contents list's depth be capped?** With 3,000 levels, `to_html` took 9 s. The default of 3 is unaffected.

### What I tried
- 90,000 random documents against a separate model in Python, with nested pieces, all three sorts of heading, five counters, lists, ranges, notes in notes and titles in titles. The two refused the same documents. The other 57,000 had the same text, no repeated id, and links that show their target's number or title.
- 30,000 of those, with no titles, against the package from before `ref_title`. The text, HTML and problems were the same, but for the reworded message.
- Blank and invisible titles, control characters, text that looks like markup or a reference, ragged and empty grids, an anchor prefix that needs escaping, and ids in custom bodies.
- Fourteen large shapes at sizes of 25,000 and 100,000, such as long lists, chains of notes, clashing anchors and many includes. All but the grid above took about a second or less.
- The README's example, and the demo's text.
