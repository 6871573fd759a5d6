# Reviews

## 2027-01-07, at c450c3a
Two bugs, both small. No accepted document had a wrong number, title or link.

### Bugs
1. **`:unmentioned_note` can blame a note that is mentioned.**
   ```stet
   piece.paragraph("Text.")
   piece.note("source", "Smith 2020.")
   piece.note("aside", "An aside.{cite("source")}")
   ```
   - Right answer: `:unmentioned_note("aside")`. NOTES.md refuses "a note that nothing mentions", and that's "aside". It also allows a note that's only mentioned in another, so nothing is wrong with "source". An author gets here by deleting the sentence that cited "aside".
   - What it did: `assemble` failed with `the note "source" is never mentioned, so it has no number`. That's untrue, and doesn't name the note that needs mending.
2. **`to_text` takes minutes on a long grid that has one very long cell.** It needs an unusual table, such as a log with a dump in one row.
   ```stet
   var rows: List<List<Prose>> = List.filled(200_000, ["a", "b"])
   rows[1][1] = "{"x".repeat(500_000)}"
   piece.item("table", "Log", :grid(rows))
   ```
   - Right answer: the same text in under a second. It's only 1.5 MB, and `to_html` takes 0.06 s on this document.
   - What it did: `to_text` took 136 s. With a cell of 50,000 characters it took 15 s, with 5,000 it took 1.5 s, and with one it took 0.07 s.

### For the owner to decide
README.md or NOTES.md allows each of these, but they could hurt a user.
- **Should a title's size have a limit?** 25 headings that each show the one before twice gave 604 MB of text, and each further one doubles that. It matters if pieces come from people who aren't trusted.
- **Should a title that only has invisible characters count as empty?** One that's only a soft hyphen (U+00AD) or a direction mark (U+200E) is accepted, and `ref_title` gives a link with nothing to see. A zero-width space is refused.
- **Should a list make a range across numbered sections?** With Figures 1 and 2 in an abstract, Figure 1.1 in the body and Figure 3 in an afterword, `refs` of 1, 2 and 3 reads "figures 1 to 3". A `ref_range` from 1 to 3 reads the same, so a reader may take it to include Figure 1.1.
- **Should the contents list's depth be capped?** With 3,000 levels, `to_html` took 9 s. The default of 3 is unaffected.

### What I tried
- 90,000 random documents against a separate model in Python, with nested pieces, all three sorts of heading, five counters, lists, ranges, notes in notes and titles in titles. The two refused the same documents. The other 57,000 had the same text, no repeated id, and links that show their target's number or title.
- 30,000 of those, with no titles, against the package from before `ref_title`. The text, HTML and problems were the same, but for the reworded message.
- Blank and invisible titles, control characters, text that looks like markup or a reference, ragged and empty grids, an anchor prefix that needs escaping, and ids in custom bodies.
- Fourteen large shapes at sizes of 25,000 and 100,000, such as long lists, chains of notes, clashing anchors and many includes. All but the grid above took about a second or less.
- The README's example, and the demo's text.

## 2027-01-07, at 5669c7c
A second look at the same code. I found no new bug in the code, and one promise in README.md that the program doesn't keep. The two bugs above are still open.

### Bugs
1. **README.md says that a panel is "refused once that figure's section has ended", but it can be accepted.**
   ```stet
   piece.heading(1, "Methods")
   piece.item("figure", "Route")
   piece.heading(1, "Results")
   piece.item("panel", "Nests")
   options = Options { counters: [
     Counter("figure", "figures"),
     Counter("panel", "panels", within: :item("figure"), numerals: :letters),
   ] }
   ```
   - Right answer, by README.md: `:no_parent_item("panel", "figure")`, since Methods has ended. A user who relies on that expects a piece that has lost its figure to be refused.
   - What it did: it gave "Panel 1a: Nests" in Results, as a part of the figure in Methods. With the default figure counter, a figure in section 1.1 and a panel in 1.2 are accepted too, as "Panel 1.1a".
   - The sentence may be what's wrong. It was reworded in 5669c7c, and NOTES.md speaks of a heading "that ends" an item without saying which headings do.

### For the owner to decide
README.md or NOTES.md allows each of these, but they could hurt a user.
- **Should a `level` on one `include` move the next one?** Including an abstract with `sort: :unnumbered`, and then Methods and Results, gives "1 Methods" and "2 Results". Add `level: 1` to the first call alone, and both go under Abstract and lose their numbers, with no warning. README.md advises a `level` for appendices, where the same goes for what's included after them.
- **Should two custom bodies that share an id be refused?** With two rendered documents as bodies, each with a note "n", the page has that id twice, so the second one's mark leads to the first one's note. Giving each an `anchor_prefix` avoids it.
- **Should anchors make way for a custom body's `<a name='key'>`, as they do for ids?** A heading "Key" still gets the id "key", which takes over the body's own link to `#key`.
- **Should a note's later lines be indented in plain text?** If note 1 is "See the list:\n[2] Jones 2019", the notes have two lines that begin with "[2]", and the first isn't note 2. Terminal escapes pass through too, which matters if pieces aren't trusted.
- **Should a `:number_only` list of several kinds be refused?** One of a section, a figure and a table read "1.1, 1.1 and 1.1".
- **Should a counter be able to give its own capital form?** The noun "eFigure" is captioned "EFigure 1", and the Turkish "ilave" is "Ilave 1" and not "İlave 1".
- **Should `:no_parent_item` say which item it means?** It gives only the two kinds, and says that the panel "has no "figure" before it" even if an earlier section has one.

### What I tried
All of it was through programs that add the package with `stet add`.
- 40,000 random documents with random counters, shared nouns, other wordings, ranks, contents depths and labels that clash as anchors. The 21,000 that were accepted had balanced HTML, each id once, a contents list that matches the headings, and the right link back from each note. Rescaling each piece's levels changed nothing, and moving the notes changed only which of two clashing anchors got a suffix. Refusals named the right sort of thing, apart from the wrongly blamed note above.
- 20,000 more against the package from before unnumbered headings and appendices. Only the reworded message differed, and 200,000 blocks took as long.
- Every Unicode character in a paragraph, a title, a label and a grid's cell. Also 28 picture addresses, nine anchor prefixes, and ids in awkward SVG and MathML.
- Literals with braces, backticks and several lines, a piece included in itself or twice, and one document inside another.
- Eighteen large shapes, such as 500 counters, a picture of 30 MB, 400,000 accents on one letter, and a title that shows 200,000 others. All took about a second or less, but for headings nested 5,000 deep (4 s) and 200,000 deep (14 s).
- `stet prove` and `stet prove deps` in an importing program, which both pass.
