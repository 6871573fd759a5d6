# numbered

This Stet package works out the numbers in a document that's put together from separate pieces, such as a report whose chapters come from different people or programs. A piece can't know whether it will be section 2 or section 5.1, so it can't safely write "see figure 2.1" or number its own footnotes.

With this package, a piece gives labels to its headings, figures and notes, and refers to any other piece's by label. The package fits the headings together, numbers everything, and puts the references into words. It renders plain text or HTML, with a contents list. If a reference leads nowhere, you get a problem that names it, and no document.

## A first report
Make a program and add the package to it, with the path of this folder in place of `PATH/TO/numbered`. `stet add` exits with 3 to say that the package needs a grant, which the last line gives.

```sh
stet new report tool empty
cd report
stet add PATH/TO/numbered docs/numbered
echo "  may use Html" >> package.stet
```

Put this in src/main.stet.

```stet
import docs/numbered { Piece, cite, ref, ref_title, refs }

// This piece doesn't know where it will go.
fn methods() -> Piece {
  var piece = Piece.new()
  piece.heading(1, "From boats", label: "boats")
  piece.heading(1, "From the air", label: "air")
  piece.item("figure", "The drone's route", :picture("route.png", "A map"), label: "route")
  piece.heading(1, "On foot", label: "foot")
  piece.note("fog", "Fog cut one trip short.")
  piece
}

fn main() {
  var report = Piece.new()
  report.heading(1, "Summary", label: "summary", sort: :unnumbered)
  report.paragraph("See {refs(["boats", "air", "foot"])} and {ref("route")}.{cite("fog")}")
  report.heading(1, "Methods")
  report.include(methods())
  report.heading(1, "Raw counts", sort: :appendix)
  report.paragraph("These back the {ref_title("summary")} and {ref("route")}.")

  document = numbered.assemble(report)
  Console.print(numbered.to_text(document).trim_end())
}
```

Then `stet run src/main.stet` prints this.

```text
Contents
========

Summary
1 Methods
  1.1 From boats
  1.2 From the air
  1.3 On foot
Appendix A: Raw counts

Summary
=======

See sections 1.1 to 1.3 and figure 1.1.[1]

1 Methods
=========

1.1 From boats
--------------

1.2 From the air
----------------

[A map: route.png]
Figure 1.1: The drone's route

1.3 On foot
-----------

Appendix A: Raw counts
======================

These back the Summary and figure 1.1.

Notes
=====

[1] Fog cut one trip short.
```

demo/main.stet is a longer example, which also makes a web page. To try it, run `stet build demo/main.stet -o tmp/demo` in this folder, and then `tmp/demo` or `tmp/demo --html`.

## Writing a piece
Start with `Piece.new()`, and add to it with these methods.

| Call | What it adds |
|-|-|
| `heading(level, title, label:, sort:)` | A section, under the piece's nearest earlier heading of a smaller level. Levels can start anywhere and leave gaps. |
| `paragraph(text, label:)` | A paragraph. A reference to its label shows the number of the nearest numbered section or appendix that contains it. |
| `item(kind, caption, body, label:)` | A figure, a table or any other kind that has a counter. The body is `:empty`, `:text(prose)`, `:verbatim(text)`, `:grid(rows)`, `:picture(address, description)` or `:custom(text, html)`. |
| `note(label, text)` | A footnote, which any piece can cite. |
| `include(piece, level:, sort:)` | Another piece, under the latest heading that this piece wrote itself and whose section hasn't ended, or at the top if there's none. With a `level`, its top headings go where headings of that level would. |

So a piece with no `level` never goes directly under one that was included beside it. Its headings end the sections that they don't go under, as any heading does, and a piece with no headings ends nothing. To go under an included piece, give that piece a `level`, and give the heading or the `include` that follows a deeper one.

Titles, captions, paragraphs, notes and a grid's cells are `Prose`. Write a string literal, and interpolate text, Ints, other Prose or the calls below. Interpolated text is never taken for markup or a reference, so pass text from outside as `"{text}"`. `Prose.of(spans)` builds prose at run time. Prose has no emphasis, lists or outside links.

## Referring to things
All the pieces share one set of labels, and a reference can come before or after its target.

| In prose | Reads as |
|-|-|
| `ref("a")` | section 2.1 |
| `ref("a", :capital)`, `ref("a", :number_only)` | Section 2.1, or 2.1. `refs` and `ref_range` take these too. |
| `refs(["c", "a", "b", "fig"])` | sections 2.1 to 2.3 and figure 4.1 |
| `ref_range("a", "z")` | sections 2.1 to 3.4 |
| `ref_title("a")` | From boats |
| `cite("n")` | [1] |

`ref_title` shows the words of a heading's title or an item's caption, and in HTML they link to it. It works for any sort of heading, and goes wherever `ref` can. It leaves out the number, "Appendix A:" or "Figure 1.1:", and any footnote marks, and puts the words on one line. It adds no noun or quotation marks, changes no capitals, and mentions no note, even if the title does. The title's own references are put into words, as in "Nests counted in section 1.1", and the whole is one link. That includes its references to other titles.

## Assembling and rendering
- `assemble(piece, options)` takes the piece as a whole document. It returns a `Document`, or fails with a `Problem` that says what's wrong. You can leave the options out.
- `to_text(document)` returns plain text, with paragraphs left unwrapped.
- `to_html(document)` returns an `Html` to put in a page. Its top headings are `<h2>`, unless you pass `top_rank`. It has no styles, only the classes `contents`, `notes` and `number`.
- `document.find(label)` returns the element that has the label, with its `number` and `anchor`.

| Field of `Options` | What it sets |
|-|-|
| `counters` | The kinds of item. By default there are "figure" and "table", which restart in each top section and appendix. |
| `contents_depth` | How deep the contents list goes. The default is 3, and 0 leaves it out. |
| `anchor_prefix` | Text to put before every anchor, to keep them apart from a page's other ids. |
| `wording` | The words "section", "appendix", "note", "Contents", "Notes", "and" and "to". |

## Unnumbered headings and appendices
| `sort` | A heading reads | The headings under it | A `ref` to it | Given to `include` |
|-|-|-|-|-|
| `:ordinary`, the default | 2 Methods | 2.1, 2.1.1 | section 2 | Changes nothing. |
| `:unnumbered` | Abstract | Unnumbered too | Is refused, so use `ref_title` | Makes all the piece's headings unnumbered, even appendices. |
| `:appendix` | Appendix A: Raw counts | A.1, A.1.1 | appendix A | Makes the piece's top headings appendices, except unnumbered ones. |

A sort never moves anything, and an appendix has to end up at the top. So after a heading of your own, include appendices with a `level`, as in `report.include(back_matter, level: 1, sort: :appendix)`.

Appendices are lettered A to Z, then AA, AB and so on, and a section that follows one goes on with the sections' count. In lists and ranges they're a kind of their own, and the headings under them are sections, as in "appendices A and B, and sections 1 and A.1".

## Counters
A counter restarts `within` the `:document` (never), a `:section(depth)`, or an `:item(kind)` whose counter is listed before it. It counts in `:digits`, `:letters` or `:roman`. So `Counter("panel", "panels", within: :item("figure"), numerals: :letters)` gives "Panel 2.1a".

An item that's counted within sections goes by the nearest numbered section or appendix that contains it, down to its counter's depth, as in "Table A.1". Items that have none share one count, so figures in an abstract and an afterword are "Figure 1" and "Figure 2".

A panel needs a figure before it that hasn't ended. A heading ends a figure only if it's no deeper than the depth at which figures restart, so none ends one whose counter never restarts. With `:section(1)`, a figure in 1.1 and a panel in 1.2 give "Panel 1.1a", and a panel in section 2 is refused.

A numbered thing's name is its capitalized noun and its number, and sections, appendices and footnotes have names too. Counters can share a noun, as in "Figure 2.1" and "Figure 2.1a", but they don't share a count, and no two things can have one name.

## Writing another format
Use the document's `elements`, `notes` and `contents()`.

- A heading's content is `:heading(depth, title, sort)`, and an entry of the contents has a `sort` too. That's the sort that it ends up with, so it's `:unnumbered` under an unnumbered heading. An unnumbered heading's `noun` and `number` are empty, and an appendix's are like "Appendix" and "A".
- An element's words are lists of `Run`s, each of which is `:words(text)`, `:link(at)`, `:mark(at)` or, from `ref_title`, `:title(at)`. The target is `document.elements[at]`, and `document.text_of([run])` returns what any of the document's runs shows.

## When a document is refused
`assemble` stops at the first problem that it finds. Most problems hold the label, the kind or the word that's at fault, as in `:unknown_label("a")`, and `"{problem}"` gives a message for the author.

| Problem | When you get it |
|-|-|
| `:unknown_label` | A label is used, but never declared. |
| `:duplicate_label` | A label is declared more than once. |
| `:unmentioned_note` | Nothing mentions a note. The text has to lead to every note, by itself or through other notes. This names the first declared note that nothing mentions. |
| `:unreachable_note` | Every note is mentioned, but some only by themselves or each other. This names one on such a circle. |
| `:not_a_note` | `cite` is given a label that isn't a note's. |
| `:unnumbered_heading` | A reference asks for the number of an unnumbered heading. |
| `:outside_any_section` | A reference leads to a paragraph that's in no numbered section or appendix. |
| `:empty_reference` | `refs` is given no labels. |
| `:mixed_range` | A `ref_range` joins different kinds of thing. |
| `:range_before_mention` | A `ref_range` between two different notes doesn't come after a mention of each, reading the body and then the notes. Notes have no order until they're mentioned, so list them with `refs` instead. |
| `:no_title` | `ref_title` is given a paragraph, a note, or a title that counts as empty without its marks. |
| `:circular_title` | A title would end up inside itself. |
| `:nested_appendix` | An appendix ends up under any other heading. |
| `:unknown_kind` | An item's kind has no counter. |
| `:no_parent_item` | An item such as a panel has no figure before it, or the last one has ended. |
| `:duplicate_name` | Two things would have one name. This has the name and each one's `Series`: `:section`, `:appendix`, `:note` or `:item(kind)`. |
| `:duplicate_counter` | The options have two counters for one kind. |
| `:parent_not_listed_first` | A counter restarts under a kind whose counter isn't listed before it. |
| `:ambiguous_wording` | The wording has one word for "and" and "to", so a range would read as a pair. |
| `:unusable_address` | A picture has an address that Stet's `Html` doesn't trust, such as `file:` or `//host/`. Only `to_html` fails with this. |

## Limits and warnings
- Nothing limits a title's size. 30 titles that each show the one before twice ask for gigabytes, so take care with pieces from people that you don't trust.
- `to_text` doesn't filter control characters.
- A picture's address can be a path, an `http:` or `https:` one, or a base64 `data:` one of a PNG, a JPEG or the like. `to_html` doesn't check that it leads to a picture. Write `/` and not `\`, put `./` before a file name that has a colon, and give an SVG as a file or as a `:custom` body.
- A `:custom` body keeps its ids, and anchors make way for them. Keeping two such bodies' ids apart is up to you.
- A title or a caption counts as empty if it has only white space, control characters and format characters (Unicode's Cc and Cf), such as a soft hyphen or a direction mark. An appendix or an item that has one reads just "Appendix A" or "Figure 1.1", with no colon. That's the limit: any other character counts as something to see, even one that draws nothing, such as a Hangul filler (U+3164) or a variation selector.
- A contents list that's thousands of levels deep makes `to_html` slow.
- The first `stet prove` of a program that imports the package goes over the package's proofs too, which can take a minute or two. Builds don't wait for them.

## What's proved
These hold for every `Document` that `assemble` returns. The proofs start from a piece's `blocks`, and end at the document's `elements`, `notes`, `find` and `text_of`.

- **References.** A `ref` or a `cite` leads to the element that has its label, and shows that element's own number. A `ref_range` shows the numbers of its two ends, or one number if they're the same. A list shows each number that was asked for, by itself or within a range, and no other.
- **Titles.** A `ref_title` leads to the heading or item that has its label. Its words come from that element's own title or caption, without the footnote marks. That they don't count as empty is checked on every call.
- **Labels.** No label is declared twice, and every label that's used is declared, even if it's used in a grid's cell. `:duplicate_label` always names a label that's declared twice, and `:unknown_label` one that's used and never declared. `find` returns the element that declared a label, or none if none did.
- **Counters.** Top sections count 1, 2, 3 and appendices A, B, C, whatever comes between them. Subsections and each kind of item count from 1 under each parent, with no gap or repeat. Items of a kind that have no parent share one count. A number is the parent's number and then that count, in its counter's numerals.
- **Parents.** A subsection's parent is the section or appendix that contains it. An item's is the nearest numbered one that contains it, down to its counter's depth, and a paragraph has the number of the nearest at any depth.
- **Items under items.** An item such as a panel is counted under the latest item of the kind that its counter names, such as a figure.
- **Names.** No two numbered headings, items or notes have both the same `noun` and the same `number`. That's checked on every call, and the check is proved to fail only when two do.
- **Footnotes.** Every note is in `notes` exactly once, and they're numbered 1, 2, 3 by first mention, reading the body and then the notes as they're printed. A `ref_range` between two different notes is never the first mention of either, so it changes no note's number. `:unmentioned_note` always names the first declared note that nothing mentions, not even another note.
- **Headings.** No heading is more than one level deeper than the one before it, however pieces are nested. A heading that's unnumbered, or is under one that is, comes out as `:unnumbered` with an empty number. Any other keeps its sort.
- **Text.** Each element has its block's text, unchanged and in order, and assembling never turns any of it into a reference or a mark.
- **Anchors.** No two elements have the same anchor.

## What's only tested
- **Writing a piece.** A literal, `ref`, `include` and the other calls add the blocks and spans that they should, and each heading gets the right level and sort.
- **Accepting and refusing.** A sound document is accepted. `assemble` refuses an appendix under another heading, titles that show each other in a circle, and a range between different kinds. It refuses a panel just when its figure has ended or is missing.
- **Problems.** Beyond what's proved of three problems above, a refused document gets the right problem, which names the right thing and has the right message. For instance, `:unreachable_note` names a note on a circle.
- **References.** The numbers come in the right order, with the right words around them. A list drops repeats, and uses a range when it should.
- **Titles.** Putting a title on one line loses or changes none of its words, and the right characters count as empty.
- **The rest of a document.** The contents list, each element's `noun` and the choice of its anchor are right. An anchor is never an id from a `:custom` body.
- **Rendering.** `to_text` and `to_html` put each number, id and link where it belongs, and a note leads back to the right place. Escaping is left to Stet's `Html` type.

Indexes and lookups that aren't proved are checked at run time.

Random documents of nested pieces are compared with a slow, independent model, which is in tests/model/. They have every sort of heading, every kind of body, reference and numeral, unlabelled blocks, and text that looks like markup. Their HTML is read back to check its text and each id and link (tests/model_html.tests). Random outlines are also checked without the model, for gaps in the counts, for numbers that name the wrong section (tests/outlines.tests), and for a piece that goes under the wrong heading (tests/placing.tests).

test/large.stet renders 400,000 blocks both ways, which takes one to three seconds and 370 MB. test/large_sorts.stet does the same with appendices and unnumbered headings, and test/large_titles.stet with references to titles, in chains of 100,000. test/large_grid.stet times tables of 200,000 rows that have one cell of 500,000 characters. test/import.sh runs the first report above, and compares what it prints with this page.

To check all of this, run `stet prove --thorough` and then `stet test --thorough --scripts` in this folder.
