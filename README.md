# numbered

A Stet package that assembles a document from independent pieces. No piece knows its own numbers: it declares headings, captioned items, notes and labels, and refers to labels in any other piece. The package works out the numbers, and renders plain text or HTML with a contents list.

Add it to your program with `stet add PATH/TO/numbered docs/numbered`, and put the line `may use Html` under its entry in your package.stet.

```stet
import docs/numbered { Piece, cite, ref, refs }

fn methods() -> Piece {
  var piece = Piece.new()
  piece.heading(1, "From boats", label: "boats")
  piece.heading(1, "From the air", label: "air")
  piece.item("figure", "The drone's route", :picture("route.png", "A map"), label: "route")
  piece.heading(1, "On foot", label: "foot")
  piece.note("fog", "Fog cut one trip short.")
  piece
}

fn main() {
  var report = Piece.new()
  report.heading(1, "Summary")
  report.paragraph("See {refs(["boats", "air", "foot"])} and {ref("route")}.{cite("fog")}")
  report.heading(1, "Methods")
  report.include(methods())

  document = numbered.assemble(report)
  Console.print(numbered.to_text(document))
}
```

The paragraph comes out as "See sections 2.1 to 2.3 and figure 2.1.[1]". demo/main.stet is a longer example, which also makes a web page. To try it, run `stet build demo/main.stet -o tmp/demo`, and then `tmp/demo` or `tmp/demo --html`.

## Writing a piece
| Call | What it adds |
|-|-|
| `heading(level, title, label:)` | A section, under the piece's nearest earlier heading of a smaller level. Levels can start anywhere and leave gaps. |
| `paragraph(text, label:)` | A paragraph. A reference to its label shows its section's number. |
| `item(kind, caption, body, label:)` | A figure, a table or any other kind that has a counter. The body is `:empty`, `:text(prose)`, `:verbatim(text)`, `:grid(rows)`, `:picture(address, description)` or `:custom(text, html)`. |
| `note(label, text)` | A footnote, which any piece can cite. |
| `include(piece, level:)` | Another piece, under the latest heading. With a `level`, its top headings go where headings of that level would. |

Titles, captions, paragraphs, notes and a grid's cells are `Prose`. Write a string literal, and interpolate text, Ints, other Prose or the calls below. Interpolated text is never taken for markup or a reference, so pass text from outside as `"{text}"`. `Prose.of(spans)` builds prose at run time. It has no emphasis, lists or outside links.

| In prose | Reads as |
|-|-|
| `ref("a")` | section 2.1 |
| `ref("a", :capital)`, `ref("a", :number_only)` | Section 2.1, or 2.1. `refs` and `ref_range` take these too. |
| `refs(["c", "a", "b", "fig"])` | sections 2.1 to 2.3 and figure 4.1 |
| `ref_range("a", "z")` | sections 2.1 to 3.4 |
| `cite("n")` | [1] |

## Assembling
`assemble(piece, options)` returns a `Document`, or fails with a `Problem` that says what's wrong, such as `:unknown_label("a")` or `:duplicate_label("a")`. All the pieces share one set of labels.

| Option | What it sets |
|-|-|
| `counters` | The kinds of item. By default there are "figure" and "table", which restart in each top section. |
| `contents_depth` | How deep the contents list goes. The default is 3, and 0 leaves it out. |
| `anchor_prefix` | Text to put before every anchor, to keep them apart from a page's other ids. |
| `wording` | The words "section", "note", "Contents", "Notes", "and" and "to". |

A counter restarts `within` the `:document` (never), a `:section(depth)`, or an `:item(kind)` whose counter is listed before it. It counts in `:digits`, `:letters` or `:roman`. So `Counter("panel", "panels", within: :item("figure"), numerals: :letters)` gives "Panel 2.1a".

## Rendering
- `to_text(document)` returns plain text, with paragraphs left unwrapped.
- `to_html(document)` returns an `Html` to put in a page. Its top headings are `<h2>`, unless you pass `top_rank`. It has no styles, only the classes `contents`, `notes` and `number`.
- `document.find(label)` returns an element, with its `number` and `anchor`. To write another format, use the document's `elements`, `notes` and `contents()`.

## What's proved
- No heading is more than one level deeper than the one before it, however pieces are nested.
- A document is only assembled if no label is declared twice and every mentioned label is declared. The check of labels refuses nothing else, and each label leads to the block that declared it. Listing the labels that a block mentions is only tested.
- The headings and items in each scope count 1, 2, 3 and so on. A heading's scope is the section above it, and an item's is the document or the section that its counter names. Which item another is counted under is only tested.
- Every note is in the list of notes exactly once, and the mentions that were collected put that list in the order of first mention. Collecting them, and numbering the notes from the list, are only tested.
- The stretches that a list of references is cut into cover all of it, and each has only consecutive numbers of one scope. Sorting the list and wording it are only tested.
- No two elements of a document have the same anchor. Ids inside a `:custom` body are the caller's to keep apart.

## What's only tested
Writing a count as "2.1a", the contents list and both renderers are only tested, and so is the rule that a printed reference shows its target's number. Random documents of nested pieces are compared with a slow, independent model, and their HTML is read back to check each id and link. Escaping is left to Stet's `Html` type.

test/large.stet renders 400,000 blocks both ways, which takes about a second and 350 MB. Indexes and lookups that aren't proved are checked at run time.
