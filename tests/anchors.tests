import numbered { Options, Piece, cite }
import unicode
import ./helpers { charts_and_photos, item_names }

fn anchors_in(piece: Piece, options: Options = Options {}) -> Text {
  numbered.assemble(piece, options).elements.map(element => element.anchor).join(" ")
}

test "an anchor comes from a label, or else a title, or else a number" {
  var report = Piece.new()
  report.heading(1, "Results")
  report.heading(1, "Findings", label: "results")
  report.heading(1, "Sea birds{cite("*")}")
  report.heading(2, "???")
  report.item("figure", "A tern")
  report.note("*", "")
  expect anchors_in(report) == "results-2 results sea-birds section-3-1 figure-3-1 note-1"
}

test "a paragraph's anchor has its section's number, and a suffix if that's taken" {
  var report = Piece.new()
  report.paragraph("")
  report.heading(1, "Terns")
  report.paragraph("")
  report.paragraph("")
  report.heading(2, "North")
  report.heading(2, "South")
  report.paragraph("")
  report.item("chart", "")
  expect anchors_in(report, charts_and_photos())
    == "p terns p-1 p-1-2 north south p-1-2-2 chart-1-1"
  expect item_names(report, charts_and_photos()) == ["Figure 1.1"]
}

test "a prefix goes before every anchor" {
  var report = Piece.new()
  report.paragraph("")
  report.heading(1, "Results", label: "top")
  expect anchors_in(report, Options { anchor_prefix: "a-" }) == "a-p a-top"
}

test "a mark in a title keeps the words beside it apart" {
  var report = Piece.new()
  report.heading(1, "Sea{cite("n")}birds")
  report.note("n", "")
  expect anchors_in(report) == "sea-birds n"
}

test "an emoji or an invisible character leaves nothing in an anchor" {
  var report = Piece.new()
  report.heading(1, "⚠\u{FE0F} Warning")
  report.heading(1, "Done ✔\u{FE0F}")
  report.heading(1, "❤\u{FE0F}")
  report.heading(1, "1\u{FE0F}\u{20E3} Setup")
  report.heading(1, "Daten\u{AD}schutz")
  expect anchors_in(report) == "warning done section-3 1-setup datenschutz"
}

// The anchors that the text gives as a title, and as a label.
fn anchors_from(text: Str) -> List<Text> {
  var titled = Piece.new(), labelled = Piece.new()
  titled.heading(1, "{text}")
  labelled.heading(1, "", label: text)
  [anchors_in(titled), anchors_in(labelled)]
}

table Word | written: Str        | in_anchor: Str {
  english  | "Tern"              | "tern"
  year     | "2027"              | "2027"
  french   | "E\u{301}te\u{301}" | "été"
  hindi    | "हिन्दी"             | "हिन्दी"
  thai     | "น้ำ"                | "น้ำ"
  stacked  | "q\u{323}\u{307}"   | "q\u{323}\u{307}"
  japanese | "海鳥"              | "海鳥"
  keycap   | "7\u{FE0F}\u{20E3}" | "7"
}

table Gap | text: Str {
  space   | " "
  dash    | " – "
  warning | "⚠\u{FE0F}"
  keycap  | "#\u{FE0F}\u{20E3}"
  rainbow | "🏳\u{FE0F}\u{200D}🌈"
  accent  | " \u{301}\u{302}"
  vector  | "→\u{20D7}"
}

table Unseen  | text: Str {
  nothing     | ""
  soft_hyphen | "\u{AD}"
  joiner      | "\u{200D}"
  direction   | "\u{200F}"
  variation   | "\u{E0100}"
  filler      | "\u{3164}"
}

test "an anchor has the words that a reader sees, and nothing else" (
  first: Gap?,
  parts: List<(Word, Unseen, Gap)>,
) {
  var text = copy first?.text else ""
  for (word, unseen, gap) in parts {
    for c in word.written.chars { text.add("{c}{unseen.text}") }
    text.add(gap.text)
  }

  words = parts.map(part => copy part.0.in_anchor).join("-")
  expected: Text = if parts.is_empty() { "section-1" } else { words }
  expect anchors_from(text) == [expected, expected]
}

test "any text gives an anchor of visible words" (before: Text, unseen: Unseen, after: Text) {
  for anchor in anchors_from("{before}{unseen.text}{after}") {
    expect not anchor.char_list().any(unicode.is_default_ignorable)
    for word in anchor.split('-') {
      expect word.char_list().first() is some(c) and (unicode.is_letter(c) or unicode.is_digit(c))
    }
  }
}

test "a reference leads to its section, and not into a drawing that has the same id" {
  var report = Piece.new()
  report.item("figure", "", :custom("", "<svg><g id='legend'></g></svg>"))
  report.heading(1, "Legend", label: "legend")
  expect anchors_in(report) == "figure-1 legend-2"
}

test "it's the anchor with its prefix that makes way for a drawing's id" {
  (label, anchor_prefix, anchor) = each(("legend", "r-", "r-legend"), ("end", "leg", "legend-2"))
  var report = Piece.new()
  report.heading(1, "", label)
  report.item("figure", "", :custom("", "<svg><g id='legend'></g></svg>"))
  document = numbered.assemble(report, Options { anchor_prefix })
  expect document.find(label)?.anchor == anchor
  expect numbered.to_html(document).text().contains("<g id='legend'>")
}
