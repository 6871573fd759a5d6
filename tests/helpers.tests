import numbered { Counter, Noun, Numerals, Options, Parent, Piece, Prose }

// Returns how `text` reads in a paragraph at the end of the piece.
pub fn reading_of(take piece: Piece, text: Prose, options: Options = Options {}) -> Text {
  piece.paragraph("<<{text}>>")
  whole = numbered.to_text(numbered.assemble(piece, options))
  (_, rest) = whole.cut_text("<<")
  (rest else panic("the paragraph is shown")).cut_text(">>").0
}

// Returns the piece as plain text, with no contents list.
pub fn text_of(piece: Piece) -> Text {
  numbered.to_text(numbered.assemble(piece, Options { contents_depth: 0 }))
}

// Returns the piece as HTML.
pub fn html_of(piece: Piece, options: Options = Options {}) -> Text {
  numbered.to_html(numbered.assemble(piece, options)).into_text()
}

// Returns the lines of the contents list, as the plain text has them.
pub fn contents_of(piece: Piece, options: Options = Options {}) -> List<Text> {
  lines = numbered.to_text(numbered.assemble(piece, options)).lines().map(line => copy line)
  copy lines[3..][..lines[3..].find("") else panic("the body follows the list")]
}

// Returns each item's name, such as "Figure 1.1".
pub fn item_names(piece: Piece, options: Options = Options {}) -> List<Text> {
  elements = numbered.assemble(piece, options).elements
  elements.filter(element => element.content is :item(..)).map(item => "{item.noun} {item.number}")
}

// Returns the message that the piece is refused with, or "accepted".
pub fn verdict(piece: Piece, options: Options = Options {}) -> Text {
  _ = numbered.assemble(piece, options) catch problem { return "{problem}" }
  "accepted"
}

// Two kinds that share the noun "figure", and restart in each top section.
pub fn charts_and_photos() -> Options {
  noun = Noun { one: "figure", many: "figures" }
  Options {
    counters: [
      Counter { kind: "chart", noun, within: :section(1) },
      Counter { kind: "photo", noun, within: :section(1) },
    ],
  }
}

// Figures that restart `within` this, and panels that are counted under them.
pub fn figures_and_panels(within: Parent, panel_numerals: Numerals = :digits) -> Options {
  Options {
    counters: [
      Counter("figure", "figures", within),
      Counter("panel", "panels", within: :item("figure"), numerals: panel_numerals),
    ],
  }
}
