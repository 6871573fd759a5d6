import numbered { Options, Piece, Prose }

// Returns how `text` reads in a paragraph at the end of the piece.
pub fn reading_of(take piece: Piece, text: Prose, options: Options = Options {}) -> Text {
  piece.paragraph("<<{text}>>")
  whole = numbered.to_text(numbered.assemble(piece, options))
  (_, rest) = whole.cut_text("<<")
  (rest else panic("the paragraph is shown")).cut_text(">>").0
}

// Returns the piece as plain text, with no contents list.
pub fn text_of(piece: Piece) -> Text {
  numbered.to_text(numbered.assemble(piece, Options { contents_depth: 0 }))
}

// Returns the message that the piece is refused with, or "accepted".
pub fn verdict(piece: Piece, options: Options = Options {}) -> Text {
  _ = numbered.assemble(piece, options) catch problem { return "{problem}" }
  "accepted"
}
