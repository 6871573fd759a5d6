import numbered { Options, Piece, cite, ref }

fn report() -> Piece {
  var piece = Piece.new()
  piece.heading(1, "Birds{cite("thanks")}")
  piece.heading(2, "Gulls,\nunlike {ref("seals")}")
  piece.heading(3, "Eggs")
  piece.heading(4, "Speckles")
  piece.heading(1, "Seals", label: "seals")
  piece.note("thanks", "Counted by volunteers.")
  piece
}

test "the contents come first, with references resolved and footnote marks left out" {
  expect numbered.to_text(numbered.assemble(report())).starts_with("""
    Contents
    ========

    1 Birds
      1.1 Gulls, unlike section 2
        1.1.1 Eggs
    2 Seals

    1 Birds[1]
    """)
}

fn listed(contents_depth: Size) -> Text {
  entries = numbered.assemble(report(), Options { contents_depth }).contents()
  entries.map(entry => entry.number).join(" ")
}

test listed {
  0 => ""
  1 => "1 2"
  9 => "1 1.1 1.1.1 1.1.1.1 2"
}
