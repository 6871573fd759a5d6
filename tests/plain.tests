// How plain text is laid out, and that it keeps an author's text.

import numbered { Piece }
import ./helpers { text_of }

test "plain text underlines each heading, on one line" {
  var report = Piece.new()
  report.heading(1, "海鳥")
  report.paragraph("They nest\non cliffs.")
  report.heading(2, "Little\nterns")
  expect text_of(report) == """
    1 海鳥
    ======

    They nest
    on cliffs.

    1.1 Little terns
    ----------------

    """
}

test "only a top heading is underlined with =" {
  var report = Piece.new()
  for level in 1..=3 { report.heading(level, "") }
  expect text_of(report) == "1\n=\n\n1.1\n---\n\n1.1.1\n-----\n"
}

test "an empty piece is an empty document" {
  expect numbered.to_text(numbered.assemble(Piece.new())) == ""
}

table Place   | is_one_line: Bool {
  title       | true
  cell        | true
  paragraph   | false
  caption     | false
  body        | false
  verbatim    | false
  description | false
  custom      | false
  note        | false
}

fn shown_in(place: Place, text: Str) -> Text {
  var piece = Piece.new()
  match place {
    :title => piece.heading(1, "{text}")
    :cell => piece.item("table", "", :grid([["{text}", "Pairs"]]))
    :paragraph => piece.paragraph("{text}")
    :caption => piece.item("figure", "{text}")
    :body => piece.item("figure", "", :text("{text}"))
    :verbatim => piece.item("figure", "", :verbatim(text))
    :description => piece.item("figure", "", :picture("tern.png", text))
    :custom => piece.item("figure", "", :custom(text, ""))
    :note => {
      piece.paragraph("{numbered.cite("n")}")
      piece.note("n", "{text}")
    }
  }

  text_of(piece)
}

const gaps = " \t\n\u{B}\u{C}\r\u{85}\u{2028}\u{2029}"

test "no place changes a word, whatever its characters are" (drawn: Text) {
  var word = copy each("", "\u{200F}", "\u{2067}", "\u{202B}", "\u{A0}", "\u{7}")
  for c in drawn.chars {
    if not gaps.contains("{c}") { word.push_char(c) }
  }

  expect shown_in(each(Place.all), "<{word}>").contains("<{word}>")
}

test "a title or a cell stays on one line, and other text keeps its own breaks" {
  place = each(Place.all)
  gap = each(gaps.char_list())
  expect shown_in(place, "<{gap}>").contains("<{if place.is_one_line { ' ' } else { gap }}>")
}
