// Titles and captions that have nothing to see.

import numbered { Piece, Sort, cite, ref_title }
import unicode
import ./helpers { contents_of, html_of, reading_of, text_of, verdict }

// It has one heading, whose label is "x".
fn section_titled(title: Str) -> Piece {
  var piece = Piece.new()
  piece.heading(1, "{title}", label: "x")
  piece
}

test "a title that's only a soft hyphen or a direction mark can't be shown" {
  var piece = section_titled(each("\u{AD}", "\u{200E}"))
  piece.paragraph("{ref_title("x")}")
  expect verdict(piece) == `the label "x" has no title to show`
}

test "a title that has something to see keeps its invisible characters" {
  expect reading_of(section_titled("Meth\u{AD}ods"), "{ref_title("x")}") == "Meth\u{AD}ods"
}

test "an appendix or an item with nothing to see has no colon" {
  var report = Piece.new()
  report.heading(1, " ", sort: :appendix)
  report.item("figure", "\u{AD}")
  report.heading(1, " {cite("n")}", sort: :appendix)
  report.note("n", "A note")
  expect contents_of(report) == ["Appendix A", "Appendix B"]
  expect text_of(report).starts_with("Appendix A\n==========\n\nFigure A.1\n\nAppendix B: [1]\n")

  html = html_of(report)
  expect html.contains("<span class='number'>Appendix A</span></a>")
  expect html.contains("<span class='number'>Appendix B</span></a>")
  expect html.contains("<span class='number'>Appendix A</span></h2>")
  expect html.contains("<span class='number'>Figure A.1</span></figcaption>")
  expect html.contains("<span class='number'>Appendix B</span>:  <sup>")
}

test "only an appendix's heading drops a title with nothing to see" {
  var report = Piece.new()
  for sort in [Sort.ordinary, :unnumbered, :appendix] { report.heading(1, "\u{AD}", sort: sort) }
  expect contents_of(report) == ["1 \u{AD}", "\u{AD}", "Appendix A"]
  expect text_of(report) == "1 \u{AD}\n===\n\n\u{AD}\n=\n\nAppendix A\n==========\n"

  html = html_of(report)
  for (anchor, shown) in [
    ("section-1", "<span class='number'>1</span> \u{AD}"),
    ("section", "\u{AD}"),
    ("appendix-a", "<span class='number'>Appendix A</span>"),
  ] {
    expect html.contains("<a href='#{anchor}'>{shown}</a>")
    expect html.contains("<h2 id='{anchor}'>{shown}</h2>")
  }
}

// All that's white space, Cc or Cf, from Unicode's lists and not from what the package asks.
fn invisible_chars() -> List<Char> {
  var chars = List<Char>()
  for name in ["White_Space", "Cc", "Cf"] {
    for range in (unicode.property_ranges(name) else panic("Unicode has it")).chunks(2) {
      for code in range[0]..=range[1] { chars.push(char_at(code)) }
    }
  }

  chars
}

fn char_at(code: Int) -> Char { Char.of(u32(code)) else panic("it's no surrogate") }

// It has the title on an appendix, "x", and on a figure, "y".
fn appendix_and_figure(title: Str) -> Piece {
  var piece = Piece.new()
  piece.heading(1, "{title}", label: "x", sort: :appendix)
  piece.item("figure", "{title}", :text("Terns"), label: "y")
  piece
}

fn check_is_empty(title: Str) {
  (piece, bare) = (appendix_and_figure(title), appendix_and_figure(""))
  expect numbered.to_text(numbered.assemble(piece)) == numbered.to_text(numbered.assemble(bare))
  expect html_of(piece) == html_of(bare)
  expect reading_of(piece, "{ref_title("x")}") fails :no_title("x")
  expect reading_of(piece, "{ref_title("y")}") fails :no_title("y")
}

fn check_is_shown(title: Str, visible: Char) {
  piece = appendix_and_figure(title)
  expect contents_of(piece)[0].starts_with("Appendix A: ")
  expect text_of(piece).starts_with("Appendix A: ")
  expect text_of(piece).contains("\nFigure A.1: {title}\nTerns\n")
  expect html_of(piece).count("</span>: ") == 3
  for label in ["x", "y"] {
    expect reading_of(piece, "{ref_title(label)}.").contains("{visible}")
  }
}

test "each invisible character counts as empty everywhere, and those next to them don't" {
  invisible = invisible_chars()
  for c in invisible {
    check_is_empty("{c}")
    for next in [char_at(max(Int(c) - 1, 0)), char_at(Int(c) + 1)] {
      if not invisible.has(next) { check_is_shown("{next}", next) }
    }
  }
}

fn picked(chars: [Char], picks: [u16]) -> Text {
  picks.map(pick => "{chars[Int(pick) % chars.size]}").join("")
}

test "a title counts as empty just when all of it is invisible" (
  before: List<u16>,
  middle: Char,
  after: List<u16>,
) {
  invisible = invisible_chars()
  (start, end) = (picked(invisible, before), picked(invisible, after))
  check_is_empty("{start}{end}")
  if not invisible.has(middle) { check_is_shown("{start}{middle}{end}", middle) }
}
