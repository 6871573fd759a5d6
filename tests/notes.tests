import numbered { Piece, Prose, cite, ref, ref_range, refs }
import ./helpers { reading_of, text_of, verdict }

fn with_notes(labels: Str) -> Piece {
  var piece = Piece.new()
  for label in labels.words() { piece.note(label, "About {label}.") }
  piece
}

test "notes are numbered by first mention, and one that's cited twice appears once" {
  var report = with_notes("a b c")
  report.paragraph("One{cite("c")} two{cite("a")} three{cite("c")}")
  report.heading(1, "Title{cite("b")}{cite("a")}")
  expect text_of(report) == """
    One[1] two[2] three[1]

    1 Title[3][2]
    =============

    Notes
    =====

    [1] About c.
    [2] About a.
    [3] About b.

    """
}

test "a note that only another note cites comes after those that the body does" {
  var report = with_notes("later")
  report.note("inner", "Back to{cite("outer")}{cite("inner")}")
  report.note("outer", "See{cite("inner")}")
  report.paragraph("{cite("outer")}{cite("later")}")
  expect text_of(report).ends_with("[1] See[3]\n[2] About later.\n[3] Back to[1][3]\n")
}

test "a reference to a note counts as a mention, and lists notes by number" {
  text = reading_of(with_notes("a b c"), "{ref("c")}; {cite("b")}; {refs(["a", "b", "c"])}")
  expect text == "note 1; [2]; notes 1 to 3"
}

test "a note that no reader could reach stops rendering" {
  expect reading_of(with_notes("a b"), "{cite("a")}") fails :unmentioned_note("b")

  var circle = Piece.new()
  circle.note("a", "{cite("b")}")
  circle.note("b", "{cite("a")}")
  expect text_of(circle) fails :unreachable_note("a")
}

fn never_led_to(label: Str) -> Text {
  "the note \"{label}\" is only mentioned in notes that the text never leads to, "
    + "so it has no number"
}

test "the note that nothing mentions is blamed, and not one that it cites" {
  var report = Piece.new()
  report.paragraph("Text.")
  report.note("source", "Smith 2020.")
  report.note("aside", "An aside.{cite("source")}")
  expect verdict(report) == `the note "aside" is never mentioned, so it has no number`
}

test "a note on a circle is blamed, and not one that the circle cites" {
  var report = Piece.new()
  report.paragraph("Text.")
  report.note("source", "Smith 2020.")
  report.note("a", "{cite("b")}{cite("source")}")
  report.note("b", "{cite("a")}")
  expect verdict(report) == never_led_to("a")
}

test "a note that only cites itself is a circle" {
  var report = Piece.new()
  report.note("a", "{cite("a")}")
  expect verdict(report) == never_led_to("a")
}

type Pick = Int where 0 <= it < 5

// The notes that these lead to, with themselves. `cited` has those that each note cites.
fn reached_from(start: [Pick], cited: [List<Pick>]) -> Set<Int> {
  var reached = Set<Int>()
  for note in start { reached.add(note) }
  for _ in cited {
    for note in reached.keys() {
      for next in cited[note] { reached.add(next) }
    }
  }

  reached
}

fn marks(notes: [Pick]) -> Prose { Prose.of(notes.map(note => cite("{note}"))) }

test "the note that's blamed is the first that nothing cites, or else is on a circle" (
  in_body: [Pick?; 2],
  in_notes: [[Pick?; 3]; 5],
) {
  from_body = in_body.filter_map(pick => pick)
  cited = in_notes.map(picks => picks.filter_map(pick => pick))
  var report = Piece.new()
  report.paragraph(marks(from_body))
  for note, others in cited { report.note("{note}", marks(others)) }

  all: List<Pick> = [0, 1, 2, 3, 4]
  mentioned = from_body + cited.flat_map(others => others)
  stranded = all.filter(note => not reached_from(from_body, cited).has(note))
  if all.first_where(note => not mentioned.has(note)) is some(note) {
    expect verdict(report) == "the note \"{note}\" is never mentioned, so it has no number"
  } else if stranded.is_empty() {
    expect verdict(report) == "accepted"
  } else {
    on_circles = stranded.filter(note => reached_from(cited[note], cited).has(note))
    expect on_circles.map(note => never_led_to("{note}")).has(verdict(report))
  }
}

test "only a declared note can be cited" {
  var report = Piece.new()
  report.paragraph("", label: "preface")
  report.heading(1, "", label: "top")
  expect reading_of(report, "{cite("top")}") fails :not_a_note("top")
  expect reading_of(report, "{cite("preface")}") fails :not_a_note("preface")
  expect reading_of(report, "{cite("nothing")}") fails :unknown_label("nothing")
  expect reading_of(with_notes("a a"), "{cite("a")}") fails :duplicate_label("a")
}

// Returns the notes' labels, in the order of their numbers.
fn note_order(piece: Piece) -> Text {
  numbered.assemble(piece).notes.map(at => piece.blocks[at].label else "").join(" ")
}

test "a list mentions its notes in the order that it's written" {
  var report = with_notes("a b c")
  report.paragraph("{refs(["b", "c", "a"])}")
  expect note_order(report) == "b c a"
}

test "a caption is read before its item's text" {
  var report = with_notes("a b")
  report.item("figure", "{cite("b")}", :text("{cite("a")}"))
  expect note_order(report) == "b a"
}

// The summary is followed by a paragraph that cites a, b and c.
fn with_summary(take summary: Prose) -> Piece {
  var report = with_notes("a b c")
  report.paragraph(summary)
  report.paragraph("{cite("a")}{cite("b")}{cite("c")}")
  report
}

test "a range can't be the first mention of either of its notes" {
  before = Prose.of(each([], [cite("a")], [cite("c")]))
  report = with_summary("{before}{ref_range("a", "c")}")
  expect numbered.assemble(report) fails :range_before_mention("a", "c")
  expect verdict(report)
    == `the range from "a" to "c" is the first mention of one of those notes, so nothing says `
      + "what lies between them; list the notes instead"
}

test "a list can be the first mention of its notes" {
  expect text_of(with_summary("{refs(["a", "b", "c"])}")).starts_with("notes 1 to 3\n\n[1][2][3]\n")
}

test "a range can follow its notes' marks in the same paragraph" {
  text = reading_of(with_notes("a b c"), "{cite("a")}{cite("b")}{cite("c")} {ref_range("c", "a")}")
  expect text == "[1][2][3] notes 1 to 3"
}

test "a range from a note to itself can be its only mention" {
  expect reading_of(with_notes("a"), "{ref_range("a", "a")}") == "note 1"
}

test "a range in a note is read after the body, wherever the note is declared" {
  var report = Piece.new()
  report.note("n", "{ref_range("a", "c")}")
  report.include(with_notes("a b c"))
  report.paragraph("{cite("n")}{cite("a")}{cite("b")}{cite("c")}")
  expect text_of(report).contains("\n[1] notes 2 to 4\n")
}

test "a range that has only one note, or that no reader reaches, has another problem" {
  var report = with_notes("a")
  report.heading(1, "", label: "top")
  expect reading_of(report, "{ref_range("a", "top")}") fails :mixed_range("a", "top")

  var unread = Piece.new()
  unread.note("n", "{ref_range("a", "c")}")
  unread.include(with_notes("a c"))
  expect text_of(unread) fails :unmentioned_note("n")
}

test "one more mention can make a range in a note come too early" {
  var report = Piece.new()
  report.paragraph("{cite("a")}")
  report.note("a", "{cite("b")}")
  report.note("b", "{cite("c")}{cite("d")}")
  report.note("c", "")
  report.note("d", "{ref_range("b", "c")}")
  expect numbered.assemble(report) succeeds

  // Now note d is printed before note b, which has the only mention of note c.
  report.paragraph("{ref("d")}")
  expect numbered.assemble(report) fails :range_before_mention("b", "c")
}
