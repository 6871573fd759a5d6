import numbered { Form, Noun, Options, Piece, Wording, ref_range, refs }
import ./helpers { charts_and_photos, reading_of, verdict }

// Each label is an initial and then the number that it should get.
fn report() -> Piece {
  var piece = Piece.new()
  for chapter in 1..=3 {
    piece.heading(1, "", label: "s{chapter}")
    for count in 1..=10 {
      piece.heading(2, "", label: "s{chapter}.{count}")
      piece.paragraph("", label: "p{chapter}.{count}")
      piece.item("figure", "", label: "f{chapter}.{count}")
      piece.item("table", "", label: "t{chapter}.{count}")
    }
  }

  piece
}

fn worded(labels: Str, form: Form = :lower) -> Text {
  reading_of(report(), "{refs(labels.words().map(label => copy label), form)}")
}

test worded {
  "s2.1"                          => "section 2.1"
  "s2.1 s2.2"                     => "sections 2.1 and 2.2"
  "s2.1 s2.2 s2.3"                => "sections 2.1 to 2.3"
  "s2.10 s2.8 s2.9 s2.8"          => "sections 2.8 to 2.10"
  "s2.1 s2.2 s2.4"                => "sections 2.1, 2.2 and 2.4"
  "s1 s2.1 s2.2 s2.3 s3"          => "sections 1, 2.1 to 2.3 and 3"
  "s1 s2 s3"                      => "sections 1 to 3"
  "s1 s2 s2.4 s3"                 => "sections 1, 2, 2.4 and 3"
  "s1.1 s2.2 s3.3"                => "sections 1.1, 2.2 and 3.3"
  "f1.9 f1.10 f2.1"               => "figures 1.9, 1.10 and 2.1"
  "s2.1 p2.1"                     => "section 2.1"
  "p2.1 s2.2 p2.3"                => "sections 2.1 to 2.3"
  "f1.1 t1.2 s1.3"                => "figure 1.1, table 1.2 and section 1.3"
  "s3 f1.1 s1"                    => "sections 1 and 3, and figure 1.1"
  "t1.1 t1.2 t1.3 f2.1 f2.2 f2.3" => "tables 1.1 to 1.3 and figures 2.1 to 2.3"
}

test "only the first word of a list gets a capital" {
  expect worded("f1.1 f1.2 t1.1", :capital) == "Figures 1.1 and 1.2, and table 1.1"
  expect worded("s1 s2 s3", :number_only) == "1 to 3"
}

test "a list needs labels, and all of them have to be declared" {
  expect worded("") fails :empty_reference
  expect worded("s1 s4 s2") fails :unknown_label("s4")
}

fn range(from: Str, to: Str) -> Text { reading_of(report(), "{ref_range(from, to)}") }

test "a range runs between two things of one kind" {
  expect range("s2.1", "s3.4") == "sections 2.1 to 3.4"
  expect range("f3.1", "f1.2") == "figures 1.2 to 3.1"
  expect range("s2.1", "p2.1") == "section 2.1"
  expect range("s1", "f1.1") fails :mixed_range("s1", "f1.1")
  expect range("s1", "s4") fails :unknown_label("s4")
}

test "two kinds that share a noun are still two kinds in a list or a range" {
  var piece = Piece.new()
  piece.heading(1, "")
  piece.item("chart", "", label: "c")
  piece.heading(1, "")
  piece.item("photo", "", label: "p")
  options = charts_and_photos()
  expect reading_of(piece, "{refs(["c", "p"])}", options) == "figure 1.1 and figure 2.1"

  (span, message) = each(
    (ref_range("c", "p"), `the range from "c" to "p" joins different kinds of thing`),
    (refs([]), "a reference has no labels"),
  )

  piece.paragraph("{span}")
  expect verdict(piece, options) == message
}

test "the words can be in another language" {
  section = Noun { one: "Abschnitt", many: "Abschnitte" }
  options = Options { wording: Wording { section, and_word: "und", to_word: "bis" } }
  expect reading_of(report(), "{refs(["s1.1", "s1.2", "s1.3", "s3"])}", options)
    == "Abschnitte 1.1 bis 1.3 und 3"
}

test "every word that the package adds can be changed" {
  var piece = Piece.new()
  piece.heading(1, "Oiseaux", label: "birds")
  piece.note("who", "Anne")
  piece.paragraph("{refs(["birds", "who"])}")
  wording = Wording {
    section: Noun { one: "partie", many: "parties" },
    note: Noun { one: "renvoi", many: "renvois" },
    contents_title: "Sommaire",
    notes_title: "Renvois",
    and_word: "et",
  }

  document = numbered.assemble(piece, Options { wording })
  text = numbered.to_text(document)
  expect text.starts_with("Sommaire\n")
  expect text.contains("\npartie 1 et renvoi 1\n\nRenvois\n")

  html = numbered.to_html(document).into_text()
  expect html.contains(">Sommaire</h2>") and html.contains(">Renvois</h2>")
}

fn worded_with(and_word: Str, to_word: Str) -> Options {
  Options { wording: Wording { and_word, to_word } }
}

test "\"and\" and \"to\" need different words, even in an empty document" {
  options = worded_with("und", "und")
  expect numbered.assemble(Piece.new(), options) fails :ambiguous_wording("und")
  expect verdict(Piece.new(), options)
    == `the wording has "und" for both "and" and "to", so a range would read as a pair`
  expect reading_of(report(), "{refs(["s1", "s2", "s3"])}", worded_with("und", "bis"))
    == "sections 1 bis 3"
}

// Two words that are drawn separately are seldom the same, so each is also tried against itself.
test "a wording is refused just when a range would read as a pair" (and_word: Text, other: Text) {
  to_word = each(and_word, and_word.upper_ascii(), other)
  pair = "sections 1 {and_word} 3"
  all_three = "sections 1 {to_word} 3"

  var piece = Piece.new()
  for label in ["s1", "s2", "s3"] { piece.heading(1, "", label) }
  piece.paragraph("{refs(["s1", "s3"])}; {refs(["s1", "s2", "s3"])}")
  options = worded_with(and_word, to_word)
  if all_three == pair {
    expect verdict(piece, options).starts_with("the wording has \"{and_word}\" for both")
  } else {
    expect numbered.to_text(numbered.assemble(piece, options)).ends_with("\n{pair}; {all_three}\n")
  }
}
