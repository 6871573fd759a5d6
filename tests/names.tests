import numbered { Counter, Noun, Options, Piece, Wording, cite }
import ./helpers { verdict }

const figure = Noun { one: "figure", many: "figures" }

fn charts_and_photos() -> Options {
  Options {
    counters: [
      Counter { kind: "chart", noun: figure, within: :section(1) },
      Counter { kind: "photo", noun: figure, within: :section(1) },
    ],
  }
}

fn captions(piece: Piece, options: Options) -> List<Text> {
  text = numbered.to_text(numbered.assemble(piece, options))
  text.lines().filter(line => line.starts_with("Figure")).map(line => copy line)
}

test "two items can't have one name, even if nothing refers to them" {
  var report = Piece.new()
  report.heading(1, "Terns")
  report.item("chart", "")
  report.item("photo", "")
  expect verdict(report, charts_and_photos())
    == `"Figure 1.1" would name both an item of the kind "chart" and an item of the kind "photo"`
}

test "counters can share a noun while their numbers differ" {
  var report = Piece.new()
  report.heading(1, "Terns")
  report.item("chart", "")
  report.heading(1, "Gulls")
  report.item("photo", "")
  expect captions(report, charts_and_photos()) == ["Figure 1.1", "Figure 2.1"]
}

test "a counter can share a noun with the one that it restarts under" {
  var report = Piece.new(), options = Options {}
  options.counters.push(Counter {
    kind: "panel",
    noun: figure,
    within: :item("figure"),
    numerals: :letters,
  })

  report.heading(1, "Terns")
  for kind in ["figure", "panel", "panel"] { report.item(kind, "") }
  expect captions(report, options) == ["Figure 1.1", "Figure 1.1a", "Figure 1.1b"]
}

test "an item can't have a footnote's name, however its noun is capitalized" {
  var report = Piece.new()
  report.item("box", "")
  report.paragraph("{cite("n")}")
  report.note("n", "")
  counters: List<Counter> = [Counter { kind: "box", noun: Noun { one: "Note", many: "Notes" } }]
  expect verdict(report, Options { counters })
    == `"Note 1" would name both an item of the kind "box" and a footnote`

  wording = Wording { note: Noun { one: "footnote", many: "footnotes" } }
  expect verdict(report, Options { counters, wording }) == "accepted"
}

test "an item can't have a section's name, but a paragraph only borrows it" {
  var report = Piece.new()
  report.heading(1, "Terns")
  report.paragraph("One")
  report.paragraph("Two")
  options = Options { counters: [Counter("section", "sections")] }
  expect verdict(report, options) == "accepted"

  report.item("section", "")
  expect verdict(report, options)
    == `"Section 1" would name both a section and an item of the kind "section"`
}
