import numbered { Counter, Noun, Options, Piece, Wording, cite }
import ./helpers { charts_and_photos, verdict }
import ./model/build { build }
import ./model/steps { Step, Style }

fn captions(piece: Piece, options: Options) -> List<Text> {
  text = numbered.to_text(numbered.assemble(piece, options))
  text.lines().filter(line => line.starts_with("Figure")).map(line => copy line)
}

test "two items can't have one name, even if nothing refers to them" {
  var report = Piece.new()
  report.heading(1, "Terns")
  report.item("chart", "")
  report.item("photo", "")
  expect numbered.assemble(report, charts_and_photos()) fails :duplicate_name(
    "Figure 1.1",
    :item("chart"),
    :item("photo"),
  )
  expect verdict(report, charts_and_photos())
    == `"Figure 1.1" would name both an item of the kind "chart" and an item of the kind "photo"`
}

test "counters can share a noun while their numbers differ" {
  var report = Piece.new()
  report.heading(1, "Terns")
  report.item("chart", "")
  report.heading(1, "Gulls")
  report.item("photo", "")
  expect captions(report, charts_and_photos()) == ["Figure 1.1", "Figure 2.1"]
}

test "a counter can share a noun with the one that it restarts under" {
  var report = Piece.new(), options = Options {}
  options.counters.push(Counter {
    kind: "panel",
    noun: Noun { one: "figure", many: "figures" },
    within: :item("figure"),
    numerals: :letters,
  })

  report.heading(1, "Terns")
  for kind in ["figure", "panel", "panel"] { report.item(kind, "") }
  expect captions(report, options) == ["Figure 1.1", "Figure 1.1a", "Figure 1.1b"]
}

test "an item can't have a footnote's name, however its noun is capitalized" {
  var report = Piece.new()
  report.item("box", "")
  report.paragraph("{cite("n")}")
  report.note("n", "")
  counters: List<Counter> = [Counter { kind: "box", noun: Noun { one: "Note", many: "Notes" } }]
  expect verdict(report, Options { counters })
    == `"Note 1" would name both an item of the kind "box" and a footnote`

  wording = Wording { note: Noun { one: "footnote", many: "footnotes" } }
  expect verdict(report, Options { counters, wording }) == "accepted"
}

test "an item can't have a section's name, but a paragraph only borrows it" {
  var report = Piece.new()
  report.heading(1, "Terns")
  report.paragraph("One")
  report.paragraph("Two")
  options = Options { counters: [Counter("section", "sections")] }
  expect verdict(report, options) == "accepted"

  report.item("section", "")
  expect verdict(report, options)
    == `"Section 1" would name both a section and an item of the kind "section"`
}

table Word | written: Str | in_caption: Str {
  figure   | "figure"     | "Figure"
  capital  | "Figure"     | "Figure"
  shouted  | "FIGURE"     | "FIGURE"
  french   | "épure"      | "Épure"
  accented | "Épure"      | "Épure"
  numbered | "figure 1"   | "Figure 1"
  empty    | ""           | ""
}

const kinds: List<Text> = ["section", "appendix", "note", "figure", "panel", "inset", "plate"]

fn described(kind: Str) -> Text {
  match kind {
    "section" => "a section"
    "appendix" => "an appendix"
    "note" => "a footnote"
    else => "an item of the kind \"{kind}\""
  }
}

// `words` has a singular noun for each of the kinds. Their plurals all differ.
test "a document is refused just when a name repeats, whatever the nouns are" (
  steps: List<Step>,
  style: Style,
  words: [Word; 7],
) {
  (model, piece) = build(steps, style)
  word_for = Map.of_pairs(List.filled_by(kinds.size, at => (kinds[at], words[at])))
  var options = style.options()
  options.wording.section.one = word_for["section"].written
  options.wording.appendix.one = word_for["appendix"].written
  options.wording.note.one = word_for["note"].written
  for edit counter in options.counters { counter.noun.one = word_for[counter.kind].written }

  things =
    model.blocks.filter(block => block.step is not :paragraph(_) and block.sort != :unnumbered)
  names = things.map(thing => "{word_for[thing.noun].in_caption} {thing.number.text}")
  for at, name in names {
    first = names[..at].find(name) else continue
    both = "{described(things[first].noun)} and {described(things[at].noun)}"
    expect verdict(piece, options) == "\"{name}\" would name both {both}"
    return
  }

  elements = numbered.assemble(piece, options).elements
  shown =
    elements.filter(element => element.content is not (:paragraph(_) | :heading(_, _, :unnumbered)))
  expect shown.map(element => "{element.noun} {element.number}") == names
}
