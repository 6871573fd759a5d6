import numbered { Counter, Noun, Options, Parent, Piece, ref }
import ./helpers { figures_and_panels, item_names, reading_of, verdict }

// In an outline, a number is a heading of that level, and a word is an item of that kind. This
// returns the items' numbers.
fn item_numbers(outline: Str, take counters: List<Counter>) -> Text {
  var piece = Piece.new()
  for word in outline.words() {
    if word.to_int() is some(level) { piece.heading(level, "") } else { piece.item(word, "") }
  }

  elements = numbered.assemble(piece, Options { counters }).elements
  elements.filter(element => element.content is :item(..)).map(item => item.number).join(" ")
}

fn figure_numbers(within: Parent) -> Text {
  item_numbers("fig 1 fig fig 2 fig 3 fig 2 fig 1 1 fig", [Counter("fig", "figs", within)])
}

test figure_numbers {
  :document   => "1 2 3 4 5 6 7"
  :section(1) => "1 1.1 1.2 1.3 1.4 1.5 3.1"
  :section(2) => "1 1.1 1.2 1.1.1 1.1.2 1.2.1 3.1"
}

fn theorems(outline: Str) -> Text {
  item_numbers(outline, [
    Counter("theorem", "theorems", within: :section(1)),
    Counter("corollary", "corollaries", within: :item("theorem")),
    Counter("case", "cases", within: :item("corollary")),
    Counter("table", "tables"),
  ])
}

test "a counter can restart under another" {
  expect theorems("1 theorem corollary table 2 corollary case theorem corollary case")
    == "1.1 1.1.1 1 1.1.2 1.1.2.1 1.2 1.2.1 1.2.1.1"
}

test "an item is never counted under a parent that's missing or has ended" {
  expect theorems("corollary") fails :no_parent_item("corollary", "theorem")
  expect theorems("1 theorem 1 corollary") fails :no_parent_item("corollary", "theorem")
  expect theorems("theorem corollary theorem case") fails :no_parent_item("case", "corollary")
  expect theorems("theorem corollary 1 case") fails :no_parent_item("case", "corollary")
}

// The figure is in one section of this level, and the panel in the next.
fn figure_then_panel(level: Int) -> Piece {
  var piece = Piece.new()
  piece.heading(1, "Methods")
  if level > 1 { piece.heading(level, "Boats") }
  piece.item("figure", "Route")
  piece.heading(level, "Results")
  piece.item("panel", "Nests")
  piece
}

test "the message for a panel with no figure says that the last one may have ended" {
  expect verdict(figure_then_panel(1), figures_and_panels(:section(1), :letters))
    == `an item of the kind "panel" has no "figure" to be counted under, since none comes before `
      + "it or the last one has ended"
}

test "a heading only ends a figure if figures restart there" {
  expect item_names(figure_then_panel(2), figures_and_panels(:section(1), :letters))
    == ["Figure 1.1", "Panel 1.1a"]
  expect item_names(figure_then_panel(1), figures_and_panels(:document, :letters))
    == ["Figure 1", "Panel 1a"]
}

test "an item needs a counter" { expect theorems("lemma") fails :unknown_kind("lemma") }

test "counters that clash or go in a circle are refused" {
  twice: List<Counter> = [Counter("a", "as"), Counter("a", "as")]
  expect item_numbers("", twice) fails :duplicate_counter("a")
  expect item_numbers("", [Counter("a", "as", :item("a"))]) fails :parent_not_listed_first("a", "a")
}

test "a caption and a reference use the counter's noun" {
  var piece = Piece.new()
  piece.heading(1, "Oiseaux")
  piece.item("figure", "Une sterne", label: "tern")
  piece.item("figure", "")
  noun = Noun { one: "épure", many: "épures" }
  options = Options { counters: [Counter { kind: "figure", noun, within: :section(1) }] }
  text = numbered.to_text(numbered.assemble(piece, options))
  expect text.ends_with("Épure 1.1: Une sterne\n\nÉpure 1.2\n")
  expect reading_of(piece, "{ref("tern")}", options) == "épure 1.1"
}

test "each counter has its own numerals" {
  counters: List<Counter> = [
    Counter("plate", "plates", numerals: :roman),
    Counter("figure", "figures", within: :section(1)),
    Counter("panel", "panels", within: :item("figure"), numerals: :letters),
  ]

  expect item_numbers("1 plate figure panel panel plate figure panel", counters)
    == "I 1.1 1.1a 1.1b II 1.2 1.2a"
}
