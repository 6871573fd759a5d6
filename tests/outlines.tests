// Builds outlines that are dense in headings of every sort, and checks what a reader relies on.
// These tests go by the finished document alone, so they don't share the model's idea of a number.

import numbered { Counter, Document, Element, Options, Piece, Sort, refs }
import ./helpers { reading_of, verdict }

type Level = Int where 1 <= it <= 3
type Step = top(Sort) | heading(Level) | unnumbered(Level) | figure | panel | paragraph

fn options(figure_depth: Level) -> Options {
  Options {
    counters: [
      Counter("figure", "figures", within: :section(figure_depth), numerals: :letters),
      Counter("panel", "panels", within: :item("figure")),
    ],
  }
}

// Each block's label is its position. A panel is left out if it's refused for having no figure.
fn outline(steps: [Step], figure_depth: Level) -> Piece {
  var piece = Piece.new()
  for step in steps {
    label = "{piece.blocks.size}"
    var next = copy piece
    match step {
      :top(sort) => next.heading(1, "", label, sort)
      :heading(level) => next.heading(level, "", label)
      :unnumbered(level) => next.heading(level, "", label, :unnumbered)
      :figure => next.item("figure", "", label: label)
      :panel => next.item("panel", "", label: label)
      :paragraph => next.paragraph("", label)
    }

    _ = numbered.assemble(next, options(figure_depth)) catch :no_parent_item(..) { continue }
    piece = next
  }

  piece
}

fn assembled(steps: [Step], figure_depth: Level) -> Document {
  numbered.assemble(outline(steps, figure_depth), options(figure_depth))
}

fn depth_of(element: Element) -> Int? {
  if element.content is :heading(depth, ..) { some(depth) } else { none }
}

test "sections count 1, 2, 3 and appendices A, B, C, whatever is between them" (steps: List<Step>) {
  var sections = 0, appendices = 0
  for element in assembled(steps, 1).elements {
    :heading(1, _, sort) = element.content else continue
    match sort {
      :ordinary => {
        sections += 1
        expect element.number == "{sections}"
      }
      :appendix => {
        first: Text = if appendices < 26 { "" } else { "{Char('A' + u8(appendices / 26 - 1))}" }
        expect element.number == "{first}{Char('A' + u8(appendices % 26))}"
        appendices += 1
      }
      :unnumbered => expect element.number == ""
    }
  }
}

// Figures are lettered here, so all that comes before a small letter is a heading's number.
test "what has a section's number or an appendix's letter is inside it" (
  steps: List<Step>,
  figure_depth: Level,
) {
  elements = assembled(steps, figure_depth).elements
  for at, element in elements {
    end = element.number.bytes.find_where(c => c is 'a'..='z') else element.number.size
    var stem = ""
    for part in element.number[..end].split('.') {
      if part.is_empty() { continue }
      stem.add(if stem.is_empty() { part } else { ".{part}" })
      start = elements[..at + 1].find_where(
        other => depth_of(other) is not none and other.number == stem
      ) else panic("a heading has that number")
      depth = stem.count(".") + 1
      expect elements[start + 1..at + 1].all(
        other => depth_of(other).map(found => found <= depth) != true
      )
    }
  }
}

// With no `figure_depth`, figures never restart.
test "a heading ends a figure just when it's no deeper than where figures restart" (
  before: List<Level>,
  between: List<(Level, Bool)>,
  figure_depth: Level?,
) {
  var piece = Piece.new()
  for level in before { piece.heading(level, "") }
  piece.item("figure", "")
  for (level, is_numbered) in between {
    piece.heading(level, "", sort: if is_numbered { :ordinary } else { :unnumbered })
  }

  var chosen = options(figure_depth else 1)
  if figure_depth is none { chosen.counters[0].within = :document }
  depths = numbered.assemble(piece, chosen).elements[before.size + 1..].filter_map(depth_of)
  piece.item("panel", "")
  if figure_depth is some(restart) and depths.any(depth => depth <= restart) {
    expect verdict(piece, chosen).ends_with("the last one has ended")
  } else {
    expect verdict(piece, chosen) == "accepted"
  }
}

test "a list reads the same with each paragraph as with its heading" (
  steps: List<Step>,
  picks: List<u8>,
) {
  elements = assembled(steps, 1).elements
  choices = List.filled_by(elements.size, at => at).filter(at => not elements[at].number.is_empty())
  if choices.is_empty() or picks.is_empty() { return }

  chosen = picks.map(pick => choices[Int(pick) % choices.size])
  owners = chosen.map(at => {
    elements.find_where(
      other => other.noun == elements[at].noun and other.number == elements[at].number
    ) else panic("it has its own name")
  })

  piece = outline(steps, 1)
  expect reading_of(piece, "{refs(chosen.map(at => "{at}"))}", options(1))
    == reading_of(piece, "{refs(owners.map(at => "{at}"))}", options(1))
}
