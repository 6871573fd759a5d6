// Takes a piece through each of the steps that make it a document.

import ./anchors
import ./counting
import ./document { Document, Element, has_sort_of }
import ./labels
import ./names
import ./notes
import ./options { Options, capitalized }
import ./piece { Piece }
import ./problem { Problem }
import ./reading { is_resolved }
import ./references { Targets }
import ./title_references

pub fn assemble(piece: Piece, options: Options) -> Document fails Problem {
  claim if succeeds {
    labels.are_distinct(piece.blocks) and labels.are_all_declared(piece.blocks)
  }

  claim if fails :duplicate_label(label) { labels.is_duplicate(label, piece.blocks) }
  claim if fails :unknown_label(label) { labels.is_unknown(label, piece.blocks) }
  claim if fails :unmentioned_note(label) {
    notes.is_first_unmentioned(label, piece.blocks) and not labels.is_used(label, piece.blocks)
  }

  claim if succeeds { result.finds_labels_of(piece.blocks) }
  claim if succeeds { result.has_numbers_of(piece.blocks, options) }
  claim if succeeds { result.has_notes_of(piece.blocks) }
  claim if succeeds { result.has_words_of(piece.blocks) }
  claim if succeeds { identical(result.options, options) }

  // An author is only told of the first problem that a step finds. So the order of the steps
  // decides which that is, even where one needs nothing from another, and moving one changes the
  // answer for a document that has several faults. tests/first_problem.tests has the order.
  options.check()
  positions = labels.locate(piece.blocks)
  title_references.refuse_notes(piece.blocks, positions)
  note_order = notes.by_first_mention(piece.blocks, positions)
  numbers = counting.number_blocks(piece.blocks, note_order, options)
  chosen_anchors = anchors.choose(piece.blocks, numbers, options)
  targets = Targets { positions, blocks: piece.blocks, numbers, options }
  elements = make_elements(targets, chosen_anchors)
  names.check(elements, numbers)
  titles = title_references.collect(elements, piece.blocks)

  Document(elements, note_order, options, positions, titles, proof_only(numbers))
}

// Gives each block its number and its anchor, and puts its references into words.
fn make_elements(targets: Targets, chosen_anchors: [Text]) -> List<Element> fails Problem {
  proved require not targets.options.wording.is_ambiguous()
  proved require targets.numbers.size == targets.blocks.size
    and every at, number in targets.numbers {
      counting.is_number_of(number, targets.blocks, at, targets.options)
    }

  // Keep these two apart, and likewise the invariants. A program that imports the package has to
  // prove the first again, and its `stet prove` fails if that drags in the second.
  claim if succeeds {
    result.size == targets.blocks.size
      and every at, element in result { element.anchor == chosen_anchors[at] }
  }

  claim if succeeds {
    every at, element in result { is_made_from(element, at, targets) }
  }

  claim succeeds
    or fails :empty_reference
      | :mixed_range(..)
      | :not_a_note(_)
      | :unnumbered_heading(_)
      | :outside_any_section(_)

  var elements = List<Element>()
  for at, block in targets.blocks {
    invariant elements.size == at

    // Each element so far has the anchor that was chosen for it.
    invariant every before, element in elements { element.anchor == chosen_anchors[before] }

    // And it has its own block's number, words and sort.
    invariant every before, element in elements { is_made_from(element, before, targets) }

    number = targets.numbers[at]
    noun = number.map(found => capitalized(targets.noun(found.scope.series).one))
    var content = targets.resolve(block.content)

    // Counting gives no number to a heading under an unnumbered one. Whatever sort its author
    // wrote, it has to be shown as unnumbered too.
    if number is none and edit content is :heading(_, _, sort) { sort = :unnumbered }

    elements.push(Element {
      noun: noun else "",
      number: number?.text else "",
      anchor: chosen_anchors[at],
      content,
    })
  }

  elements
}

// The element has the number, the words and the sort that the block at `at` should be given.
spec fn is_made_from(element: Element, at: Int, targets: Targets) -> Bool {
  0 <= at < targets.blocks.size == targets.numbers.size
    and element.number.bytes == counting.bytes_of(targets.numbers[at])
    and is_resolved(element.content, targets.blocks[at].content, targets)
    and has_sort_of(element, targets.blocks, at)
}
