// Assembles a document from independent pieces, and works out its numbers.

pub module

import markup
import ./src/assembly
import ./src/content
import ./src/counting
import ./src/document
import ./src/labels
import ./src/line
import ./src/notes
import ./src/numerals
import ./src/options as choices
import ./src/piece
import ./src/plain
import ./src/problem
import ./src/prose
import ./src/web

// What an author writes.
pub type Piece = piece.Piece
pub type Block = piece.Block
pub type Content<Words: Owned> = content.Content<Words>
pub type Body<Words: Owned> = content.Body<Words>
pub type Depth = content.Depth
pub type Sort = content.Sort
pub type Prose = prose.Prose
pub type Span = prose.Span
pub type Form = prose.Form

// What the assembling program chooses.
pub type Options = choices.Options
pub type Counter = choices.Counter
pub type Parent = choices.Parent
pub type Numerals = numerals.Numerals
pub type Wording = choices.Wording
pub type Rank = web.Rank
pub type Noun = choices.Noun

// What it's assembled into.
pub type Document = document.Document
pub type Element = document.Element
pub type Entry = document.Entry
pub type Line = line.Line
pub type Run = line.Run
pub type Problem = problem.Problem
pub type Series = counting.Series

// Refers to a label in any piece, before or after this one, as in "section 2.1".
pub fn ref(label: Str, form: Form = :lower) -> Span { :reference([label], form) }

// Refers to several labels, in any order, as in "sections 1 and 2.1 to 2.3, and figure 4".
pub fn refs(take names: List<Text>, form: Form = :lower) -> Span { :reference(names, form) }

// Refers to two labels of one kind and all that's between them, as in "sections 2.1 to 3.4". If
// they're two different notes, both have to have been mentioned already.
pub fn ref_range(from: Str, to: Str, form: Form = :lower) -> Span { :range(from, to, form) }

// Shows the words of a heading's title or an item's caption, without its number or footnote marks.
pub fn ref_title(label: Str) -> Span { :title(label) }

// Puts a footnote's mark here.
pub fn cite(label: Str) -> Span { :cite(label) }

// Works out every number in the piece, taking it as a whole document.
pub fn assemble(whole: Piece, options: Options = Options {}) -> Document fails Problem {
  // An unknown or duplicate label stops it, and the label that it complains of is at fault.
  claim if succeeds {
    labels.are_distinct(whole.blocks) and labels.are_all_declared(whole.blocks)
  }

  claim if fails :duplicate_label(label) { labels.is_duplicate(label, whole.blocks) }
  claim if fails :unknown_label(label) { labels.is_unknown(label, whole.blocks) }

  // Each label leads to its own element, and every reference shows the same number as its target,
  // or leads to the element whose title it asks for. Document claims that those words are its own.
  claim if succeeds {
    result.finds_labels_of(whole.blocks) and result.has_words_of(whole.blocks)
  }

  // Counters never skip or repeat within their scope.
  claim if succeeds { result.has_numbers_of(whole.blocks, options) }

  // Footnotes are numbered by first mention, and a note cited twice appears once. A range between
  // two different notes never changes any note's number.
  claim if succeeds { result.has_notes_of(whole.blocks) }

  // A note that's said to be never mentioned really is mentioned nowhere, and nothing asks for its
  // title either.
  claim if fails :unmentioned_note(label) {
    notes.is_first_unmentioned(label, whole.blocks) and not labels.is_used(label, whole.blocks)
  }

  claim if succeeds { identical(result.options, options) }

  assembly.assemble(whole, options)
}

// Renders the contents list, the body and then the notes. Paragraphs aren't wrapped.
pub fn to_text(assembled: Document) -> Text { plain.render(assembled) }

// Renders the same as HTML, to go inside a page. The top headings are <h2> by default, which leaves
// <h1> for the page's title. It fails if a picture has an address that a page can't safely load.
pub fn to_html(assembled: Document, top_rank: Rank = 2) -> Html fails Problem {
  web.render(assembled, top_rank)
}
