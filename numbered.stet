// Assembles a document from independent pieces, and works out its numbers.

pub module

import ./src/content
import ./src/document
import ./src/labels
import ./src/piece
import ./src/plain
import ./src/problem
import ./src/prose

// What an author writes.
pub type Piece = piece.Piece
pub type Block = piece.Block
pub type Content<Words: Owned> = content.Content<Words>
pub type Depth = content.Depth
pub type Prose = prose.Prose
pub type Span = prose.Span
pub type Form = prose.Form

// What it's assembled into.
pub type Document = document.Document
pub type Element = document.Element
pub type Line = document.Line
pub type Run = document.Run
pub type Problem = problem.Problem

// Refers to a label in any piece, before or after this one, as in "section 2.1".
pub fn ref(label: Str, form: Form = :lower) -> Span { :reference(label, form) }

// Works out every number in the piece, taking it as a whole document.
pub fn assemble(whole: Piece) -> Document fails Problem {
  claim if succeeds {
    labels.are_distinct(whole.blocks) and labels.are_all_declared(whole.blocks)
  }

  document.assemble(whole)
}

pub fn to_text(assembled: Document) -> Text { plain.render(assembled) }
