// Assembles a document from independent pieces, and works out its numbers.

pub module

import ./src/piece
import ./src/prose

pub type Piece = piece.Piece
pub type Block = piece.Block
pub type Depth = piece.Depth
pub type Prose = prose.Prose
pub type Span = prose.Span
