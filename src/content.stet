// What a block of a document holds. `Words` is Prose as an author writes it, and a Line once the
// document has been assembled.

// 1 for a heading at the top of its piece, 2 for one below that, and so on.
pub type Depth = Int where it >= 1

pub type Content<Words: Owned> =
  | heading(depth: Depth, title: Words)
  | paragraph(Words)
  | item(kind: Text, caption: Words)
  | note(Words)

// Returns the same content, with each stretch of words converted.
internal fn Content.convert<Words: Owned, Other: Owned, E>(
  self,
  change: fn(Words) -> Other fails E,
) -> Content<Other> fails E {
  match self {
    :heading(depth, title) => :heading(depth, change(title))
    :paragraph(text) => :paragraph(change(text))
    :item(kind, caption) => :item(kind, change(caption))
    :note(text) => :note(change(text))
  }
}

// Each stretch of words, in the order that they're read.
internal fn Content.words<Words: Owned + Copy>(self) -> List<Words> {
  match self {
    :heading(_, text) | :paragraph(text) | :item(_, text) | :note(text) => [text]
  }
}
