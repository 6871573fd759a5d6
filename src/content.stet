// What a block of a document holds. `Words` is Prose as an author writes it, and a Line once the
// document has been assembled.

import markup

// 1 for a heading at the top of its piece, 2 for one below that, and so on.
pub type Depth = Int where it >= 1

// An `unnumbered` heading shows only its title, and so does every heading under it. An `appendix`
// has a letter, and has to end up at the top of the document.
pub type Sort = ordinary | unnumbered | appendix

pub type Content<Words: Owned> =
  | heading(depth: Depth, title: Words, sort: Sort)
  | paragraph(Words)
  | item(kind: Text, caption: Words, body: Body<Words>)
  | note(Words)

// What a captioned item shows. The first row of a `grid` is its header. `custom` is for anything
// else, such as a drawing, and is shown just as it's given.
pub type Body<Words: Owned> =
  | empty
  | text(Words)
  | verbatim(Text)
  | grid(rows: List<List<Words>>)
  | picture(address: Text, description: Text)
  | custom(text: Text, html: Html)

// Returns the same content, with each stretch of words converted.
internal fn Content.convert<Words: Owned, Other: Owned, E>(
  self,
  change: fn(Words) -> Other fails E,
) -> Content<Other> fails E {
  match self {
    :heading(depth, title, sort) => :heading(depth, change(title), sort)
    :paragraph(text) => :paragraph(change(text))
    :item(kind, caption, body) => :item(kind, change(caption), body.convert(change))
    :note(text) => :note(change(text))
  }
}

fn Body.convert<Words: Owned, Other: Owned, E>(
  self,
  change: fn(Words) -> Other fails E,
) -> Body<Other> fails E {
  match self {
    :empty => :empty
    :text(text) => :text(change(text))
    :verbatim(text) => :verbatim(text)
    :grid(rows) => :grid(rows.map(row => row.map(change)))
    :picture(address, description) => :picture(address, description)
    :custom(text, html) => :custom(text, html)
  }
}

// Only a body that has no words of its own can go above its caption, or the footnotes in the two
// would be out of order.
internal fn Body.is_above_caption(self) -> Bool { self is :picture(..) | :custom(..) }

// A heading's title, or an item's caption.
internal fn Content.title<Words: Owned>(self) -> read Words? {
  match self {
    :heading(_, text, _) | :item(_, text, _) => text
    :paragraph(_) | :note(_) => none
  }
}

// Each stretch of words, in the order that they're read.
internal fn Content.words<Words: Owned + Copy>(self) -> List<Words> {
  match self {
    :heading(_, text, _) | :paragraph(text) | :note(text) => [text]
    :item(_, caption, body) => match body {
      :text(text) => [caption, text]
      :grid(rows) => [caption] + rows.flat_map(row => row)
      :empty | :verbatim(_) | :picture(..) | :custom(..) => [caption]
    }
  }
}

// Whether any stretch of words passes the test. Unlike `words`, this copies none of them.
internal fn Content.any_words<Words: Owned>(self, passes: pure fn(Words) -> Bool) -> Bool {
  match self {
    :heading(_, text, _) | :paragraph(text) | :note(text) => passes(text)
    :item(_, caption, body) => passes(caption) or match body {
      :text(text) => passes(text)
      :grid(rows) => rows.any(row => row.any(passes))
      :empty | :verbatim(_) | :picture(..) | :custom(..) => false
    }
  }
}
