// A document whose numbers have all been worked out, so that rendering it can't fail.

import ./content { Content }
import ./counting
import ./piece { Piece }
import ./prose { Prose }

pub type Run = words(Text)
pub type Line = List<Run>

// `number` is what a reader sees, such as "2.1". It's empty if the element has none.
pub data Element { number: Text, content: Content<Line> }

pub type Document { pub readonly elements: List<Element> }

pub fn assemble(piece: Piece) -> Document {
  numbers = counting.number_blocks(piece.blocks)
  var elements = List<Element>()
  for at, block in piece.blocks {
    content = block.content.convert(prose => resolve(prose))
    elements.push(Element { number: numbers[at]?.text else "", content })
  }

  Document { elements }
}

fn resolve(prose: Prose) -> Line {
  prose.spans.map(span => match span {
    :text(text) => Run.words(text)
  })
}
