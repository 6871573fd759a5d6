// A document whose numbers have all been worked out, so that rendering it can't fail.

import ./content { Content }
import ./counting { Number }
import ./labels
import ./piece { Piece }
import ./problem { Problem }
import ./prose { Form, Prose }

// A `link` shows the number of the element at that position. It has no number of its own, so the
// two can't disagree.
pub type Run = words(Text) | link(Size)
pub type Line = List<Run>

// `number` is what a reader sees, such as "2.1". A paragraph has its section's, or an empty one if
// it comes before the first heading.
pub data Element { number: Text, content: Content<Line> }

pub type Document { pub readonly elements: List<Element>, positions: Map<Text, Size> }

// Returns the element that has this label.
pub fn Document.find(self, label: Str) -> read Element? { @elements[try @positions.get(label)] }

pub fn assemble(piece: Piece) -> Document fails Problem {
  positions = labels.locate(piece.blocks)
  numbers = counting.number_blocks(piece.blocks)
  var elements = List<Element>()
  for at, block in piece.blocks {
    content = block.content.convert(prose => resolve(prose, positions, numbers))
    elements.push(Element { number: numbers[at]?.text else "", content })
  }

  Document { elements, positions }
}

fn resolve(prose: Prose, positions: Map<Text, Size>, numbers: [Number?]) -> Line fails Problem {
  var line = Line()
  for span in prose.spans {
    match span {
      :text(text) => line.push(:words(text))
      :reference(label, form) => {
        at = positions[label]
        if numbers[at] is none { fail :outside_any_section(label) }
        line.push(:words(noun(form)))
        line.push(:link(at))
      }
    }
  }

  line
}

table noun(form: Form) -> Str {
  :lower       => "section "
  :capital     => "Section "
  :number_only => ""
}
