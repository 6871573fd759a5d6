// Writes a model's document as real pieces, for the package to assemble.

import numbered { Body, Piece, Prose, Sort, Span, cite, ref, ref_range, ref_title, refs }
import ./expected { Expected, Filling, Model, Phrase, label }
import ./notes { closing_marks }

// Takes the model's steps in real pieces.
pub fn write_piece(model: Model) -> Piece {
  var piece = Piece.new(), outer = List<(Piece, Int?, Sort?)>(), at = 0
  for step in model.steps {
    match step {
      :heading(..) | :item(..) | :paragraph(_) | :note(_) => {
        write_block(model.blocks[at], at, edit piece)
        at += 1
      }
      :drop_label => {}
      :start_piece(level, sort) => outer.push((replace(edit piece, Piece.new()), level, sort))
      :end_piece => {
        (parent, level, sort) = outer.pop() else panic("a piece was started")
        inner = replace(edit piece, parent)
        piece.include(inner, level, sort else :ordinary)
      }
    }
  }

  piece.paragraph("end{Prose.of(closing_marks(model).map(note => cite(label(note))))}")
  piece
}

fn write_block(block: Expected, at: Int, edit piece: Piece) {
  prose = prose_of(block.phrases)
  match block.step {
    :heading(level, _, sort) => piece.heading(level, prose, block.label, sort else :ordinary)
    :item(kind, ..) => piece.item(kind.name, prose, body_of(block.body), block.label)
    :paragraph(_) => piece.paragraph(prose, block.label)
    :note(_) => piece.note(label(at), prose)
    :drop_label | :start_piece(..) | :end_piece => panic("a block's step adds a block")
  }
}

fn body_of(body: Filling) -> Body<Prose> {
  match body {
    :empty => :empty
    :text(phrases) => :text(prose_of(phrases))
    :verbatim(snippet) => :verbatim(snippet.text)
    :grid(rows) => :grid(rows.map(row => row.map(cell => prose_of(cell))))
    :picture(snippet) => :picture("map.png", snippet.text)
    :custom => :custom("(a rule)", "<hr>")
  }
}

fn prose_of(phrases: [Phrase]) -> Prose {
  var spans: List<Span> = [:text("x")]
  for phrase in phrases {
    if phrase is :list(..) | :range(..) { spans.push(:text(",")) }
    if phrase is :title(_) { spans.push(:text("§")) }
    spans.push(match phrase {
      :text(text) => :text(text)
      :cite(at) => cite(label(at))
      :list([at], form) => ref(label(at), form)
      :list(positions, form) => refs(positions.map(label), form)
      :range(from, to, form) => ref_range(label(from), label(to), form)
      :title(at) => ref_title(label(at))
    })
  }

  Prose.of(spans)
}
