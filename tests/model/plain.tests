// The plain text that the model expects, and the real one in the same form.

import numbered { Piece }
import ./expected { Filling, Model }
import ./notes { closing_marks }
import ./steps { Style }
import ./wording { with_capital, words_of }

// The lines of the real plain text, apart from blank ones and underlines.
pub fn lines_of(piece: Piece, style: Style = Style {}) -> List<Text> {
  text = numbered.to_text(numbered.assemble(piece, style.options()))
  text.lines()
    .filter(line => not line.trim_chars(ascii_set("=-")).is_empty())
    .map(line => copy line)
}

// The lines that those should be.
pub fn expected_lines(model: Model) -> List<Text> {
  var lines = List<Text>()
  if model.blocks.any(block => block.step is :heading(..)) and model.style.contents_depth > 0 {
    lines.push("Contents")
  }

  for block in model.blocks {
    if 1 <= block.depth <= model.style.contents_depth {
      title = words_of(model, block.phrases, with_marks: false)
      lines.push("{"  ".repeat(block.depth - 1)}{block.before_title()}{title}")
    }
  }

  for block in model.blocks {
    number = block.number.text
    words = words_of(model, block.phrases)
    if block.step is :heading(..) { lines.push("{block.before_title()}{words}") }
    if block.step is :item(..) {
      lines.extend(item_lines(model, "{with_capital(block.noun)} {number}: {words}", block.body))
    }

    if block.step is :paragraph(_) { lines.push(words) }
  }

  lines.push("end" + closing_marks(model).map(at => "[{model.blocks[at].number.text}]").join(""))
  if not model.notes.is_empty() { lines.push("Notes") }
  notes = model.notes.map(at => model.blocks[at])
  lines + notes.map(note => "[{note.number.text}] {words_of(model, note.phrases)}")
}

fn item_lines(model: Model, caption: Text, body: Filling) -> List<Text> {
  match body {
    :empty => [caption]
    :text(phrases) => [caption, words_of(model, phrases)]
    :verbatim(snippet) => [caption, snippet.text]
    :grid(rows) => [caption] + in_columns(rows.map(row => row.map(cell => words_of(model, cell))))
    :picture(snippet) => ["[{snippet.text}: map.png]", caption]
    :custom => ["(a rule)", caption]
  }
}

fn in_columns(rows: [List<Text>]) -> List<Text> {
  var lines = List<Text>()
  for row in rows {
    var line = ""
    for column, cell in row {
      width = rows.map(other => other.get(column)?.char_count() else 0).max() else 0
      line.add(cell.pad_end(width + 2))
    }

    if not row.is_empty() { lines.push(line.trim_end()) }
  }

  lines
}
