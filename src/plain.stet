// Renders a document as plain text.

import unicode
import ./content { Body }
import ./document { Document, Element, Entry }
import ./line { Line }
import ./titles { counts_as_empty, on_one_line }

// Blocks have a blank line between them, and paragraphs aren't wrapped.
pub fn render(document: Document) -> Text {
  var blocks = List<Text>()
  entries = document.contents()
  if not entries.is_empty() {
    blocks.push(underlined(document.options.wording.contents_title, "="))
    blocks.push(entries.map(entry => entry_text(document, entry)).join("\n"))
  }

  for element in document.elements {
    if element.content is not :note(_) { blocks.push(element_text(document, element)) }
  }

  if not document.notes.is_empty() {
    blocks.push(underlined(document.options.wording.notes_title, "="))
    blocks.push(document.notes.map(at => element_text(document, document.elements[at])).join("\n"))
  }

  blocks.map(block => "{block}\n").join("\n")
}

fn entry_text(document: Document, entry: Entry) -> Text {
  text = title_text(document.elements[entry.at], entry.title)
  "  ".repeat(entry.depth - 1) + on_one_line(text)
}

fn title_text(element: Element, title: Str) -> Text {
  match titles.layout(element, is_empty: () => counts_as_empty(title)) {
    :title_alone => title
    :number_and_title => "{element.number} {title}"
    :name_alone => "{element.noun} {element.number}"
    :name_colon_title => "{element.noun} {element.number}: {title}"
  }
}

fn element_text(document: Document, element: Element) -> Text {
  match element.content {
    :heading(depth, title, _) => {
      rule = if depth == 1 { "=" } else { "-" }
      underlined(title_text(element, document.text_of(title)), rule)
    }
    :paragraph(text) => document.text_of(text)
    :item(_, caption, body) => {
      text = title_text(element, document.text_of(caption))
      shown = body_text(document, body) else return text
      if body.is_above_caption() { "{shown}\n{text}" } else { "{text}\n{shown}" }
    }
    :note(text) => "[{element.number}] {document.text_of(text)}"
  }
}

fn body_text(document: Document, body: Body<Line>) -> Text? {
  text = match body {
    :empty => ""
    :text(line) => document.text_of(line)
    :verbatim(given) | :custom(given, _) => copy given
    :grid(rows) => in_columns(rows.map(row => row.map(cell => on_one_line(document.text_of(cell)))))
    :picture(address, description) => "[{description}: {address}]"
  }

  if text.is_empty() { none } else { copy text.trim_suffix("\n") }
}

// `unicode.format_table` would drop or replace some of a cell's characters.
fn in_columns(rows: [List<Text>]) -> Text {
  var widths = List<Int>()
  for row in rows {
    widths.grow_to(row.size, 0)
    for column, cell in row {
      widths[column] = max(widths[column], unicode.display_width(cell))
    }
  }

  var text = ""
  for row in rows {
    // A row ends with its last text. Padding it further, even to trim that off, would make every
    // row cost as much as the widest.
    if row.find_last_where(cell => not cell.is_empty()) is some(last) {
      for column in 0..last { text.add("{unicode.pad_end(row[column], widths[column])}  ") }
      text.add(row[last])
    }

    text.add("\n")
  }

  text
}

fn underlined(title: Str, rule: Str) -> Text {
  line = on_one_line(title)
  "{line}\n{rule.repeat(unicode.display_width(line))}"
}
