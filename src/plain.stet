// Renders a document as plain text.

import unicode
import ./content { Body, Sort }
import ./document { Document, Element, Entry }
import ./line { Line }
import ./titles { counts_as_empty, on_one_line }

// Blocks have a blank line between them, and paragraphs aren't wrapped.
pub fn render(document: Document) -> Text {
  var blocks = List<Text>()
  entries = document.contents()
  if not entries.is_empty() {
    blocks.push(underlined(document.options.wording.contents_title, "="))
    blocks.push(entries.map(entry => entry_text(document, entry)).join("\n"))
  }

  for element in document.elements {
    if element.content is not :note(_) { blocks.push(element_text(document, element)) }
  }

  if not document.notes.is_empty() {
    blocks.push(underlined(document.options.wording.notes_title, "="))
    blocks.push(document.notes.map(at => element_text(document, document.elements[at])).join("\n"))
  }

  blocks.map(block => "{block}\n").join("\n")
}

fn entry_text(document: Document, entry: Entry) -> Text {
  text = heading_text(document.elements[entry.at], entry.sort, entry.title)
  "  ".repeat(entry.depth - 1) + on_one_line(text)
}

fn heading_text(heading: Element, sort: Sort, title: Str) -> Text {
  match sort {
    :ordinary => "{heading.number} {title}"
    :unnumbered => title
    :appendix => after_name(heading, title)
  }
}

fn element_text(document: Document, element: Element) -> Text {
  match element.content {
    :heading(depth, title, sort) => {
      rule = if depth == 1 { "=" } else { "-" }
      underlined(heading_text(element, sort, document.text_of(title)), rule)
    }
    :paragraph(text) => document.text_of(text)
    :item(_, caption, body) => {
      name = after_name(element, document.text_of(caption))
      shown = body_text(document, body) else return name
      if body.is_above_caption() { "{shown}\n{name}" } else { "{name}\n{shown}" }
    }
    :note(text) => "[{element.number}] {document.text_of(text)}"
  }
}

fn after_name(element: Element, text: Str) -> Text {
  name = "{element.noun} {element.number}"
  if counts_as_empty(text) { name } else { "{name}: {text}" }
}

fn body_text(document: Document, body: Body<Line>) -> Text? {
  text = match body {
    :empty => ""
    :text(line) => document.text_of(line)
    :verbatim(given) | :custom(given, _) => copy given
    :grid(rows) => in_columns(rows.map(row => row.map(cell => on_one_line(document.text_of(cell)))))
    :picture(address, description) => "[{description}: {address}]"
  }

  if text.is_empty() { none } else { copy text.trim_suffix("\n") }
}

// `unicode.format_table` would drop or replace some of a cell's characters.
fn in_columns(rows: [List<Text>]) -> Text {
  var widths = List<Int>()
  for row in rows {
    widths.grow_to(row.size, 0)
    for column, cell in row {
      widths[column] = max(widths[column], unicode.display_width(cell))
    }
  }

  var text = ""
  for row in rows {
    // A row ends with its last text. Padding it further, even to trim that off, would make every
    // row cost as much as the widest.
    if row.find_last_where(cell => not cell.is_empty()) is some(last) {
      for column in 0..last { text.add("{unicode.pad_end(row[column], widths[column])}  ") }
      text.add(row[last])
    }

    text.add("\n")
  }

  text
}

fn underlined(title: Str, rule: Str) -> Text {
  line = on_one_line(title)
  "{line}\n{rule.repeat(unicode.display_width(line))}"
}
