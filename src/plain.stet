// Renders a document as plain text.

import unicode
import ./content { Body }
import ./document { Document, Element, Entry }
import ./wording { Line }

// Blocks have a blank line between them, and paragraphs aren't wrapped.
pub fn render(document: Document) -> Text {
  var blocks = List<Text>()
  entries = document.contents()
  if not entries.is_empty() {
    blocks.push(underlined(document.options.wording.contents_title, "="))
    blocks.push(entries.map(entry_text).join("\n"))
  }

  for element in document.elements {
    if element.content is not :note(_) { blocks.push(element_text(document, element)) }
  }

  if not document.notes.is_empty() {
    blocks.push(underlined(document.options.wording.notes_title, "="))
    blocks.push(document.notes.map(at => element_text(document, document.elements[at])).join("\n"))
  }

  blocks.map(block => "{block}\n").join("\n")
}

fn entry_text(entry: Entry) -> Text {
  "  ".repeat(entry.depth - 1) + on_one_line("{entry.number} {entry.title}")
}

fn element_text(document: Document, element: Element) -> Text {
  match element.content {
    :heading(depth, title) => {
      rule = if depth == 1 { "=" } else { "-" }
      underlined("{element.number} {document.text_of(title)}", rule)
    }
    :paragraph(text) => document.text_of(text)
    :item(_, caption, body) => {
      name = caption_text(document, element, caption)
      shown = body_text(document, body) else return name
      if body.is_above_caption() { "{shown}\n{name}" } else { "{name}\n{shown}" }
    }
    :note(text) => "[{element.number}] {document.text_of(text)}"
  }
}

fn caption_text(document: Document, element: Element, caption: Line) -> Text {
  text = document.text_of(caption)
  name = "{element.noun} {element.number}"
  if text.is_empty() { name } else { "{name}: {text}" }
}

fn body_text(document: Document, body: Body<Line>) -> Text? {
  text = match body {
    :empty => ""
    :text(line) => document.text_of(line)
    :verbatim(given) | :custom(given, _) => copy given
    :grid(rows) => {
      cells = rows.map(row => row.map(cell => on_one_line(document.text_of(cell))))
      unicode.format_table(cells, [])
    }
    :picture(address, description) => "[{description}: {address}]"
  }

  if text.is_empty() { none } else { copy text.trim_suffix("\n") }
}

fn underlined(title: Str, rule: Str) -> Text {
  line = on_one_line(title)
  "{line}\n{rule.repeat(unicode.display_width(line))}"
}

fn on_one_line(text: Str) -> Text { text.words().list().join(" ") }
