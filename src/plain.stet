// Renders a document as plain text.

import unicode
import ./document { Document, Element, Line }

// Blocks have a blank line between them, and paragraphs aren't wrapped.
pub fn render(document: Document) -> Text {
  document.elements.map(element => element_text(element) + "\n").join("\n")
}

fn element_text(element: Element) -> Text {
  match element.content {
    :heading(depth, title) => {
      underlined("{element.number} {line_text(title)}", if depth == 1 { "=" } else { "-" })
    }
    :paragraph(text) => line_text(text)
  }
}

fn line_text(line: Line) -> Text {
  line
    .map(run => match run {
      :words(text) => copy text
    })
    .join("")
}

fn underlined(title: Str, rule: Str) -> Text {
  line = on_one_line(title)
  "{line}\n{rule.repeat(unicode.display_width(line))}"
}

fn on_one_line(text: Str) -> Text { text.words().list().join(" ") }
