// Renders a document as HTML.

import markup
import ./content { Body }
import ./document { Document, Element, Entry }
import ./line { Line }
import ./problem { Problem }
import ./titles { line_counts_as_empty }

// The N of an <hN> tag.
pub type Rank = Int where 1 <= it <= 6

pub fn render(document: Document, top_rank: Rank) -> Html fails Problem {
  blocks = document.elements.filter_map(element => block_html(document, element, top_rank))
  "{contents_html(document, top_rank)}{blocks}{notes_html(document, top_rank)}"
}

// This is none for a note, which is shown at the end.
fn block_html(document: Document, element: Element, top_rank: Rank) -> Html? fails Problem {
  id = element.anchor
  html: Html = match element.content {
    :heading(depth, title, _) => {
      text = title_html(document, element, title)
      heading_html(top_rank + depth - 1, id, text)
    }
    :paragraph(text) => "<p id='{id}'>{line_html(document, text)}</p>\n"
    :item(_, caption, body) => {
      text: Html = "<figcaption>{title_html(document, element, caption)}</figcaption>"
      shown = body_html(document, body)
      both: Html = if body.is_above_caption() { "{shown}{text}" } else { "{text}{shown}" }
      "<figure id='{id}'>{both}</figure>\n"
    }
    :note(_) => return none
  }

  html
}

fn title_html(document: Document, element: Element, title: Line) -> Html {
  Element { noun, number, .. } = element
  match titles.layout(element, is_empty: () => line_counts_as_empty(title)) {
    :title_alone => line_html(document, title)
    :number_and_title => "<span class='number'>{number}</span> {line_html(document, title)}"
    :name_alone => "<span class='number'>{noun} {number}</span>"
    :name_colon_title => "<span class='number'>{noun} {number}</span>: {line_html(document, title)}"
  }
}

// HTML has only six ranks, but a screen reader can be told of more.
fn heading_html(rank: Int, id: Str?, text: Html) -> Html {
  match rank {
    1 => "<h1 id='{id}'>{text}</h1>\n"
    2 => "<h2 id='{id}'>{text}</h2>\n"
    3 => "<h3 id='{id}'>{text}</h3>\n"
    4 => "<h4 id='{id}'>{text}</h4>\n"
    5 => "<h5 id='{id}'>{text}</h5>\n"
    6 => "<h6 id='{id}'>{text}</h6>\n"
    else => "<h6 id='{id}' aria-level='{rank}'>{text}</h6>\n"
  }
}

fn body_html(document: Document, body: Body<Line>) -> Html fails Problem {
  match body {
    :empty => ""
    :text(line) => "<p>{line_html(document, line)}</p>"
    :verbatim(text) => "<pre><code>{text}</code></pre>"
    :grid(rows) => grid_html(document, rows)
    :picture(address, description) => picture_html(address, description)
    :custom(_, html) => html
  }
}

// Html silently puts about:invalid in place of an address that it doesn't trust. This looks for
// that, since `safe_href` and `Url.picture` would also refuse some addresses that Html accepts.
fn picture_html(address: Str, description: Str) -> Html fails Problem {
  html: Html = "<img src='{address}' alt='{description}'>"
  if html.text().contains("src='about:invalid'") { fail :unusable_address(address) }
  html
}

fn grid_html(document: Document, rows: [List<Line>]) -> Html {
  var shown = List<Html>()
  for at, row in rows {
    var cells = List<Html>()
    for cell in row {
      text = line_html(document, cell)
      cells.push(if at == 0 { "<th scope='col'>{text}</th>" } else { "<td>{text}</td>" })
    }

    shown.push("<tr>{cells}</tr>\n")
  }

  "<table>\n{shown}</table>"
}

fn line_html(document: Document, line: Line) -> Html {
  var parts = List<Html>()
  for run in line {
    match run {
      :words(words) => parts.push("{words}")
      :link(at) => {
        target = document.elements[at]
        parts.push("<a href='#{target.anchor}'>{target.number}</a>")
      }
      :mark(at) => {
        note = document.elements[at]
        parts.push("<sup><a href='#{note.anchor}' role='doc-noteref'>[{note.number}]</a></sup>")
      }
      :title(at) => {
        parts.push("<a href='#{document.elements[at].anchor}'>{document.text_of([run])}</a>")
      }
    }
  }

  "{parts}"
}

fn contents_html(document: Document, rank: Rank) -> Html {
  entries = document.contents()
  if entries.is_empty() { return "" }

  title = heading_html(rank, none, "{document.options.wording.contents_title}")
  "<nav class='contents' role='doc-toc'>\n{title}{nested_list(document, entries)}\n</nav>\n"
}

// This goes from the last entry to the first, so that each one's children are ready when it's
// reached. `waiting` has the list items at each depth whose parent hasn't been, last first.
// Each level copies those below it, since a package can't write a start tag without its end tag.
fn nested_list(document: Document, entries: [Entry]) -> Html {
  var waiting = Map<Int, List<Html>>()
  for entry in reverse entries {
    children = list_html(waiting.swap_remove(entry.depth + 1) else [])
    heading = document.elements[entry.at]
    text = title_html(document, heading, [:words(entry.title)])
    link: Html = "<a href='#{heading.anchor}'>{text}</a>"
    waiting.get_or_insert(entry.depth, []).push("<li>{link}{children}</li>\n")
  }

  list_html(waiting[1])
}

fn list_html(last_first: [Html]) -> Html {
  if last_first.is_empty() { "" } else { "<ul>\n{last_first.reversed()}</ul>" }
}

fn notes_html(document: Document, rank: Rank) -> Html {
  if document.notes.is_empty() { return "" }

  sources = first_links(document)
  var notes = List<Html>()
  for at in document.notes {
    note = document.elements[at]
    :note(text) = note.content else panic("a document's notes are notes")
    number: Html = "<span class='number'>[{note.number}]</span>"

    // Nothing links to a note that's only mentioned in the middle of a range.
    back: Html = match sources.get(at) {
      some(source) => " <a href='#{document.elements[source].anchor}' role='doc-backlink'>↑</a>"
      none => ""
    }

    notes.push("<p id='{note.anchor}'>{number} {line_html(document, text)}{back}</p>\n")
  }

  title = heading_html(rank, none, "{document.options.wording.notes_title}")
  "<section class='notes' role='doc-endnotes'>\n{title}{notes}</section>\n"
}

// For each element that's linked to, this returns the first one that a reader meets the link in.
fn first_links(document: Document) -> Map<Size, Size> {
  var reading_order = List<Size>()
  for at, element in document.elements {
    if element.content is not :note(_) { reading_order.push(at) }
  }

  var sources = Map<Size, Size>()
  for source in reading_order + document.notes {
    for run in document.elements[source].content.words().flat_map(line => line) {
      if run is :link(target) | :mark(target) { _ = sources.get_or_insert(target, source) }
    }
  }

  sources
}
