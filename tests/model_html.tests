// Reads the HTML of random documents back, as a browser would.

import html
import markup
import numbered
import ./helpers { html_of }
import ./model/build { build }
import ./model/expected { Filling, Model }
import ./model/notes { closing_marks }
import ./model/steps { Step, Style }
import ./model/wording { Seen, seen_in, title_of, with_capital, words_of }

test "in the HTML, ids are unique and each link shows its target's number or title" (
  steps: List<Step>,
  style: Style,
) {
  (model, piece) = build(steps, style)
  document = numbered.assemble(piece, style.options())
  tokens = html.tokens(numbered.to_html(document).text())

  // A paragraph doesn't show its number, so that comes from the model.
  var shown = Map<Text, Text>(), unnumbered = Set<Text>(), titles = Map<Text, Text>()
  for at, token in tokens {
    if token is :start(tag) and tag.get("id") is some(id) {
      expect not shown.has(id)
      shown[id] = number_after(tokens[at..])
    }
  }

  for at, block in model.blocks {
    anchor = document.elements[at].anchor
    if block.label is some(name) { expect document.find(name)?.anchor == anchor }
    if block.step is :paragraph(_) { shown[anchor] = block.number.text }
    if block.step is :heading(..) | :item(..) { titles[anchor] = title_of(model, at) }
    if block.sort is :unnumbered {
      expect shown.has(anchor) and unnumbered.add(anchor)
    } else {
      expect shown.get(anchor) == block.number.text
    }
  }

  for at, token in tokens {
    if token is :start(tag) and tag.get("href") is some(href) {
      target = shown.get(href[1..].percent_decode() else "")
      expect target is not none
      if tag.get("role") == "doc-backlink" { continue }
      if tokens[at - 1] is :text(before) and before.ends_with("§") {
        // The model puts that sign before each reference to a title, and nowhere else.
        expect tokens[at + 1] is :text(title) and titles.get(id_in(href)) == title
      } else if unnumbered.has(id_in(href)) {
        // Otherwise only the contents list links to one, and shows its title, which the model
        // starts with "x".
        expect tokens[at - 1] is :start(item) and item.name == "li"
        expect tokens[at + 1] is :text(title) and title.starts_with("x")
      } else {
        expect target == number_after(tokens[at..])
      }
    }
  }
}

// Returns the number in the first text, such as the 2.1 in "Figure 2.1" or the 3 in "[3]".
fn number_after(tokens: [html.Token]) -> Text {
  some(:text(text)) = tokens.first_where(token => token is :text(_)) else return ""
  copy (text.words().last() else "").trim_chars(ascii_set("[]"))
}

fn tokens_of(piece: numbered.Piece, style: Style) -> List<html.Token> {
  html.tokens(html_of(piece, style.options()))
}

fn id_in(href: Str) -> Text { href.strip_prefix("#")?.percent_decode() else "" }

fn ids_in(tokens: [html.Token]) -> List<Text> {
  var ids = List<Text>()
  for token in tokens {
    if token is :start(tag) and tag.get("id") is some(id) { ids.push(id) }
  }

  ids
}

// Returns a line for each block and each entry of the contents, with its tag and its text. A link
// is written «2|text», where 2 is how many ids come before the one that it leads to.
fn transcript(tokens: [html.Token]) -> List<Text> {
  ids = ids_in(tokens)
  var text = "", nesting = 0
  for token in tokens {
    match token {
      :start(tag) => match tag.name {
        "a" => text.add("«{ids.find(id_in(tag.get("href") else "")) else -1}|")
        "ul" => nesting += 1
        "li" => text.add("\nli{nesting} ")
        "img" => text.add("<img>{tag.get("alt") else ""}")
        "span" | "sup" | "nav" | "section" => {}
        _ if tag.get("aria-level") is some(rank) => text.add("\nh{rank} ")
        _ if tag.get("id") is not none or tag.name == "h2" => text.add("\n{tag.name} ")
        else => text.add("<{tag.name}>")
      }
      :end(name) => {
        if name == "a" { text.add("»") }
        if name == "ul" { nesting -= 1 }
      }
      :text(words) => text.add(words.replace("\n", ""))
      :comment(_) => text.add("<comment>")
    }
  }

  text.lines()[1..].map(line => copy line)
}

// The model's blocks are followed by one more paragraph, which has the position after theirs.
fn places(model: Model) -> List<Int> {
  var order = model.reading_order()
  order.insert(order.size - model.notes.size, model.blocks.size)
  order
}

fn link_to(model: Model, at: Int, text: Str) -> Text {
  "«{places(model).find(at) else panic("every block is shown")}|{text}»"
}

fn with_links(model: Model, seen: [Seen]) -> Text {
  seen
    .map(part => match part {
      :words(words) => copy words
      :link(at) => link_to(model, at, model.blocks[at].number.text)
      :mark(at) => link_to(model, at, "[{model.blocks[at].number.text}]")
      :title(at) => link_to(model, at, title_of(model, at))
    })
    .join("")
}

fn expected_transcript(model: Model) -> List<Text> {
  var lines = List<Text>()
  for at, block in model.blocks {
    if not 1 <= block.depth <= model.style.contents_depth { continue }
    if lines.is_empty() { lines.push("h2 Contents") }
    title = "{block.before_title()}{words_of(model, block.phrases, with_marks: false)}"
    lines.push("li{block.depth} {link_to(model, at, title)}")
  }

  for at in places(model) {
    if at == model.notes.first() { lines.push("h2 Notes") }
    lines.push(expected_line(model, at))
  }

  lines
}

fn closing(model: Model) -> List<Seen> {
  [Seen.words("end")] + closing_marks(model).map(at => Seen.mark(at))
}

fn expected_line(model: Model, at: Int) -> Text {
  block = model.blocks.get(at) else return "p {with_links(model, closing(model))}"
  number = block.number.text
  words = with_links(model, seen_in(model, block.phrases))
  match block.step {
    :heading(..) => "h{block.depth + 1} {block.before_title()}{words}"
    :item(..) => {
      caption = "<figcaption>{with_capital(block.noun)} {number}: {words}"
      "figure {figure(model, caption, block.body)}"
    }
    :note(_) => "p [{number}] {words}{link_back(model, at)}"
    else => "p {words}"
  }
}

fn figure(model: Model, caption: Str, body: Filling) -> Text {
  match body {
    :empty => caption
    :text(phrases) => "{caption}<p>{with_links(model, seen_in(model, phrases))}"
    :verbatim(snippet) => "{caption}<pre><code>{snippet.text}"
    :grid(rows) => {
      var text = "{caption}<table>"
      for at, row in rows {
        text.add("<tr>")
        for cell in row {
          text.add(if at == 0 { "<th>" } else { "<td>" })
          text.add(with_links(model, seen_in(model, cell)))
        }
      }

      text
    }
    :picture(snippet) => "<img>{snippet.text}{caption}"
    :custom => "<hr>{caption}"
  }
}

// A note leads back to the first place on the page that links to it, if there is one.
fn link_back(model: Model, note: Int) -> Text {
  for at in places(model) {
    seen = if at < model.blocks.size {
      seen_in(model, model.blocks[at].all_phrases())
    } else {
      closing(model)
    }

    if seen.has(:link(note)) or seen.has(:mark(note)) { return " {link_to(model, at, "↑")}" }
  }

  ""
}

test "the HTML has the text and the links that the model expects" (
  steps: List<Step>,
  style: Style,
) {
  (model, piece) = build(steps, style)
  expect transcript(tokens_of(piece, style)) == expected_transcript(model)
}

// This looks only at the page, so it doesn't share the model's idea of a mention.
test "going down the page, a reader never meets a note's number early" (
  steps: List<Step>,
  style: Style,
) {
  (_, piece) = build(steps, style)
  lines = transcript(tokens_of(piece, style))
  notes = lines[(lines.find("h2 Notes") else return) + 1..]
  for at, note in notes { expect note.starts_with("p [{at + 1}] ") }

  // The notes have the last ids. A range, as in "notes 1 to 3", takes in those between its ends.
  first_note =
    lines.count(line => not line.starts_with("li") and line != "h2 Contents") - notes.size - 1
  parts = lines.join("").split_text("«").list()
  var highest = 0
  for at in 1..parts.size {
    (place, rest) = parts[at].cut('|')
    number = (place.to_int() else panic("a link has a place")) - first_note + 1
    if number < 1 or rest?.starts_with("↑") == true { continue }
    expect number <= highest + 1 or parts[at - 1].ends_with("» to ")
    highest = max(highest, number)
  }

  expect highest == notes.size
}

test "ids stay unique when a custom body has those that the elements would get" (
  steps: List<Step>,
  style: Style,
) {
  (_, whole) = build(steps, style)
  var piece = whole

  // The second drawing takes the anchors that the elements fall back on.
  for _ in 0..2 {
    var shapes = List<Html>()
    for element in numbered.assemble(piece, style.options()).elements {
      shapes.push("<g id=\"{element.anchor}\"></g>")
    }

    piece.item("plate", "", :custom("", "<svg>{shapes}</svg>"))
  }

  ids = ids_in(tokens_of(piece, style))
  expect Set.of(ids).size == ids.size
}

test "every tag is closed, innermost first" (steps: List<Step>, style: Style) {
  (_, piece) = build(steps, style)
  var open = List<Text>()
  for token in tokens_of(piece, style) {
    if token is :start(tag) and not html.is_void(tag.name) { open.push(tag.name) }
    if token is :end(name) { expect open.pop() == name }
  }

  expect open.is_empty()
}
