import html
import numbered { Counter, Noun, Options, Piece, Wording, cite, ref, ref_range, refs }
import ./helpers { html_of }

test "a whole document has nested contents, links and notes that lead back" {
  var report = Piece.new()
  report.heading(1, "Birds{cite("who")}")
  report.heading(2, "Terns")
  report.item("figure", "A tern", label: "tern")
  report.heading(2, "Gulls")
  report.heading(1, "Seals")
  report.paragraph("Not {ref("tern")}.{cite("who")}")
  report.note("who", "By Ann.")
  expect html_of(report) == """
    <nav class='contents' role='doc-toc'>
    <h2 >Contents</h2>
    <ul>
    <li><a href='#birds'><span class='number'>1</span> Birds</a><ul>
    <li><a href='#terns'><span class='number'>1.1</span> Terns</a></li>
    <li><a href='#gulls'><span class='number'>1.2</span> Gulls</a></li>
    </ul></li>
    <li><a href='#seals'><span class='number'>2</span> Seals</a></li>
    </ul>
    </nav>
    <h2 id='birds'><span class='number'>1</span> Birds<sup><a href='#who' role='doc-noteref'>[1]</a></sup></h2>
    <h3 id='terns'><span class='number'>1.1</span> Terns</h3>
    <figure id='tern'><figcaption><span class='number'>Figure 1.1</span>: A tern</figcaption></figure>
    <h3 id='gulls'><span class='number'>1.2</span> Gulls</h3>
    <h2 id='seals'><span class='number'>2</span> Seals</h2>
    <p id='p-2'>Not figure <a href='#tern'>1.1</a>.<sup><a href='#who' role='doc-noteref'>[1]</a></sup></p>
    <section class='notes' role='doc-endnotes'>
    <h2 >Notes</h2>
    <p id='who'><span class='number'>[1]</span> By Ann. <a href='#birds' role='doc-backlink'>↑</a></p>
    </section>

    """
}

test "a heading that's too deep for HTML keeps its rank for screen readers" {
  var report = Piece.new()
  for level in 1..=7 { report.heading(level, "Deep") }
  html = numbered.to_html(numbered.assemble(report), top_rank: 1).into_text()
  for rank in 1..=6 { expect html.contains("<h{rank} id='deep") }
  expect html.contains("<h6 id='deep-7' aria-level='7'>")
}

test "the titles of the contents and the notes have the top rank" {
  var report = Piece.new()
  report.heading(1, "Birds{cite("who")}")
  report.note("who", "By Ann.")
  html = numbered.to_html(numbered.assemble(report), top_rank: 4).into_text()
  expect html.contains(">Contents</h4>") and html.contains(">Notes</h4>")
}

test "a reference to a paragraph leads to it, and not to its heading" {
  var report = Piece.new()
  report.heading(1, "Birds")
  report.paragraph("{ref("here")}", label: "here")
  expect html_of(report, Options { contents_depth: 0 })
    .contains("<p id='here'>section <a href='#here'>1</a></p>")
}

test "a note that's only in the middle of a range is still shown" {
  var report = Piece.new()
  report.paragraph("{refs(["a", "b", "c"])}")
  for label in ["a", "b", "c"] { report.note(label, "Text") }
  expect html_of(report).contains("<p id='b'><span class='number'>[2]</span> Text</p>")
}

test "text and labels can't become markup" {
  attack = `'"><script>&`
  var report = Piece.new()
  report.heading(1, "{attack}", label: attack)
  report.item("table", "{attack}{ref(attack)}{cite("n")}")
  report.note("n", "{attack}")
  html = html_of(report, Options { anchor_prefix: attack })
  expect not html.contains("<script") and html.contains("&lt;script&gt;&amp;")
}

test "an empty document is empty" { expect html_of(Piece.new()) == "" }

test "an item with no caption has no colon" {
  var report = Piece.new()
  report.item("figure", "")
  expect html_of(report).contains("Figure 1</span></figcaption>")
}

test "a note leads back to the body, even if an earlier note cites it too" {
  var report = Piece.new()
  report.note("a", "A{cite("b")}{cite("c")}")
  report.note("b", "B{cite("c")}")
  report.note("c", "C")
  report.paragraph("{cite("a")}", label: "first")
  report.paragraph("{cite("b")}", label: "second")
  html = html_of(report)
  expect html.contains("[3]</a></sup> <a href='#first' role='doc-backlink'>↑</a></p>\n<p id='b'>")
  expect html.contains("[3]</a></sup> <a href='#second' role='doc-backlink'>↑</a></p>\n<p id='c'>")
  expect html.contains("C <a href='#a' role='doc-backlink'>")
}

// Puts the text everywhere that an author or a program can, and returns each tag with the names of
// its attributes.
fn tags_with(text: Str, address: Str) -> List<Text> {
  var report = Piece.new()
  report.heading(1, "{text}", label: "1{text}")
  report.paragraph("{text}{refs(["1{text}", "2{text}", "3{text}"])}{cite("4{text}")}")
  report.item(text, "{text}", :text("{text}"), label: "2{text}")
  report.item(text, "", :verbatim(text))
  report.item(text, "", :grid([["{text}"], ["{text}"]]))
  report.item(text, "", :picture(address, text), label: "3{text}")
  report.heading(1, "{text}", sort: :unnumbered)
  report.heading(1, "{text}", sort: :appendix)
  report.note("4{text}", "{text}{ref_range("2{text}", "3{text}")}{ref("4{text}")}")

  options = Options {
    counters: [Counter(text, text)],
    anchor_prefix: text,
    wording: Wording {
      section: Noun { one: "1{text}", many: text },
      appendix: Noun { one: text, many: text },
      note: Noun { one: "2{text}", many: text },
      contents_title: text,
      notes_title: text,
      and_word: "1{text}",
      to_word: "2{text}",
    },
  }

  var tags = List<Text>()
  for token in html.tokens(html_of(report, options)) {
    match token {
      :start(tag) => tags.push("{tag.name} {tag.attributes.map(pair => pair.0)}")
      :end(name) => tags.push("/{name}")
      :comment(_) => tags.push("comment")
      :text(_) => {}
    }
  }

  tags
}

test "no text changes the page's tags, wherever it's put" (before: Text, after: Text) {
  attack = each("", "<b>", "' id='", `" id="`, "</code></pre>", "<!--")
  text = "{before}{attack}{after}"

  // Text that's refused as an address still has to be tried everywhere else.
  tags = tags_with(text, address: text) catch :unusable_address(_) { tags_with(text, "plain") }
  expect tags == tags_with("plain", "plain")
}
