import html
import numbered { Piece, Prose, cite, ref, ref_range, ref_title }
import ./helpers { contents_of, html_of, reading_of, text_of, verdict }

fn survey(title: Prose) -> Piece {
  var piece = Piece.new()
  piece.heading(1, title, label: "boats")
  piece.item("figure", "The drone's route", label: "route")
  piece
}

// It ends in the appendix. `in_abstract` and `in_methods` are paragraphs under those headings.
fn report(boats: Prose = "Boats", in_abstract: Prose = "", in_methods: Prose = "") -> Piece {
  var piece = Piece.new()
  piece.heading(1, "Abstract", label: "abs", sort: :unnumbered)
  piece.paragraph(in_abstract)
  piece.heading(1, "Methods")
  piece.paragraph(in_methods)
  piece.include(survey(boats))
  piece.heading(1, "Raw counts", label: "raw", sort: :appendix)
  piece
}

test "a reference shows the title of any sort of heading, earlier or later, and links to it" {
  see: Prose = "See {ref_title("abs")}, {ref_title("boats")} and {ref_title("raw")}."
  expect text_of(report(in_methods: see)).contains("\nSee Abstract, Boats and Raw counts.\n")
  expect html_of(report(in_methods: see)).contains(
    "See <a href='#abs'>Abstract</a>, <a href='#boats'>Boats</a> and <a href='#raw'>Raw counts</a>."
  )
  expect text_of(report("From boats", in_methods: see))
    .contains("\nSee Abstract, From boats and Raw counts.\n")
}

test "an item's title is its caption" {
  piece = report(in_abstract: "{ref("route")} ({ref_title("route")})")
  expect text_of(piece).contains("\nfigure 1.1 (The drone's route)\n")
  expect html_of(piece)
    .contains("figure <a href='#route'>1.1</a> (<a href='#route'>The drone&#39;s route</a>)")
}

test "a title can be shown in a caption, a cell and a note" {
  var piece = report(in_methods: "{cite("n")}")
  piece.item("table", "Totals for the {ref_title("abs")}", :grid([["{ref_title("boats")}"]]))
  piece.note("n", "As in {ref_title("raw")}.")
  expect text_of(piece).contains("\nTable A.1: Totals for the Abstract\nBoats\n")
  expect text_of(piece).ends_with("\n[1] As in Raw counts.\n")
}

test "a title can be shown in a heading, whose entry in the contents is still one link" {
  piece = report("Beyond the {ref_title("abs")}")
  expect contents_of(piece).has("  1.1 Beyond the Abstract")
  expect html_of(piece).contains("1.1</span> Beyond the Abstract</a></li>")
  expect html_of(piece).contains("1.1</span> Beyond the <a href='#abs'>Abstract</a></h3>")
}

test "the references in a title are put into words, and only the whole is a link" {
  var piece = report(in_abstract: "{ref_title("nests")}")
  piece.item("table", "Nests counted in {ref("boats")}", label: "nests")
  expect text_of(piece).contains("\nNests counted in section 1.1\n")
  expect html_of(piece).contains("><a href='#nests'>Nests counted in section 1.1</a></p>")
}

test "a title can show other titles, even the same one by two routes" {
  var piece = report("{ref_title("abs")} and {ref_title("raw")}", "({ref_title("both")})")
  piece.item("table", "{ref_title("boats")}, or {ref_title("raw")}", label: "both")
  expect text_of(piece).contains("\n(Abstract and Raw counts, or Raw counts)\n")
}

test "a title never becomes markup" {
  title = "seals & <b>pups</b>"
  piece = report("{title}", in_abstract: "{ref_title("boats")}")
  expect text_of(piece).contains("\n\n{title}\n\n")

  tokens = html.tokens(html_of(piece))
  expect tokens.all(token => not (token is :start(tag) and tag.name == "b"))
  link = tokens.find_last_where(token => token is :start(tag) and tag.get("href") == "#boats")
    else panic("there's a link")
  expect tokens[link + 1] is :text(words) and words == title
}

test "a title is put on one line, and is otherwise as it was written" {
  written: Prose = " iPads,\n\n\tdrones\u{a0}and  BOATS "
  var piece = report(written)
  piece.item("table", written, label: "kit")
  expect reading_of(piece, "{ref_title(each("boats", "kit"))}") == "iPads, drones\u{a0}and BOATS"
}

test "showing a title repeats no mark, and changes no note's number or way back" {
  var piece =
    report("Boats{cite("b")} in {ref("c")}", "({ref_title("boats")})", in_methods: "{cite("a")}")
  for label in ["c", "b", "a"] { piece.note(label, "{label}") }
  expect text_of(piece).contains("\n(Boats in note 3)\n")
  expect text_of(piece).ends_with("[1] a\n[2] b\n[3] c\n")
  expect html_of(piece).count("<a href='#boats' role='doc-backlink'>") == 2
}

test "a caption keeps its mark and its line break, and a reference to its title has neither" {
  var piece = Piece.new()
  piece.heading(1, "Terns")
  piece.item("table", "Nests{cite("n")}\nby site", label: "nests")
  piece.paragraph("({ref_title("nests")})")
  piece.note("n", "Words")
  expect text_of(piece).contains("\nTable 1.1: Nests[1]\nby site\n\n(Nests by site)\n")
  expect html_of(piece).contains("(<a href='#nests'>Nests by site</a>)")
  expect html_of(piece).contains("Words <a href='#nests' role='doc-backlink'>")
}

test "another format can get a title's words and its target" {
  var piece = report()
  piece.paragraph(Prose.of([ref_title("route")]), label: "here")
  document = numbered.assemble(piece)
  some(:paragraph([:title(at)])) = document.find("here")?.content else panic("it's one run")
  expect document.text_of([:title(at)]) == "The drone's route"
  expect document.elements[at].anchor == document.find("route")?.anchor
}

test "a paragraph has no title" {
  var piece = report()
  piece.paragraph("Words{ref_title("remark")}", label: "remark")
  expect verdict(piece) == `the label "remark" has no title to show`
  expect numbered.assemble(piece) fails :no_title("remark")
}

test "a note has no title, whether or not it's cited" {
  var piece = report()
  piece.note("n", "Words")
  if each(true, false) { piece.paragraph("{cite("n")}") }
  expect reading_of(piece, "{ref_title("n")}") fails :no_title("n")
}

test "asking for a note's title is no mention of it, so it can't make a range too early" {
  var piece = report(in_abstract: "{cite("a")}")
  piece.note("a", "{cite("b")}")
  piece.note("b", "{cite("c")}{cite("d")}")
  piece.note("c", "")
  piece.note("d", "{ref_range("b", "c")}")
  expect reading_of(piece, "{ref_title("d")}") fails :no_title("d")
}

test "a title that has no words can't be shown" {
  blank: Prose = "{each("", " ", "\t\n", "\u{a0}\u{3000}", "\u{200b}")}"
  mark: Prose = if each(true, false) { "{cite("n")}" } else { "" }
  var piece = report("{blank}{mark}", in_abstract: "{cite("n")}")
  piece.note("n", "Words")
  piece.item("figure", "{blank}{mark}", :text("Words"), label: "bare")
  expect numbered.assemble(piece) succeeds
  expect reading_of(piece, "{ref_title("boats")}") fails :no_title("boats")
  expect reading_of(piece, "{ref_title("bare")}") fails :no_title("bare")
}

test "if a title shows one that's missing, the problem names that one" {
  var piece = report("{ref_title("bare")}", in_abstract: "{ref_title("boats")}")
  piece.item("figure", "", label: "bare")
  expect numbered.assemble(piece) fails :no_title("bare")
}

test "a title needs a declared label, and gives an unnumbered heading no number to refer to" {
  expect reading_of(report(), "{ref_title("Abs")}") fails :unknown_label("Abs")
  expect reading_of(report(), "{ref_title("abs")}{ref("abs")}") fails :unnumbered_heading("abs")
}

test "a title can't contain itself" {
  expect verdict(report("On {ref_title("boats")}"))
    == `the title of "boats" refers back to itself, so it would never end`
}

test "the problem names a title that's on the circle, and not one that leads to it" {
  var piece = report("{ref_title("a")}", in_abstract: "{ref_title("boats")}")
  piece.item("figure", "{ref_title("abs")}{ref_title("b")}", label: "a")
  piece.heading(1, "{ref_title("a")}", label: "b")
  expect numbered.assemble(piece) fails :circular_title("a")
}

test "a title can have its own number, and an item's body can show the item's title" {
  var piece = report()
  piece.item("table", "This is {ref("t")}", :text("{ref_title("t")}!"), label: "t")
  expect text_of(piece).ends_with("Table A.1: This is table A.1\nThis is table A.1!\n")
}
