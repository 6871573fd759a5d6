// Assembles a report from four pieces, none of which knows its own numbers. It prints plain text,
// or a web page if it's given --html.

import markup
import numbered { Counter, Options, Piece, Prose, cite, ref, ref_title, refs }

fn summary() -> Piece {
  var piece = Piece.new()
  piece.heading(1, "Summary", label: "summary", sort: :unnumbered)
  piece.paragraph("Terns are back on both islands ({refs(["counts", "trend"])}).{cite("wardens")}")
  piece.paragraph("{refs(["boats", "drones", "nests"], :capital)} say how we counted them.")
  piece.paragraph("{ref("raw", :capital)} has the raw counts, by site in {ref("sites")}.")
  piece
}

// Its author started at level 3, which makes no difference.
fn methods() -> Piece {
  var piece = Piece.new()
  piece.heading(3, "Methods")
  piece.heading(4, "From boats", label: "boats")
  piece.paragraph("We circled each island twice.{cite("fog")}")
  piece.heading(4, "From the air", label: "drones")
  piece.paragraph("A drone covered the cliffs that {ref("boats")} leaves out.")
  piece.heading(4, "On foot", label: "nests")
  piece.paragraph("Wardens marked each nest.{cite("wardens")}")
  piece.note("fog", "Fog cut one trip short, so {ref("counts")} may be low.")
  piece.note("wardens", "All of the wardens were volunteers.")
  piece
}

fn results() -> Piece {
  var piece = Piece.new()
  piece.heading(1, "Terns")
  rows: List<List<Prose>> = [["Island", "Pairs"], ["North", "412"], ["South", "97{cite("fog")}"]]
  piece.item("table", "Breeding pairs", :grid(rows), label: "counts")
  piece.item("figure", "Pairs by year", label: "trend")
  piece.item("panel", "North", :verbatim("2025 ###\n2026 ########"), label: "north")
  piece.item("panel", "South", :verbatim("2025 #\n2026 ##"))
  piece.paragraph("{ref("north", :capital)} shows the sharper rise.")
  piece.paragraph("The {ref_title("summary")} rests on {ref("trend")} ({ref_title("trend")}).")
  piece
}

// Its author wrote ordinary sections, and the report makes appendices of them.
fn back_matter() -> Piece {
  var piece = Piece.new()
  piece.heading(1, "Raw counts", label: "raw")
  piece.heading(2, "By site")
  rows: List<List<Prose>> = [["Site", "Nests"], ["North cliff", "412"], ["South beach", "97"]]
  piece.item("table", "Nests at each site", :grid(rows), label: "sites")
  piece.heading(1, "Survey form")
  piece.paragraph("Wardens filled in one form for each site in {ref("sites")}.")
  piece
}

fn main() {
  var report = Piece.new()
  report.include(summary())
  report.include(methods())
  report.heading(1, "Results")
  report.include(results())  // This goes under "Results".
  report.include(back_matter(), level: 1, sort: :appendix)

  var options = Options {}
  options.counters.push(Counter("panel", "panels", within: :item("figure"), numerals: :letters))
  document = numbered.assemble(report, options)

  if Env.args().any(argument => argument == "--html") {
    title = "Seabird survey"
    page: Html = """
      <!doctype html><html lang='en'><meta charset='utf-8'><title>{title}</title>
      <style>
        body \{ max-width: 40em; margin: auto; font: 1em/1.5 serif }
        .contents ul \{ list-style: none }
        sup \{ line-height: 0 }
        th \{ text-align: start }
      </style>
      <h1>{title}</h1>
      {numbered.to_html(document)}</html>
      """
    Console.print(page.text())
  } else {
    Console.print(numbered.to_text(document).trim_end())
  }
}
