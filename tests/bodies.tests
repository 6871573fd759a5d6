import numbered { Body, Piece, Prose, ref }
import ./helpers { html_of, text_of }

fn with_body(body: Body<Prose>) -> Piece {
  var piece = Piece.new()
  piece.item("figure", "Terns", body, label: "terns")
  piece
}

// Returns the HTML that's inside the <figure>, with CAPTION for its caption.
fn inside_figure(body: Body<Prose>) -> Text {
  html = html_of(with_body(body))
  inside = html.trim_prefix("<figure id='terns'>").trim_suffix("</figure>\n")
  inside.replace("<figcaption><span class='number'>Figure 1</span>: Terns</figcaption>", "CAPTION")
}

test "text can hold references" {
  body: Body<Prose> = :text("This is {ref("terns")}.")
  expect text_of(with_body(body)) == "Figure 1: Terns\nThis is figure 1.\n"
  expect inside_figure(body) == "CAPTION<p>This is figure <a href='#terns'>1</a>.</p>"
}

test "verbatim text keeps its spaces" {
  body: Body<Prose> = :verbatim("\n  a < b\n")
  expect text_of(with_body(body)) == "Figure 1: Terns\n\n  a < b\n"
  expect inside_figure(body) == "CAPTION<pre><code>\n  a &lt; b\n</code></pre>"
}

test "a picture goes above its caption, and can't run a script" {
  body: Body<Prose> = :picture("tern.png", "A tern")
  expect text_of(with_body(body)) == "[A tern: tern.png]\nFigure 1: Terns\n"
  expect inside_figure(body) == "<img src='tern.png' alt='A tern'>CAPTION"
  expect inside_figure(:picture("javascript:alert(1)", "")) fails :unusable_address(_)
}

test "a picture that a page can't show stops the HTML, and not the plain text" {
  address = each(
    "data:image/svg+xml;base64,PHN2Zy8+",
    "file:///reports/tern.png",
    `figures\tern.png`,
    "plot-2027-01-06T12:30.png",
    "//example.org/tern.png",
  )

  body: Body<Prose> = :picture(address, "A tern")
  expect text_of(with_body(body)) == "[A tern: {address}]\nFigure 1: Terns\n"
  expect inside_figure(body) fails :unusable_address(refused) and refused == address
}

test "a custom body is shown as it's given" {
  body: Body<Prose> = :custom("-----", "<hr>")
  expect text_of(with_body(body)) == "-----\nFigure 1: Terns\n"
  expect inside_figure(body) == "<hr>CAPTION"
}

test "an unknown label in a body stops rendering" {
  lost: Prose = "{ref("lost")}"
  body = each(Body<Prose>.text(lost), Body<Prose>.grid([[], [lost]]))
  expect text_of(with_body(body)) fails :unknown_label("lost")
}
