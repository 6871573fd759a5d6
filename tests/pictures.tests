// Draws pictures' addresses, and reads them back from the page.

import html
import numbered { Piece }
import ./helpers { html_of }

// Returns the address that a browser would load the picture from.
fn loaded_from(address: Str) -> Text {
  var piece = Piece.new()
  piece.item("figure", "", :picture(address, ""))
  for token in html.tokens(html_of(piece)) {
    if token is :start(tag) and tag.get("src") is some(source) { return source }
  }

  panic("a picture has an address")
}

// A browser ignores whitespace around an address, and takes a space in one for %20. It reads a NUL
// anywhere in an attribute as U+FFFD.
fn as_requested(address: Str) -> Text {
  address.trim().replace(" ", "%20").replace("\u{0}", "\u{FFFD}")
}

test "a page is never made with a picture's address changed" (middle: Text) {
  start =
    each("", "./", "//", `C:\`, "https://", "file:///", "data:image/png;base64,", "data:image/")
  address = "{start}{middle}{each("", ".png", ":30.png", `\tern.png`)}"
  source = loaded_from(address) catch :unusable_address(_) { return }
  expect as_requested(source) == as_requested(address)
}

test "an ordinary address is accepted, whatever the file is called" (name: Text) {
  folder = each("", "../figures/", "/", "./12:30 é ", "https://example.org/", "http://[::1]:8/?")
  address = "{folder}{name.percent_encode()}.png"
  expect as_requested(loaded_from(address)) == as_requested(address)
}

test "a description can't get its picture refused" {
  var piece = Piece.new()
  piece.item("figure", "", :picture("tern.png", "<img src='about:invalid'>"))
  expect numbered.to_html(numbered.assemble(piece)) succeeds
}

test "a picture can be written out in its address, on one line or several" {
  address = "data:image/{each("png", "jpeg", "gif", "webp")};base64,AAAA{each("", "\n")}AA=="
  expect loaded_from(address) == address
}
