// What a random document is drawn as: the steps that write it, and a style.

import numbered { Counter, Form, Numerals, Options, Parent, Sort }

pub type Level = Int where 0 <= it <= 3
pub type Kind = figure | panel | inset | plate

// Text that looks like markup, a mark or a reference.
pub table Snippet | text: Str {
  element         | "<b>bold</b>"
  script          | "</p><script>alert(1)</script>"
  comment         | "<!--"
  anchor          | `'"><a id='p' href='#nowhere'>`
  entity          | "&lt;&#60;%41"
  mark            | "[1]"
  call            | `{ref("é0")}`
}

// Part of some prose. Each u8 picks one of the document's blocks, which may come later. A `row` is
// a list of blocks of one kind that follow each other, which a plain `list` would seldom be.
pub type Fragment =
  | text(Snippet)
  | one(pick: u8, as_mark: Bool)
  | list(picks: List<u8>, form: Form)
  | row(pick: u8, extra: Level, is_backward: Bool)
  | range(from: u8, to: u8, form: Form)
  | title(pick: u8)

pub fn listed(fragment: Fragment?) -> List<Fragment> {
  if fragment is some(one) { [one] } else { [] }
}

// An item's body.
pub type Shape =
  | empty
  | text(List<Fragment>)
  | verbatim(Snippet)
  | grid(List<List<Fragment?>>)
  | picture(Snippet)
  | custom

// With no sort, a heading or a piece is ordinary, which makes that the commonest.
pub type Step =
  | heading(Level, Fragment?, Sort?)
  | item(Kind, Fragment?, Shape)
  | paragraph(List<Fragment>)
  | note(List<Fragment>)
  | drop_label
  | start_piece(Level?, Sort?)
  | end_piece

// The options that vary. Figures restart at the headings down to `figure_depth`, and each kind of
// item has its own numerals.
pub data Style {
  figure_depth: Level = 2,
  contents_depth: Level = 2,
  anchor_prefix: Snippet? = none,
  figure: Numerals = :digits,
  panel: Numerals = :digits,
  inset: Numerals = :digits,
  plate: Numerals = :digits,
}

pub fn Style.options(self) -> Options {
  within: Parent = if @figure_depth == 0 { :document } else { :section(@figure_depth) }
  counters: List<Counter> = [
    Counter("figure", "figures", within, numerals: @figure),
    Counter("panel", "panels", within: :item("figure"), numerals: @panel),
    Counter("inset", "insets", within: :item("panel"), numerals: @inset),
    Counter("plate", "plates", numerals: @plate),
  ]

  Options { counters, contents_depth: @contents_depth, anchor_prefix: @anchor_prefix?.text else "" }
}
