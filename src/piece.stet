// A piece of a document, which is written without knowing where it will be put.

import ./content { Body, Content, Depth, Sort }
import ./prose { Prose, Span, into_spans, labels_in_span, mentions_in_span }

pub data Block { label: Text?, content: Content<Prose> }

// All of its spans, in the order that they're read.
internal fn Block.spans(self) -> List<Span> {
  claim result == spans_in(self)

  words = @content.words()
  if @content is :item(_, caption, :grid(rows)) {
    proof flat_map_join([caption], rows.flat_map(row => row), prose => prose.spans)
    proof cells_are_read_by_row(rows)
  }

  into_spans(words)
}

// The labels that its spans use, in the order that they're read.
internal fn Block.used_labels(self) -> List<Text> {
  claim result == labels_in(self)

  @spans().flat_map(span => span.labels())
}

// Those of them that it mentions.
internal fn Block.mentions(self) -> List<Text> {
  claim result == mentions_in(self)

  @spans().flat_map(span => span.mentions())
}

internal fn Block.is_note(self) -> Bool { @content is :note(_) }

// The label of a block that can't be without one.
internal fn Block.known_label(self) -> Text {
  @label else panic("a note has a label, and so does the target of a reference")
}

// A section that a heading could go under. `level` is as the author wrote it, and `is_own` is false
// if the heading came from a piece that was included at that level.
data Section { level: Int, is_own: Bool }

pub type Piece {
  pub readonly blocks: List<Block> = [],
  // The sections that the next heading could go under, outermost first.
  open: List<Section> = [],
}
  claim skips_no_depth(@blocks)
  claim are_notes_labelled(@blocks)
  claim @open.size <= last_depth(@blocks)

pub fn Piece.new() -> Piece { Piece {} }

// Starts a section, under the nearest earlier heading that has a smaller level. Only the order of
// the levels matters, so a piece can start at any level and leave gaps.
pub fn Piece.heading(
  edit self,
  level: Int,
  take title: Prose,
  label: Str? = none,
  sort: Sort = :ordinary,
) {
  depth = start_section(edit @open, Section { level, is_own: true })
  @blocks.push(Block { label, content: :heading(depth, title, sort) })
}

// A reference to a paragraph's label shows the number of the section that it ends up in.
pub fn Piece.paragraph(edit self, take text: Prose, label: Str? = none) {
  @blocks.push(Block { label, content: :paragraph(text) })
}

// Adds a captioned item, such as a "figure". The options need a counter for its kind.
pub fn Piece.item(
  edit self,
  kind: Str,
  take caption: Prose,
  take body: Body<Prose> = :empty,
  label: Str? = none,
) {
  @blocks.push(Block { label, content: :item(kind, caption, body) })
}

// Declares a footnote, which any piece can cite. Where it's declared makes no difference.
pub fn Piece.note(edit self, label: Str, take text: Prose) {
  @blocks.push(Block { label, content: :note(text) })
}

// Adds a piece under the latest heading that this one wrote itself and whose section hasn't ended,
// or at the top if there's none. With a `level`, the piece's top headings go where headings of that
// level would. With a `sort`, all of its headings become unnumbered, or its top ones become
// appendices unless they're unnumbered.
pub fn Piece.include(edit self, piece: Piece, level: Int? = none, sort: Sort = :ordinary) {
  shift = if not piece.blocks.any(block => block.content is :heading(..)) {
    // Only a heading starts or ends a section.
    @open.size
  } else if level is some(top) {
    // The piece stands for a heading of this level, so what follows at a deeper one goes under it.
    start_section(edit @open, Section { level: top, is_own: false }) - 1
  } else {
    // No section is recorded, since there's no level for a later one to be deeper than. So nothing
    // can go under this piece, and what follows goes beside it or further out.
    return_to_own(edit @open)
  }

  append_shifted(edit @blocks, piece.blocks, shift, sort)
}

fn append_shifted(edit blocks: List<Block>, more: [Block], shift: Size, included_as: Sort) {
  proved require skips_no_depth(blocks) and skips_no_depth(more) and shift <= last_depth(blocks)
  claim skips_no_depth(blocks) and last_depth(blocks) >= last_depth(more) + shift
  claim if are_notes_labelled(old blocks) and are_notes_labelled(more) {
    are_notes_labelled(blocks)
  }

  for at, block in more {
    invariant skips_no_depth(blocks) and last_depth(blocks) >= last_depth(more[..at]) + shift

    blocks.push(shifted(block, shift, included_as))
  }
}

// Ends the sections that this one can't go under, and returns its depth.
fn start_section(edit open: List<Section>, section: Section) -> Depth {
  claim result == open.size and 1 <= result <= old open.size + 1

  open.truncate(open.find_where(above => above.level >= section.level) else open.size)
  open.push(section)
  open.size
}

// Ends the included sections that are below the piece's innermost own one, and returns that one's
// depth, or 0 if there's none.
fn return_to_own(edit open: List<Section>) -> Size {
  open.truncate((open.find_last_where(section => section.is_own) else -1) + 1)
  open.size
}

fn shifted(block: Block, shift: Size, included_as: Sort) -> Block {
  :heading(depth, title, sort) = block.content else return block
  content: Content<Prose> = :heading(depth + shift, title, sort_after(included_as, sort, depth))
  Block { label: block.label, content }
}

// A heading's sort once its piece has been included. `depth` is its depth in that piece.
table sort_after(included_as: Sort, written: Sort, depth: Depth) -> Sort {
  :unnumbered | _         | _ => :unnumbered
  :appendix   | :ordinary | 1 => :appendix
  _           | _         | _ => written
}

spec fn are_notes_labelled(blocks: [Block]) -> Bool {
  every block in blocks { block.content is not :note(_) or block.label is not none }
}

// Every label that's written in a block.
pub spec fn labels_in(block: Block) -> [Text] {
  spans_in(block).flat_map(span => labels_in_span(span))
}

pub spec fn mentions_in(block: Block) -> [Text] {
  spans_in(block).flat_map(span => mentions_in_span(span))
}

// A caption comes before its item's body, and a grid is read row by row.
pub spec fn spans_in(block: Block) -> [Span] {
  match block.content {
    :heading(_, text, _) | :paragraph(text) | :note(text) => text.spans
    :item(_, caption, body) => caption.spans + spans_in_body(body)
  }
}

spec fn spans_in_body(body: Body<Prose>) -> [Span] {
  match body {
    :text(text) => text.spans
    :grid(rows) => rows.flat_map(row => row.flat_map(cell => cell.spans))
    :empty | :verbatim(_) | :picture(..) | :custom(..) => []
  }
}

proof fn cells_are_read_by_row(rows: [List<Prose>]) {
  claim rows.flat_map(row => row).flat_map(cell => cell.spans)
    == rows.flat_map(row => row.flat_map(cell => cell.spans))

  if rows.last() is some(last) {
    before = rows[..rows.size - 1]
    cells_are_read_by_row(before)
  }
}

// The depth of the last heading, or 0 if there's none.
pub spec fn last_depth(blocks: [Block]) -> Int {
  claim result >= 0
  claim if blocks.any(block => block.content is :heading(..)) { result >= 1 }

  last = blocks.last() else return 0
  if last.content is :heading(depth, ..) { depth } else { last_depth(blocks[..blocks.size - 1]) }
}

// No heading is more than one deeper than the one before it, and the first is at the top.
pub spec fn skips_no_depth(blocks: [Block]) -> Bool {
  every at, block in blocks {
    if block.content is :heading(depth, ..) { depth <= last_depth(blocks[..at]) + 1 }
  }
}
