// Works out which block each random pick stands for, once all the blocks are known.

import ./expected { Expected, Filling, Phrase, positions_where }
import ./steps { Fragment, Shape, listed }

// Returns the blocks with their phrases and their bodies.
pub fn with_phrases(blocks: [Expected]) -> List<Expected> {
  picker = Picker {
    blocks,
    mentionable: positions_where(blocks, can_be_mentioned),
    titled: positions_where(blocks, can_lend_its_title),
  }

  blocks.map(block => picker.fill(block))
}

// An unnumbered heading has no number, so it can't, and nor can a paragraph outside any numbered
// section.
fn can_be_mentioned(block: Expected) -> Bool {
  block.label is not none and (block.is_note() or block.number.count > 0)
}

fn can_lend_its_title(block: Expected) -> Bool {
  block.label is not none and block.step is :heading(..) | :item(..)
}

data Picker { blocks: [Expected], mentionable: List<Int>, titled: List<Int> }

fn Picker.fill(self, block: Expected) -> Expected {
  match block.step {
    :heading(_, title, _) => Expected { ..block, phrases: @phrases(listed(title)) }
    :item(_, caption, shape) => {
      Expected { ..block, phrases: @phrases(listed(caption)), body: @body(shape) }
    }
    :paragraph(text) | :note(text) => Expected { ..block, phrases: @phrases(text) }
    :drop_label | :start_piece(..) | :end_piece => panic("a block's step adds a block")
  }
}

fn Picker.body(self, shape: Shape) -> Filling {
  match shape {
    :empty => :empty
    :text(fragments) => :text(@phrases(fragments))
    :verbatim(snippet) => :verbatim(snippet)
    :grid(rows) => :grid(rows.map(row => row.map(cell => @phrases(listed(cell)))))
    :picture(snippet) => :picture(snippet)
    :custom => :custom
  }
}

// Leaves out the fragments that have nothing to pick.
fn Picker.phrases(self, fragments: [Fragment]) -> List<Phrase> {
  fragments.filter_map(fragment => @phrase(fragment))
}

fn Picker.phrase(self, fragment: Fragment) -> Phrase? {
  match fragment {
    :text(snippet) => :text(snippet.text)
    :one(pick, as_mark) => {
      at = try picked(@mentionable, pick)
      if as_mark and @blocks[at].is_note() { :cite(at) } else { :list([at], :lower) }
    }
    :list(picks, form) => {
      positions = picks.filter_map(pick => picked(@mentionable, pick))
      if positions.is_empty() { none } else { :list(positions, form) }
    }
    :row(pick, extra, is_backward) => {
      first = try picked(@mentionable, pick)
      row = copy @alike(first).filter(at => at >= first).first_items(2 + extra)
      :list(if is_backward { row.reversed() } else { row }, :lower)
    }
    :range(from, to, form) => {
      first = try picked(@mentionable, from)
      :range(first, try picked(@alike(first), to), form)
    }
    :title(pick) => :title(try picked(@titled, pick))
  }
}

// The blocks that can be mentioned, and are of the same kind as this one.
fn Picker.alike(self, other: Int) -> List<Int> {
  @mentionable.filter(at => @blocks[at].noun == @blocks[other].noun)
}

fn picked(choices: [Int], pick: u8) -> Int? {
  if choices.is_empty() { none } else { choices[Int(pick) % choices.size] }
}
