// Finds the block that each label stands for.

import ./piece { Block, labels_in }
import ./problem { Problem }

// Returns the position of each label's block.
pub fn locate(blocks: [Block]) -> Map<Text, Size> fails Problem {
  claim succeeds == (are_distinct(blocks) and are_all_declared(blocks))
  claim if fails :duplicate_label(label) { is_duplicate(label, blocks) }
  claim if fails :unknown_label(label) { is_unknown(label, blocks) }
  claim if succeeds { is_index_of(result, blocks) }

  positions = index(blocks)
  for block in blocks {
    for label in block.used_labels() {
      if not positions.has(label) { fail :unknown_label(label) }
    }
  }

  positions
}

fn index(blocks: [Block]) -> Map<Text, Size> fails Problem {
  claim succeeds == are_distinct(blocks)
  claim succeeds or fails :duplicate_label(_)
  claim if fails :duplicate_label(label) { is_duplicate(label, blocks) }
  claim if succeeds { is_index_of(result, blocks) }

  var positions = Map<Text, Size>()
  for at, block in blocks {
    invariant are_distinct(blocks[..at]) and is_index_of(positions, blocks[..at])

    label = block.label else continue
    if positions.has(label) { fail :duplicate_label(label) }
    positions[label] = at
  }

  positions
}

// No two blocks have the same label.
pub spec fn are_distinct(blocks: [Block]) -> Bool {
  every at, block in blocks {
    block.label is none or every before in 0..at { blocks[before].label != block.label }
  }
}

// Some block has each label that's used.
pub spec fn are_all_declared(blocks: [Block]) -> Bool {
  every block in blocks {
    every label in labels_in(block) {
      any target in blocks { target.label == label }
    }
  }
}

// Two blocks have this label.
pub spec fn is_duplicate(label: Text, blocks: [Block]) -> Bool {
  any at, block in blocks {
    block.label == label and any before in 0..at { blocks[before].label == label }
  }
}

// This label is used, and no block has it.
pub spec fn is_unknown(label: Text, blocks: [Block]) -> Bool {
  is_used(label, blocks) and every block in blocks { block.label != label }
}

// Each label leads to the block that has it, and nothing else leads anywhere.
pub spec fn is_index_of(positions: Map<Text, Size>, blocks: [Block]) -> Bool {
  (every at, block in blocks {
    if block.label is some(label) { positions.get(label) == at }
  }) and every label, at in positions { at < blocks.size and blocks[at].label == label }
}

// Some span has this label, even if it only asks for a title.
pub spec fn is_used(label: Text, blocks: [Block]) -> Bool {
  any block in blocks { labels_in(block).has(label) }
}
