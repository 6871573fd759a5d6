// Puts footnotes in the order that a reader meets them.

import ./piece { Block, labels_in }
import ./problem { Problem }

// Returns the position of each note, in the order of first mention. The notes are printed last, so
// one that's only mentioned in another note comes after all that the body mentions.
pub fn in_order(blocks: [Block], positions: Map<Text, Size>) -> List<Size> fails Problem {
  claim if succeeds { has_each_note_once(result, blocks) }
  claim if succeeds { are_by_first_mention(result, blocks, positions) }

  mentions = blocks.map(block => notes_mentioned(block, blocks, positions))
  prove every at, block in blocks { mentions[at] == notes_in(block, blocks, positions) }
  var in_body = List<Size>()
  for at, block in blocks {
    invariant in_body == notes_in_body(blocks[..at], blocks, positions)

    if not block.is_note() { in_body.extend(mentions[at]) }
  }

  order = first_mentions(in_body, mentions)
  prove every size in 0..=order.size {
    order[..size].flat_map(note => mentions[note])
      == notes_in_notes(order[..size], blocks, positions)
  }

  prove are_by_first_mention(order, blocks, positions)
  prove every at in order { blocks[at].is_note() }
  prove every at in 0..blocks.size { order.count_of(at) <= 1 }

  mentioned = Set.of(order)
  for at, block in blocks {
    if block.is_note() and not mentioned.has(at) {
      fail :unmentioned_note(block.label else panic("a note has a label"))
    }
  }

  order
}

fn notes_mentioned(block: Block, blocks: [Block], positions: Map<Text, Size>) -> List<Size> {
  claim every at in result { at < blocks.size and blocks[at].content is :note(_) }
  claim result == notes_in(block, blocks, positions)

  var notes = List<Size>()
  for label in block.mentions() {
    at = positions[label]
    if blocks[at].is_note() { notes.push(at) }
  }

  notes
}

// `in_body` has the notes that the body mentions, and `in_note` those that each note does.
fn first_mentions(in_body: [Size], in_note: [List<Size>]) -> List<Size> {
  proved require every note in in_body { note < in_note.size }
  proved require every notes in in_note {
    every note in notes { note < in_note.size }
  }

  claim every note in result { note < in_note.size }
  claim every note in result {
    in_body.has(note) or any notes in in_note { notes.has(note) }
  }

  // This is what a reader gets by going through the body, and then the notes as they're printed.
  claim result == first_of_each(in_body + result.flat_map(note => in_note[note]))
  claim every place, note in result {
    (in_body + result[..place].flat_map(before => in_note[before])).has(note)
  }

  // The mentions that have been read, and then those that are waiting to be.
  var mentions = copy in_body, at = 0
  var order = List<Size>(), is_seen = List.filled(in_note.size, false)
  while at < mentions.size {
    invariant every note, seen in is_seen { seen == mentions[..at].has(note) }
    invariant order == first_of_each(mentions[..at])
    invariant mentions == in_body + order.flat_map(note => in_note[note])
    invariant every place, note in order {
      (in_body + order[..place].flat_map(before => in_note[before])).has(note)
    }

    decreases (is_seen.count(seen => not seen), mentions.size - at)

    note = mentions[at]
    if not is_seen[note] {
      is_seen[note] = true
      order.push(note)
      mentions.extend(in_note[note])
    }

    at += 1
  }

  order
}

// Every note is there exactly once, and nothing else is.
pub spec fn has_each_note_once(notes: [Size], blocks: [Block]) -> Bool {
  (every at in notes { at < blocks.size and blocks[at].content is :note(_) })
    and every at, block in blocks {
      notes.count_of(at) == if block.content is :note(_) { 1 } else { 0 }
    }
}

// A reader goes through the body, and then through the notes as they're printed. The notes are in
// the order that this reader first meets them, and each has been met by the time that it's printed.
pub spec fn are_by_first_mention(
  notes: [Size],
  blocks: [Block],
  positions: Map<Text, Size>,
) -> Bool {
  in_body = notes_in_body(blocks, blocks, positions)
  notes == first_of_each(in_body + notes_in_notes(notes, blocks, positions))
    and every at, note in notes {
      (in_body + notes_in_notes(notes[..at], blocks, positions)).has(note)
    }
}

spec fn notes_in_body(read: [Block], blocks: [Block], positions: Map<Text, Size>) -> [Size] {
  read.flat_map(block => if block.content is :note(_) {
    []
  } else {
    notes_in(block, blocks, positions)
  })
}

spec fn notes_in_notes(read: [Size], blocks: [Block], positions: Map<Text, Size>) -> [Size] {
  read.flat_map(at => if at < blocks.size { notes_in(blocks[at], blocks, positions) } else { [] })
}

spec fn notes_in(block: Block, blocks: [Block], positions: Map<Text, Size>) -> [Size] {
  notes_among(labels_in(block), blocks, positions)
}

// The position of each label that's a note's.
spec fn notes_among(labels: [Text], blocks: [Block], positions: Map<Text, Size>) -> [Size] {
  labels.flat_map(label => {
    if positions.get(label) is some(at) and at < blocks.size and blocks[at].content is :note(_) {
      [at]
    } else {
      []
    }
  })
}

// The list without its repeats.
spec fn first_of_each(notes: [Size]) -> [Size] {
  claim every note: Size {
    result.count_of(note) == if notes.has(note) { 1 } else { 0 }
  }

  last = notes.last() else return []
  before = notes[..notes.size - 1]
  first_of_each(before) + if before.has(last) { [] } else { [last] }
}
