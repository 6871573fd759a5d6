// Puts footnotes in the order that a reader meets them.

import ./piece { Block, mentions_in, spans_in }
import ./problem { Problem }
import ./prose { Span, mentions_in_span }

// If the note is mentioned as an end of a range between two different notes, `range` has the
// positions of both ends, as they're written.
data Mention { note: Size, range: (Size, Size)? = none }

// Returns the position of each note, in the order of first mention. The notes are printed last, so
// one that's only mentioned in another note comes after all that the body mentions.
pub fn by_first_mention(blocks: [Block], positions: Map<Text, Size>) -> List<Size> fails Problem {
  claim if succeeds { has_each_note_once(result, blocks) }
  claim if succeeds { are_by_first_mention(result, blocks, positions) }
  claim if succeeds { owe_nothing_to_ranges(result, blocks, positions) }
  claim if fails :unmentioned_note(label) { is_first_unmentioned(label, blocks) }
  claim succeeds or fails :range_before_mention(..) | :unmentioned_note(_) | :unreachable_note(_)

  mentions = blocks.map(block => notes_mentioned(block, blocks, positions))
  prove every at, block in blocks { mentions[at] == notes_in(block, blocks, positions) }
  var in_body = List<Mention>()
  for at, block in blocks {
    if not block.is_note() { in_body.extend(mentions[at]) }
  }

  order = first_mentions(in_body, mentions, blocks)
  prove every size in 0..=order.size {
    order[..size].flat_map(note => mentions[note])
      == notes_in_notes(order[..size], blocks, positions)
  }

  prove are_by_first_mention(order, blocks, positions)
  proof late_ranges_add_nothing(in_body + order.flat_map(note => mentions[note]))
  prove every at in order { blocks[at].is_note() }
  prove every at in 0..blocks.size { order.count_of(at) <= 1 }

  reached = Set.of(order)
  for at, block in blocks {
    if block.is_note() and not reached.has(at) { fail why_unreached(at, blocks) }
  }

  order
}

// The text never leads to the note at `unreached`, but the fault may be in a note that mentions it.
fn why_unreached(unreached: Size, blocks: [Block]) -> Problem {
  claim result is :unmentioned_note(_) | :unreachable_note(_)
  claim if result is :unmentioned_note(label) { is_first_unmentioned(label, blocks) }

  // For each label, the position of a block that mentions it.
  var mentioners = Map<Text, Size>()
  for at, block in blocks {
    invariant every label: Text { mentioners.has(label) == is_mentioned(label, blocks[..at]) }

    for label in block.mentions() { mentioners[label] = at }
  }

  for block in blocks {
    if block.is_note() and not mentioners.has(block.known_label()) {
      return :unmentioned_note(block.known_label())
    }
  }

  // Each note that isn't reached is mentioned by another such, so going back has to come round.
  var note = unreached, passed = Set<Size>()
  while passed.add(note) { note = mentioners[blocks[note].known_label()] }
  :unreachable_note(blocks[note].known_label())
}

fn notes_mentioned(block: Block, blocks: [Block], positions: Map<Text, Size>) -> List<Mention> {
  claim every mention in result {
    mention.note < blocks.size and blocks[mention.note].is_note()
  }

  claim result == notes_in(block, blocks, positions)

  block.spans().flat_map(span => mentioned_by(span, blocks, positions))
}

fn mentioned_by(span: Span, blocks: [Block], positions: Map<Text, Size>) -> List<Mention> {
  claim every mention in result {
    mention.note < blocks.size and blocks[mention.note].is_note()
  }

  claim result == notes_in_span(span, blocks, positions)

  var notes = List<Size>()
  for label in span.mentions() {
    at = positions[label]
    if blocks[at].is_note() { notes.push(at) }
  }

  range = if span is :range(..) and notes is [from, to] and from != to {
    some((from, to))
  } else {
    none
  }

  notes.map(note => Mention { note, range })
}

// `in_body` has the notes that the body mentions, and `in_note` those that each note does.
fn first_mentions(in_body: [Mention], in_note: [List<Mention>], blocks: [Block]) -> List<Size>
    fails Problem {
  proved require every mention in in_body { mention.note < in_note.size }
  proved require every mentions in in_note {
    every mention in mentions { mention.note < in_note.size }
  }

  claim if succeeds {
    every note in result { note < in_note.size }
  }

  claim if succeeds {
    every note in result {
      is_among(note, in_body) or any mentions in in_note { is_among(note, mentions) }
    }
  }

  // This is what a reader gets by going through the body, and then the notes as they're printed.
  claim if succeeds {
    result == first_of_each(in_body + result.flat_map(note => in_note[note]))
  }

  claim if succeeds {
    every place, note in result {
      is_among(note, in_body + result[..place].flat_map(before => in_note[before]))
    }
  }

  claim if succeeds {
    has_no_early_range(in_body + result.flat_map(note => in_note[note]))
  }

  claim succeeds or fails :range_before_mention(..)

  // The mentions that have been read, and then those that are waiting to be.
  var mentions = copy in_body, at = 0
  var order = List<Size>(), is_seen = List.filled(in_note.size, false)
  while at < mentions.size {
    invariant every note, seen in is_seen { seen == is_among(note, mentions[..at]) }
    invariant order == first_of_each(mentions[..at])
    invariant mentions == in_body + order.flat_map(note => in_note[note])

    // Reading only gets past an end of a range if that note has been seen.
    invariant has_no_early_range(mentions[..at])

    decreases (is_seen.count(seen => not seen), mentions.size - at)

    Mention { note, range } = mentions[at]
    if not is_seen[note] {
      // Notes have no order until they're mentioned, so nothing says what this range takes in.
      if range is some((from, to)) {
        fail :range_before_mention(blocks[from].known_label(), blocks[to].known_label())
      }

      is_seen[note] = true
      order.push(note)
      mentions.extend(in_note[note])
    }

    at += 1
  }

  order
}

// Every note is there exactly once, and nothing else is.
pub spec fn has_each_note_once(notes: [Size], blocks: [Block]) -> Bool {
  (every at in notes { at < blocks.size and blocks[at].content is :note(_) })
    and every at, block in blocks {
      notes.count_of(at) == if block.content is :note(_) { 1 } else { 0 }
    }
}

// A reader goes through the body, and then through the notes as they're printed. The notes are in
// the order that this reader first meets them, and each has been met by the time that it's printed.
pub spec fn are_by_first_mention(
  notes: [Size],
  blocks: [Block],
  positions: Map<Text, Size>,
) -> Bool {
  in_body = notes_in_body(blocks, blocks, positions)
  notes == first_of_each(in_body + notes_in_notes(notes, blocks, positions))
    and every at, note in notes {
      is_among(note, in_body + notes_in_notes(notes[..at], blocks, positions))
    }
}

// That reader has met both ends of each range between two different notes before reaching it, and
// would meet the notes in the same order if those ranges weren't there.
pub spec fn owe_nothing_to_ranges(
  notes: [Size],
  blocks: [Block],
  positions: Map<Text, Size>,
) -> Bool {
  read = notes_in_body(blocks, blocks, positions) + notes_in_notes(notes, blocks, positions)
  has_no_early_range(read) and notes == first_of_each(read.filter(mention => mention.range is none))
}

// This is the label of the first declared note that nothing mentions, not even a note.
pub spec fn is_first_unmentioned(label: Text, blocks: [Block]) -> Bool {
  not is_mentioned(label, blocks) and any at, block in blocks {
    block.content is :note(_) and block.label == label and every before in blocks[..at] {
      if before.content is :note(_) { before.label is some(other) and is_mentioned(other, blocks) }
    }
  }
}

spec fn is_mentioned(label: Text, blocks: [Block]) -> Bool {
  any block in blocks { mentions_in(block).has(label) }
}

spec fn has_no_early_range(read: [Mention]) -> Bool {
  every at, mention in read { mention.range is none or is_among(mention.note, read[..at]) }
}

spec fn notes_in_body(read: [Block], blocks: [Block], positions: Map<Text, Size>) -> [Mention] {
  read.flat_map(block => if block.content is :note(_) {
    []
  } else {
    notes_in(block, blocks, positions)
  })
}

spec fn notes_in_notes(read: [Size], blocks: [Block], positions: Map<Text, Size>) -> [Mention] {
  read.flat_map(at => if at < blocks.size { notes_in(blocks[at], blocks, positions) } else { [] })
}

spec fn notes_in(block: Block, blocks: [Block], positions: Map<Text, Size>) -> [Mention] {
  spans_in(block).flat_map(span => notes_in_span(span, blocks, positions))
}

spec fn notes_in_span(span: Span, blocks: [Block], positions: Map<Text, Size>) -> [Mention] {
  match (span, notes_among(mentions_in_span(span), blocks, positions)) {
    (:range(..), [from, to]) if from != to => [
      Mention { note: from, range: (from, to) },
      Mention { note: to, range: (from, to) },
    ]
    (_, notes) => notes.map(note => Mention { note })
  }
}

// The position of each label that's a note's.
spec fn notes_among(labels: [Text], blocks: [Block], positions: Map<Text, Size>) -> [Size] {
  labels.flat_map(label => {
    if positions.get(label) is some(at) and at < blocks.size and blocks[at].content is :note(_) {
      [at]
    } else {
      []
    }
  })
}

spec fn is_among(note: Size, mentions: [Mention]) -> Bool {
  any mention in mentions { mention.note == note }
}

// The notes that are mentioned, without repeats.
spec fn first_of_each(mentions: [Mention]) -> [Size] {
  claim every note: Size {
    result.count_of(note) == if is_among(note, mentions) { 1 } else { 0 }
  }

  last = mentions.last() else return []
  before = mentions[..mentions.size - 1]
  first_of_each(before) + if is_among(last.note, before) { [] } else { [last.note] }
}

proof fn late_ranges_add_nothing(read: [Mention]) {
  require has_no_early_range(read)
  claim first_of_each(read.filter(mention => mention.range is none)) == first_of_each(read)

  if not read.is_empty() { late_ranges_add_nothing(read[..read.size - 1]) }
}
