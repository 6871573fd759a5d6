// What the program that assembles a document chooses, and its pieces don't have to know.

import unicode
import ./content { Depth }
import ./numerals { Numerals }
import ./problem { Problem }

pub data Options {
  // A counter has to come after the one that it restarts under.
  counters: List<Counter> = [
    Counter("figure", "figures", within: :section(1)),
    Counter("table", "tables", within: :section(1)),
  ],
  // The contents list has the headings down to this depth. With 0, there's no list.
  contents_depth: Size = 3,
  // Goes before every anchor, to keep them apart from the other ids on a page.
  anchor_prefix: Text = "",
  wording: Wording = Wording {},
}

// The words that the package adds to a document, apart from the counters' nouns.
pub data Wording {
  section: Noun = Noun { one: "section", many: "sections" },
  appendix: Noun = Noun { one: "appendix", many: "appendices" },
  note: Noun = Noun { one: "note", many: "notes" },
  contents_title: Text = "Contents",
  notes_title: Text = "Notes",
  and_word: Text = "and",
  to_word: Text = "to",
}

// Only these two words tell the range "1 to 3" from the pair "1 and 3".
internal fn Wording.is_ambiguous(self) -> Bool { @and_word == @to_word }

// What something is called in the middle of a sentence.
pub data Noun { one: Text, many: Text }

// Numbers the items of one kind.
pub data Counter {
  kind: Text,
  noun: Noun,
  within: Parent = :document,
  numerals: Numerals = :digits,
}

// Where a counter starts again: never, in each numbered section that's no deeper than this, or at
// each item of this kind. An item's number begins with its parent's.
pub type Parent = document | section(Depth) | item(Text)

// Makes a counter whose kind is also what one of its items is called.
pub fn Counter.new(
  kind: Str,
  plural: Str,
  take within: Parent = :document,
  numerals: Numerals = :digits,
) -> Counter {
  Counter { kind, noun: Noun { one: kind, many: plural }, within, numerals }
}

internal fn Options.counter(self, kind: Str) -> read Counter? {
  claim if result is some(counter) {
    counter.kind == kind and @counters.has(counter)
  } else {
    every counter in @counters { counter.kind != kind }
  }

  @counters.first_where(counter => counter.kind == kind)
}

// Since each parent has to come first, no counter can restart under itself, however indirectly.
internal fn Options.check(self) fails Problem {
  var kinds = Set<Text>()
  for counter in @counters {
    if counter.within is :item(parent) and not kinds.has(parent) {
      fail :parent_not_listed_first(counter.kind, parent)
    }

    if not kinds.add(counter.kind) { fail :duplicate_counter(counter.kind) }
  }

  if @wording.is_ambiguous() { fail :ambiguous_wording(@wording.and_word) }
}

internal fn capitalized(word: Str) -> Text {
  (first, size) = word.bytes.decode_char(0) else return ""
  "{unicode.title_char(first)}{word[size..]}"
}
