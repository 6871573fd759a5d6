// What the model expects a random document to come out as.

import numbered { Sort }
import ./steps { Fragment, Step, listed }

// A number such as "2.1a", which is the first that's counted under "2.1".
pub data Number { parent: Text = "", count: Int = 0, text: Text = "" }

// A block, as the model expects it. A note's number is filled in last.
pub data Expected {
  step: Step,
  label: Text?,
  noun: Text,
  number: Number,
  depth: Int = 0,
  sort: Sort = :ordinary,
  mentions: List<Fragment>,
}

pub fn Expected.is_note(self) -> Bool { @step is :note(_) }

// All that's in a block, from the top down.
pub fn Expected.all_mentions(self) -> List<Fragment> {
  match @step {
    :item(_, _, :text(mentions)) => @mentions + mentions
    :item(_, _, :grid(rows)) => @mentions + rows.flat_map(row => row.flat_map(listed))
    else => @mentions
  }
}

// What goes before a heading's title, which is never empty here.
pub fn Expected.before_title(self) -> Text {
  match @sort {
    :ordinary => "{@number.text} "
    :unnumbered => ""
    :appendix => "Appendix {@number.text}: "
  }
}

// These labels differ only in their punctuation, so most of them wish for the same anchor.
pub fn label(at: Int) -> Text { "é{at % 2}{"!".repeat(at)}'\"<&>" }
