// How a heading's title or an item's caption reads. Assembling and both renderers go by these
// rules, so that it reads alike wherever it's shown.

import unicode
import ./line { Line, Run }

// A title that's repeated, in the contents list or by a reference, leaves out its footnote marks. A
// mark is no word of the title, and a copy of one could come before its note's first mention.
internal fn without_marks(title: [Run]) -> Line { title.filter(run => run is not :mark(_)) }

// Whether a title or a caption has nothing to see. `is_blank` would miss a soft hyphen, a direction
// mark or a control character.
internal fn counts_as_empty(title: Str) -> Bool {
  title.chars.all(c => c.is_space() or unicode.category(c) is :control | :format)
}

// Puts one space for each run of gaps, and none at the ends. Plain text does this to a cell too.
internal fn on_one_line(text: Str) -> Text {
  unicode.split_where(text, is_gap).filter(word => not word.is_empty()).join(" ")
}

// A space, a tab or any line break. Other spaces, such as a no-break one, are the author's choice.
fn is_gap(c: Char) -> Bool { c is ' ' | '\t'..='\r' | '\u{85}' | '\u{2028}' | '\u{2029}' }
