// How a heading's title or an item's caption reads. Assembling and both renderers go by these
// rules, so that it reads alike wherever it's shown.

import unicode
import ./document { Element }
import ./line { Line, Run }

// What a whole heading or caption is made of, as in "Abstract", "2.1 Methods", "Figure 2.1" and
// "Figure 2.1: Terns".
internal type Layout = title_alone | number_and_title | name_alone | name_colon_title

// Decides that for a heading or an item. `is_empty` tests the title that's about to be shown, which
// in the contents list has no marks. It's only called if the answer matters.
internal fn layout(element: Element, is_empty: pure fn() -> Bool) -> Layout {
  match element.content {
    :heading(_, _, :unnumbered) => :title_alone
    :heading(_, _, :ordinary) => :number_and_title
    :heading(_, _, :appendix) | :item(..) => {
      if is_empty() { :name_alone } else { :name_colon_title }
    }
    :paragraph(_) | :note(_) => panic("only a heading or an item has a title")
  }
}

// A title that's repeated, in the contents list or by a reference, leaves out its footnote marks. A
// mark is no word of the title, and a copy of one could come before its note's first mention.
internal fn without_marks(title: [Run]) -> Line { title.filter(run => run is not :mark(_)) }

// Whether a title or a caption has nothing to see. `is_blank` would miss a soft hyphen, a direction
// mark or a control character.
internal fn counts_as_empty(title: Str) -> Bool {
  title.chars.all(c => c.is_space() or unicode.category(c) is :control | :format)
}

// The same for a line, without making its text. A number, a mark or another title can be seen.
internal fn line_counts_as_empty(title: [Run]) -> Bool {
  title.all(run => run is :words(words) and counts_as_empty(words))
}

// Puts one space for each run of gaps, and none at the ends. Plain text does this to a cell too.
internal fn on_one_line(text: Str) -> Text {
  unicode.split_where(text, is_gap).filter(word => not word.is_empty()).join(" ")
}

// A space, a tab or any line break. Other spaces, such as a no-break one, are the author's choice.
fn is_gap(c: Char) -> Bool { c is ' ' | '\t'..='\r' | '\u{85}' | '\u{2028}' | '\u{2029}' }
