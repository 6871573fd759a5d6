// Why a document can't be assembled, or made into HTML.

import ./counting { Series }

pub type Problem =
  | duplicate_label(Text)
  | unknown_label(Text)
  | outside_any_section(label: Text)
  | empty_reference
  | mixed_range(from: Text, to: Text)
  | not_a_note(label: Text)
  | unmentioned_note(label: Text)
  | unknown_kind(Text)
  | no_parent_item(kind: Text, parent: Text)
  | duplicate_counter(kind: Text)
  | parent_not_listed_first(kind: Text, parent: Text)
  | unusable_address(Text)
  | duplicate_name(name: Text, first: Series, second: Series)
  | range_before_mention(from: Text, to: Text)
  | ambiguous_wording(word: Text)
  | unnumbered_heading(label: Text)
  | nested_appendix(title: Text)
  | no_title(label: Text)
  | circular_title(label: Text)
  | unreachable_note(label: Text)

Problem is Shown {
  fn text(self) -> Text {
    match self {
      :duplicate_label(label) => "the label \"{label}\" is declared more than once"
      :unknown_label(label) => "the label \"{label}\" is mentioned, but never declared"
      :outside_any_section(label) => {
        "the paragraph \"{label}\" is in no numbered section, so it has no number to refer to"
      }
      :empty_reference => "a reference has no labels"
      :mixed_range(from, to) =>
        "the range from \"{from}\" to \"{to}\" joins different kinds of thing"
      :not_a_note(label) => "the label \"{label}\" is cited as a note, but isn't one"
      :unmentioned_note(label) => "the note \"{label}\" is never mentioned, so it has no number"
      :unknown_kind(kind) => "the options have no counter for items of the kind \"{kind}\""
      :no_parent_item(kind, parent) => {
        "an item of the kind \"{kind}\" has no \"{parent}\" to be counted under, "
          + "since none comes before it or the last one has ended"
      }
      :duplicate_counter(kind) => "the options have more than one counter for \"{kind}\""
      :parent_not_listed_first(kind, parent) => {
        "the counter for \"{kind}\" restarts under \"{parent}\", which isn't listed before it"
      }
      :unusable_address(address) => {
        "a web page can't safely load a picture from the address \"{address}\""
      }
      :duplicate_name(name, first, second) => {
        "\"{name}\" would name both {one_of(first)} and {one_of(second)}"
      }
      :range_before_mention(from, to) => {
        "the range from \"{from}\" to \"{to}\" is the first mention of one of those notes, "
          + "so nothing says what lies between them; list the notes instead"
      }
      :ambiguous_wording(word) => {
        "the wording has \"{word}\" for both \"and\" and \"to\", so a range would read as a pair"
      }
      :unnumbered_heading(label) => {
        "the heading \"{label}\" is unnumbered, so it has no number to refer to"
      }
      :nested_appendix(title) => {
        "the appendix \"{title}\" is under another heading, but has to be at the top"
      }
      :no_title(label) => "the label \"{label}\" has no title to show"
      :circular_title(label) => {
        "the title of \"{label}\" refers back to itself, so it would never end"
      }
      :unreachable_note(label) => {
        "the note \"{label}\" is only mentioned in notes that the text never leads to, "
          + "so it has no number"
      }
    }
  }
}

// An item's kind can itself be "section" or "note", so the kind alone wouldn't tell them apart.
fn one_of(series: Series) -> Text {
  match series {
    :section => "a section"
    :appendix => "an appendix"
    :note => "a footnote"
    :item(kind) => "an item of the kind \"{kind}\""
  }
}
