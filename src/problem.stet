// Why a document can't be assembled.

pub type Problem = duplicate_label(Text) | unknown_label(Text) | outside_any_section(label: Text)

Problem is Shown {
  fn text(self) -> Text {
    match self {
      :duplicate_label(label) => "the label \"{label}\" is declared more than once"
      :unknown_label(label) => "the label \"{label}\" is mentioned, but never declared"
      :outside_any_section(label) => {
        "the paragraph \"{label}\" comes before the first heading, so it has no number to refer to"
      }
    }
  }
}
