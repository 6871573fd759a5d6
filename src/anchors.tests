test slug {
  "Results & Discussion" => "results-discussion"
  "fig:Tern_2"           => "fig-tern-2"
  "E\u{301}te\u{301}"    => "été"
  "हिन्दी 海鳥"           => "हिन्दी-海鳥"
  " \"<>#% "             => none
}

// A name that starts with * comes from a label.
fn granted(names: Str) -> Text {
  wishes =
    names.words().map(name => Wish { anchor: name.trim_prefix("*"), is_label: name[0] == '*' })
  unique(wishes, Set()).join(" ")
}

test granted {
  "a a a"      => "a a-2 a-3"
  "a a-2 a"    => "a a-2 a-3"
  "a a a-2"    => "a a-2 a-2-2"
  "a *a"       => "a-2 a"
  "*a *a *a-2" => "a a-3 a-2"
}
