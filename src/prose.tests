test "a literal takes text, numbers and other prose" {
  name = "Ann"
  count = 3
  inner: Prose = "birds"
  prose: Prose = "{name} saw {count} {inner}."
  texts = prose.spans.filter_map(span => if span is :text(text) { some(copy text) } else { none })
  expect texts.join("") == "Ann saw 3 birds."
}
