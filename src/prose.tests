test "a literal takes text, numbers and other prose" {
  name = "Ann"
  count = 3
  inner: Prose = "birds"
  prose: Prose = "{name} saw {count} {inner}."
  expect prose.spans
      .map(span => match span {
        :text(text) => copy text
      })
      .join("")
    == "Ann saw 3 birds."
}
