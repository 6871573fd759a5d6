test "a message names the label, the kind, the address or the title that's at fault" {
  problem = each(
    Problem.duplicate_label("culprit"),
    Problem.unknown_label("culprit"),
    Problem.outside_any_section("culprit"),
    Problem.mixed_range("culprit", "other"),
    Problem.not_a_note("culprit"),
    Problem.unmentioned_note("culprit"),
    Problem.unknown_kind("culprit"),
    Problem.no_parent_item("culprit", "other"),
    Problem.duplicate_counter("culprit"),
    Problem.parent_not_listed_first("culprit", "other"),
    Problem.unusable_address("culprit"),
    Problem.unnumbered_heading("culprit"),
    Problem.nested_appendix("culprit"),
    Problem.no_title("culprit"),
    Problem.circular_title("culprit"),
    Problem.unreachable_note("culprit"),
  )

  expect "{problem}".contains(`"culprit"`)
}
