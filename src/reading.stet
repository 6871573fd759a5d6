// Says what an author's words have to turn into, for claims to use. A link or a mark shows the
// number of the element at its position, so a reference is right if it has the right positions.

import ./content { Body, Content }
import ./counting { Number, Scope }
import ./line { Line, Run }
import ./prose { Prose, Span }
import ./references { Targets }

// The content is as it was written, but for its references. A heading's sort goes with its number.
internal spec fn is_resolved(
  shown: Content<Line>,
  written: Content<Prose>,
  targets: Targets,
) -> Bool {
  match written {
    :heading(depth, title, _) => {
      shown is :heading(found, line, _)
        and found == depth
        and is_reading(line, title.spans, targets)
    }
    :paragraph(text) => shown is :paragraph(line) and is_reading(line, text.spans, targets)
    :note(text) => shown is :note(line) and is_reading(line, text.spans, targets)
    :item(kind, caption, body) => {
      shown is :item(found, line, shown_body)
        and found == kind
        and is_reading(line, caption.spans, targets)
        and is_resolved_body(shown_body, body, targets)
    }
  }
}

spec fn is_resolved_body(shown: Body<Line>, written: Body<Prose>, targets: Targets) -> Bool {
  match written {
    :empty => shown is :empty
    :text(text) => shown is :text(line) and is_reading(line, text.spans, targets)
    :verbatim(text) => shown is :verbatim(found) and found == text
    :grid(rows) => {
      shown is :grid(lines) and lines.size == rows.size and every at, row in rows {
        lines[at].size == row.size
          and every column, cell in row { is_reading(lines[at][column], cell.spans, targets) }
      }
    }
    :picture(address, description) => {
      shown is :picture(found, described) and found == address and described == description
    }
    :custom(text, html) =>
      shown is :custom(found, markup) and found == text and identical(markup, html)
  }
}

// The line has what each span reads as, in order, and nothing else.
internal spec fn is_reading(line: [Run], spans: [Span], targets: Targets) -> Bool {
  decreases spans.size

  last = spans.last() else return line.is_empty()
  any cut in 0..=line.size {
    is_reading(line[..cut], spans[..spans.size - 1], targets)
      and reads_as(line[cut..], last, targets)
  }
}

internal spec fn reads_as(runs: [Run], span: Span, targets: Targets) -> Bool {
  match span {
    :text(text) => runs is [:words(words)] and words == text
    :cite(label) => {
      runs is [:mark(at)]
        and leads_to(label, at, targets)
        and targets.numbers[at]?.scope.series == :note
    }
    :title(label) => runs is [:title(at)] and targets.positions.get(label) == at
    :reference([label], _) => runs is [:words(_), :link(at)] and leads_to(label, at, targets)
    :reference(labels, _) => {
      links_only_to(runs, labels, targets)
        and names_all(runs, labels, targets)
        and has_full_ranges(runs, labels, targets)
    }
    :range(from, to, _) => match runs {
      [:words(_), :link(first), :words(_), :link(last)] => {
        (leads_to(from, first, targets) and leads_to(to, last, targets))
          or (leads_to(to, first, targets) and leads_to(from, last, targets))
      }
      // The two ends have one number.
      [:words(_), :link(at)] => {
        leads_to(from, at, targets)
          and targets.positions.get(to) is some(end)
          and targets.numbers.get(end) == targets.numbers.get(at)
      }
      else => false
    }
  }
}

// The label is that of the block at `at`, which has a number to show.
internal spec fn leads_to(label: Text, at: Size, targets: Targets) -> Bool {
  targets.positions.get(label) == at
    and at < targets.numbers.size
    and targets.numbers[at] is not none
}

internal spec fn links_only_to(runs: [Run], labels: [Text], targets: Targets) -> Bool {
  every run in runs {
    match run {
      :words(_) => true
      :link(at) => any label in labels { leads_to(label, at, targets) }
      :mark(_) | :title(_) => false
    }
  }
}

// No label's number is left out.
internal spec fn names_all(runs: [Run], labels: [Text], targets: Targets) -> Bool {
  every label in labels {
    number_for(label, targets) is some(number) and names(runs, number, targets)
  }
}

// The number is shown, or lies between the ends of a range that is.
internal spec fn names(runs: [Run], number: Number, targets: Targets) -> Bool {
  (any run in runs { run is :link(at) and number_at(at, targets) == number })
    or any at in 0..runs.size {
      range_at(runs, at, targets) is some((first, last))
        and first.scope == number.scope == last.scope
        and first.count <= number.count <= last.count
    }
}

// Each range stays in one scope, and has only numbers that were asked for.
internal spec fn has_full_ranges(runs: [Run], labels: [Text], targets: Targets) -> Bool {
  every at in 0..runs.size {
    if range_at(runs, at, targets) is some((first, last)) { is_full(first, last, labels, targets) }
  }
}

internal spec fn is_full(first: Number, last: Number, labels: [Text], targets: Targets) -> Bool {
  first.scope == last.scope
    and first.count < last.count
    and every count in first.count..=last.count {
      any label in labels {
        number_for(label, targets) is some(number)
          and number.scope == first.scope
          and number.count == count
      }
    }
}

// The numbers of the two ends, if something like "2.1 to 2.3" starts at `at`.
internal spec fn range_at(runs: [Run], at: Int, targets: Targets) -> (Number, Number)? {
  if not 0 <= at < runs.size - 2 { return none }
  :link(first) = runs[at] else return none
  :link(last) = runs[at + 2] else return none
  if not is_to(runs[at + 1], targets) { return none }
  (try number_at(first, targets), try number_at(last, targets))
}

internal spec fn is_to(run: Run, targets: Targets) -> Bool {
  run is :words(words) and words.bytes == [' '] + targets.options.wording.to_word.bytes + [' ']
}

internal spec fn number_for(label: Text, targets: Targets) -> Number? {
  number_at(try targets.positions.get(label), targets)
}

internal spec fn number_at(at: Size, targets: Targets) -> Number? {
  if at < targets.numbers.size { targets.numbers[at] } else { none }
}

// The first `size` parts of a list, with what goes between them.
internal spec fn joined(parts: [Line], before_last: Str, size: Int) -> [Run] {
  if not 0 < size <= parts.size { return [] }
  if size == 1 { return parts[0] }
  joined(parts, before_last, size - 1)
    + [:words(if size == parts.size { before_last } else { ", " })]
    + parts[size - 1]
}

internal proof fn joining_keeps_meaning(
  parts: [Line],
  before_last: Str,
  size: Int,
  labels: [Text],
  targets: Targets,
) {
  require 0 <= size <= parts.size
  require every part in parts {
    links_only_to(part, labels, targets) and has_full_ranges(part, labels, targets)
  }

  require not is_to(:words(before_last), targets)
  claim links_only_to(joined(parts, before_last, size), labels, targets)
  claim has_full_ranges(joined(parts, before_last, size), labels, targets)
  claim every part in parts[..size] {
    every number: Number {
      if names(part, number, targets) { names(joined(parts, before_last, size), number, targets) }
    }
  }

  if size > 1 {
    before = joined(parts, before_last, size - 1)
    joint = Run.words(if size == parts.size { before_last } else { ", " })
    joining_keeps_meaning(parts, before_last, size - 1, labels, targets)

    // What either side named is still named.
    names_in_either(before, [joint], targets)

    // The joint between them makes no new range.
    ranges_stay_full(before, joint, parts[size - 1], labels, targets)
  }
}

internal proof fn names_in_either(a: [Run], b: [Run], targets: Targets) {
  claim every number: Number {
    if names(a, number, targets) or names(b, number, targets) { names(a + b, number, targets) }
  }
}

// No range is made where two stretches of a list meet.
internal proof fn ranges_stay_full(
  a: [Run],
  joint: Run,
  b: [Run],
  labels: [Text],
  targets: Targets,
) {
  require joint is :words(_),
    has_full_ranges(a, labels, targets),
    has_full_ranges(b, labels, targets)
  require a.is_empty() or not is_to(joint, targets)
  claim has_full_ranges(a + [joint] + b, labels, targets)
}

internal proof fn reads_on(line: [Run], more: [Run], spans: [Span], done: Int, targets: Targets) {
  require 0 <= done < spans.size
  require is_reading(line, spans[..done], targets), reads_as(more, spans[done], targets)
  claim is_reading(line + more, spans[..done + 1], targets)
}
