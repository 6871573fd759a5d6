// Says what an author's words have to turn into, for claims to use. A link or a mark shows the
// number of the element at its position, so a reference is right if it has the right positions.

import ./content { Body, Content }
import ./prose { Prose, Span }
import ./wording { Line, Run, Targets }

// The content is as it was written, but for its references.
internal spec fn is_resolved(
  shown: Content<Line>,
  written: Content<Prose>,
  targets: Targets,
) -> Bool {
  match written {
    :heading(depth, title) => {
      shown is :heading(found, line) and found == depth and is_reading(line, title.spans, targets)
    }
    :paragraph(text) => shown is :paragraph(line) and is_reading(line, text.spans, targets)
    :note(text) => shown is :note(line) and is_reading(line, text.spans, targets)
    :item(kind, caption, body) => {
      shown is :item(found, line, shown_body)
        and found == kind
        and is_reading(line, caption.spans, targets)
        and is_resolved_body(shown_body, body, targets)
    }
  }
}

spec fn is_resolved_body(shown: Body<Line>, written: Body<Prose>, targets: Targets) -> Bool {
  match written {
    :empty => shown is :empty
    :text(text) => shown is :text(line) and is_reading(line, text.spans, targets)
    :verbatim(text) => shown is :verbatim(found) and found == text
    :grid(rows) => {
      shown is :grid(lines) and lines.size == rows.size and every at, row in rows {
        lines[at].size == row.size
          and every column, cell in row { is_reading(lines[at][column], cell.spans, targets) }
      }
    }
    :picture(address, description) => {
      shown is :picture(found, described) and found == address and described == description
    }
    :custom(text, html) =>
      shown is :custom(found, markup) and found == text and identical(markup, html)
  }
}

// The line has what each span reads as, in order, and nothing else.
internal spec fn is_reading(line: [Run], spans: [Span], targets: Targets) -> Bool {
  decreases spans.size

  last = spans.last() else return line.is_empty()
  any cut in 0..=line.size {
    is_reading(line[..cut], spans[..spans.size - 1], targets)
      and reads_as(line[cut..], last, targets)
  }
}

internal spec fn reads_as(runs: [Run], span: Span, targets: Targets) -> Bool {
  match span {
    :text(text) => runs is [:words(words)] and words == text
    :cite(label) => {
      runs is [:mark(at)]
        and leads_to(label, at, targets)
        and targets.numbers[at]?.scope.series == :note
    }
    :reference([label], _) => runs is [:words(_), :link(at)] and leads_to(label, at, targets)
    :reference(labels, _) => links_only_to(runs, labels, targets)
    :range(from, to, _) => match runs {
      [:words(_), :link(first), :words(_), :link(last)] => {
        (leads_to(from, first, targets) and leads_to(to, last, targets))
          or (leads_to(to, first, targets) and leads_to(from, last, targets))
      }
      // The two ends have one number.
      [:words(_), :link(at)] => {
        leads_to(from, at, targets)
          and targets.positions.get(to) is some(end)
          and targets.numbers.get(end) == targets.numbers.get(at)
      }
      else => false
    }
  }
}

// The label is that of the block at `at`, which has a number to show.
internal spec fn leads_to(label: Text, at: Size, targets: Targets) -> Bool {
  targets.positions.get(label) == at
    and at < targets.numbers.size
    and targets.numbers[at] is not none
}

internal spec fn links_only_to(runs: [Run], labels: [Text], targets: Targets) -> Bool {
  every run in runs {
    match run {
      :words(_) => true
      :link(at) => any label in labels { leads_to(label, at, targets) }
      :mark(_) => false
    }
  }
}

internal proof fn reads_on(line: [Run], more: [Run], spans: [Span], done: Int, targets: Targets) {
  require 0 <= done < spans.size
  require is_reading(line, spans[..done], targets), reads_as(more, spans[done], targets)
  claim is_reading(line + more, spans[..done + 1], targets)

  prove (line + more)[..line.size] == line and (line + more)[line.size..] == more
}
