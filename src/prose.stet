// Running text, with the references and footnote marks in it.

import type_parts { Nothing }

// One stretch of prose. A `text` is shown as it is, and is never searched for markup.
pub type Span =
  | text(Text)
  | reference(labels: List<Text>, form: Form)
  | range(from: Text, to: Text, form: Form)
  | cite(label: Text)
  | title(label: Text)

// Whether a reference reads "section 2.1", "Section 2.1" or "2.1".
pub type Form = lower | capital | number_only

// The labels that it uses, in the order that they're written. Each has to be declared.
internal fn Span.labels(self) -> List<Text> {
  claim result == labels_in_span(self)

  match self {
    :text(_) => []
    :reference(labels, _) => labels
    :range(from, to, _) => [from, to]
    :cite(label) | :title(label) => [label]
  }
}

// Those of its labels that it mentions, which is what gives a note its number. A reference to a
// title mentions nothing.
internal fn Span.mentions(self) -> List<Text> {
  claim result == mentions_in_span(self)

  if self is :title(_) { [] } else { @labels() }
}

// Write a string literal where a Prose is expected. It can interpolate text, an Int, a Span or
// another Prose.
pub type Prose { pub readonly spans: List<Span> }

// For prose whose shape is only known at run time, such as what a parser has read.
pub fn Prose.of(take spans: List<Span>) -> Prose { Prose { spans } }

// This moves the spans, where a `flat_map` would copy all of their text.
internal fn into_spans(take words: List<Prose>) -> List<Span> {
  claim result == (old words).flat_map(prose => prose.spans)

  var spans = List<Span>()
  for prose in take words { spans.append(take prose.spans) }
  spans
}

// Its text, with a space in place of each reference and mark.
internal fn Prose.own_text(self) -> Text {
  @spans.map(span => if span is :text(text) { copy text } else { " " }).join("")
}

// What a Prose literal can interpolate.
pub trait InProse { to_spans(self) -> List<Span> }

pub Prose is InProse {
  fn to_spans(self) -> List<Span> { @spans }
}

pub Span is InProse {
  fn to_spans(self) -> List<Span> { [self] }
}

pub Str is InProse {
  fn to_spans(self) -> List<Span> { [:text(self)] }
}

pub Text is InProse {
  fn to_spans(self) -> List<Span> { [:text(self)] }
}

pub Int is InProse {
  fn to_spans(self) -> List<Span> { [:text("{self}")] }
}

pub Prose is FromLiteral<any record of InProse> {
  fn plan(pieces: [Str], _known: [Nothing?]) -> [Str] { pieces }

  fn fill(plan: [Str], ..holes: Holes) -> Prose {
    var spans: List<Span> = [:text(plan[0])]
    for part in Holes {
      spans.append(holes[part].to_spans())
      spans.push(:text(plan[part.index + 1]))
    }

    Prose { spans }
  }
}

// Every label that's written in the span, from left to right.
pub spec fn labels_in_span(span: Span) -> [Text] {
  match span {
    :cite(label) | :title(label) => [label]
    :range(first_written, second_written, _) => [first_written, second_written]
    :reference(as_written, _) => as_written
    :text(_) => []
  }
}

// The labels whose numbers the span asks for, from left to right.
pub spec fn mentions_in_span(span: Span) -> [Text] {
  match span {
    :cite(_) | :range(..) | :reference(..) => labels_in_span(span)
    :text(_) | :title(_) => []
  }
}
