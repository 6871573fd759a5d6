// Puts references into words.

import ./content { Content }
import ./counting { Number, Series }
import ./line { Line, Run }
import ./options { Noun, Options, capitalized }
import ./piece { Block }
import ./problem { Problem }
import ./prose { Form, Prose }
import ./reading {
  has_full_ranges, is_reading, is_resolved, is_to, leads_to, links_only_to, names, names_all,
  number_at, number_for, reads_as,
}

// Each label's position, and the block and the number at each position.
internal data Targets {
  positions: read Map<Text, Size>,
  blocks: [Block],
  numbers: [Number?],
  options: read Options,
}

data Target { at: Size, number: Number }

// All the labels in the content have to be declared.
internal fn Targets.resolve(self, content: Content<Prose>) -> Content<Line> fails Problem {
  proved require not @options.wording.is_ambiguous()
  claim if succeeds { is_resolved(result, content, self) }
  claim succeeds
    or fails :empty_reference
      | :mixed_range(..)
      | :not_a_note(_)
      | :unnumbered_heading(_)
      | :outside_any_section(_)

  content.convert(prose => @line(prose))
}

fn Targets.line(self, prose: Prose) -> Line fails Problem {
  proved require not @options.wording.is_ambiguous()
  claim if succeeds { is_reading(result, prose.spans, self) }
  claim succeeds
    or fails :empty_reference
      | :mixed_range(..)
      | :not_a_note(_)
      | :unnumbered_heading(_)
      | :outside_any_section(_)

  var line = Line()
  for at, span in prose.spans {
    // Each span adds to the line, and leaves what the earlier ones read as.
    invariant is_reading(line, prose.spans[..at], self)

    spec before = line
    match span {
      :text(text) => line.push(:words(text))
      :reference(labels, form) => line.append(@list(labels, form))
      :range(from, to, form) => line.append(@range(from, to, form))
      :cite(label) => line.push(@mark(label))
      :title(label) => line.push(:title(@positions[label]))
    }

    prove line == before + line[before.size..]
    proof reading.reads_on(before, line[before.size..], prose.spans, at, self)
  }

  line
}

// Each series is named once, in the order that the labels first mention it, as in "sections 1 and
// 3, and figure 2".
fn Targets.list(self, labels: [Text], form: Form) -> Line fails Problem {
  proved require not @options.wording.is_ambiguous()
  claim if succeeds { links_only_to(result, labels, self) }
  claim if succeeds { names_all(result, labels, self) }
  claim if succeeds { has_full_ranges(result, labels, self) }
  claim if succeeds and labels is [label] {
    result is [:words(_), :link(at)] and leads_to(label, at, self)
  }

  if labels.is_empty() { fail :empty_reference }

  groups = @groups(labels)
  var phrases = List<Line>(), has_inner_list = false
  for series, group in groups {
    invariant every phrase in phrases { links_only_to(phrase, labels, self) }
    invariant every phrase in phrases { has_full_ranges(phrase, labels, self) }
    invariant every done, members in groups {
      if not _rest.has(done) {
        every member in members {
          any phrase in phrases { names(phrase, member.number, self) }
        }
      }
    }

    invariant phrases.size + _rest.size() == groups.size
    invariant if labels.size == 1 {
      every phrase in phrases { phrase is [:words(_), :link(_)] }
    }

    targets = sorted_without_repeats(group)
    parts = @parts(targets, proof_only(labels))
    has_inner_list = has_inner_list or parts.size > 1
    phrase_form = if form is :capital and not phrases.is_empty() { :lower } else { form }
    noun = @noun(series)
    lead = lead_in(if targets.size == 1 { noun.one } else { noun.many }, phrase_form)
    before_last = " {@options.wording.and_word} "
    rest = listed(parts, before_last)
    proof reading.joining_keeps_meaning(parts, before_last, parts.size, labels, self)
    proof reading.names_in_either([:words(lead)], rest, self)
    proof reading.ranges_stay_full([], :words(lead), rest, labels, self)
    prove every member in group { names([Run.words(lead)] + rest, member.number, self) }
    phrases.push([Run.words(lead)] + rest)
  }

  before_last = "{if has_inner_list { "," } else { "" }} {@options.wording.and_word} "
  proof reading.joining_keeps_meaning(phrases, before_last, phrases.size, labels, self)
  listed(phrases, before_last)
}

fn Targets.groups(self, labels: [Text]) -> Map<Series, List<Target>> fails Problem {
  claim if succeeds {
    every _, group in result {
      every target in group { @is_asked_for(target, labels) }
    }
  }

  claim if succeeds {
    every label in labels { @is_in_a_group(label, result) }
  }

  claim if succeeds and labels.size == 1 {
    result.size == 1 and every _, group in result { group.size == 1 }
  }

  var groups = Map<Series, List<Target>>()
  for done, label in labels {
    invariant every _, group in groups {
      every target in group { @is_asked_for(target, labels) }
    }

    invariant every before in labels[..done] { @is_in_a_group(before, groups) }
    invariant if done == 0 { groups.is_empty() }
    invariant if done == 1 {
      groups.size == 1 and every _, group in groups { group.size == 1 }
    }

    target = @find(label)
    groups.get_or_insert(target.number.scope.series, []).push(target)
  }

  groups
}

spec fn Targets.is_asked_for(self, target: Target, labels: [Text]) -> Bool {
  number_at(target.at, self) == target.number
    and any label in labels { leads_to(label, target.at, self) }
}

spec fn Targets.is_in_a_group(self, label: Text, groups: Map<Series, List<Target>>) -> Bool {
  number_for(label, self) is some(number)
    and groups.get(number.scope.series) is some(group)
    and any target in group { target.number == number }
}

// A piece can't know which end will come first, so the ends are put in order.
fn Targets.range(self, from: Str, to: Str, form: Form) -> Line fails Problem {
  claim if succeeds { reads_as(result, :range(from, to, form), self) }

  start = @find(from)
  end = @find(to)
  if start.number.scope.series != end.number.scope.series { fail :mixed_range(from, to) }

  noun = @noun(start.number.scope.series)
  [first, last] = sorted_without_repeats([start, end])
    else return [:words(lead_in(noun.one, form)), :link(start.at)]

  [Run.words(lead_in(noun.many, form))] + @from_to(first, last)
}

fn Targets.mark(self, label: Str) -> Run fails Problem {
  at = @positions[label]
  if @numbers[at]?.scope.series is not some(:note) { fail :not_a_note(label) }
  :mark(at)
}

fn Targets.find(self, label: Str) -> Target fails Problem {
  at = @positions[label]
  if @numbers[at] is some(number) { return Target { at, number } }
  if @blocks[at].content is :heading(..) { fail :unnumbered_heading(label) }
  fail :outside_any_section(label)
}

// Three or more numbers in a row become a range. `labels` is the list that asked for the targets.
fn Targets.parts(self, targets: [Target], labels: ProofOnly<[Text]>) -> List<Line> {
  proved require every target in targets { @is_asked_for(target, labels) }
  claim every part in result {
    links_only_to(part, labels, self) and has_full_ranges(part, labels, self)
  }

  claim every target in targets {
    any part in result { names(part, target.number, self) }
  }

  claim if targets is [only] { result is [part] and part == [:link(only.at)] }

  var parts = List<Line>()
  cuts = stretches(targets)
  for done, (start, end) in cuts {
    invariant every part in parts {
      links_only_to(part, labels, self) and has_full_ranges(part, labels, self)
    }

    invariant every target in targets[..if done == 0 { 0 } else { cuts[done - 1].1 }] {
      any part in parts { names(part, target.number, self) }
    }

    if end - start >= 3 {
      range = @from_to(targets[start], targets[end - 1])
      proof stretch_is_a_range(self, range, targets, start, end, labels)
      parts.push(range)
    } else {
      for at in start..end {
        invariant every target in targets[..at] {
          any part in parts { names(part, target.number, self) }
        }

        invariant if targets.size == 1 { parts.size == at }

        parts.push([:link(targets[at].at)])
      }
    }
  }

  parts
}

proof fn stretch_is_a_range(
  all: Targets,
  range: [Run],
  targets: [Target],
  start: Int,
  end: Int,
  labels: [Text],
) {
  require counts_up(targets, start, end), end - start >= 2
  require every target in targets { all.is_asked_for(target, labels) }
  require range is [:link(first), to, :link(last)]
    and first == targets[start].at
    and is_to(to, all)
    and last == targets[end - 1].at
  claim has_full_ranges(range, labels, all)
  claim every at in start..end { names(range, targets[at].number, all) }

  spec first = targets[start].number
  spec last = targets[end - 1].number
  prove every count in first.count..=last.count {
    any label in labels {
      number_for(label, all) is some(number)
        and number.scope == first.scope
        and number.count == count
    }
  } by {
    prove all.is_asked_for(targets[start + count - first.count], labels)
  }
}

fn Targets.from_to(self, first: Target, last: Target) -> Line {
  [:link(first.at), :words(" {@options.wording.to_word} "), :link(last.at)]
}

// Sorts targets of one series as the document has them, and keeps one for each number. A paragraph
// goes by its section, since it may come after subsections that have later numbers.
fn sorted_without_repeats(targets: [Target]) -> List<Target> {
  claim result.size <= targets.size
  claim every target in result { targets.has(target) }
  claim every target in targets {
    any kept in result { kept.number == target.number }
  }

  var sorted = targets.sorted_by(target => if target.number.scope.series is :note {
    (target.number.count, target.at)
  } else {
    (target.number.owner, target.at)
  })

  sorted.dedup_by(target => target.number)
  sorted
}

// Cuts the targets wherever one's number isn't the next after the one before. Each stretch is the
// position of its first target, and the position after its last.
fn stretches(targets: [Target]) -> List<(Size, Size)> {
  // Every target is in exactly one stretch.
  claim if targets.is_empty() {
    result.is_empty()
  } else {
    result.size > 0 and result[0].0 == 0 and result[result.size - 1].1 == targets.size
  }

  claim every at in 1..result.size { result[at].0 == result[at - 1].1 }

  // A range never takes in a number that wasn't asked for.
  claim every stretch in result { counts_up(targets, stretch.0, stretch.1) }

  var found = List<(Size, Size)>(), start = 0
  for at, target in targets {
    invariant start == (found.last()?.1 else 0) and (at < targets.size or start == at)

    if not (targets.get(at + 1) is some(next) and follows(next.number, target.number)) {
      found.push((start, at + 1))
      start = at + 1
    }
  }

  found
}

fn follows(next: Number, previous: Number) -> Bool {
  next.scope == previous.scope and next.count == previous.count + 1
}

spec fn counts_up(targets: [Target], start: Int, end: Int) -> Bool {
  0 <= start < end <= targets.size and every at in start..end {
    targets[at].number.scope == targets[start].number.scope
      and targets[at].number.count == targets[start].number.count + (at - start)
  }
}

// Puts commas between the parts, and `before_last` between the last two.
fn listed(parts: [Line], before_last: Str) -> Line {
  claim result == reading.joined(parts, before_last, parts.size)
  claim if parts is [only] { result == only }

  var line = Line()
  for at, part in parts {
    if at > 0 {
      line.push(:words(if at == parts.size - 1 { before_last } else { ", " }))
    }

    line.extend(part)
  }

  line
}

internal fn Targets.noun(self, series: Series) -> Noun {
  match series {
    :section => @options.wording.section
    :appendix => @options.wording.appendix
    :note => @options.wording.note
    :item(kind) => @options.counter(kind)?.noun else panic("a counted item has a counter")
  }
}

fn lead_in(noun: Str, form: Form) -> Text {
  match form {
    :lower => "{noun} "
    :capital => "{capitalized(noun)} "
    :number_only => ""
  }
}
