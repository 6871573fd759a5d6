// Puts the model's phrases into words.

import numbered { Form }
import ./expected { Model, Phrase }

// Part of what a reader sees. A `link` shows the number of the block at that position, and a
// `title` its title.
pub type Seen = words(Text) | link(Int) | mark(Int) | title(Int)

// What a reader sees of some phrases.
pub fn seen_in(model: Model, phrases: [Phrase]) -> List<Seen> {
  var seen: List<Seen> = [:words("x")]
  for phrase in phrases {
    seen.extend(match phrase {
      :text(text) => [Seen.words(text)]
      :cite(at) => [Seen.mark(at)]
      :list(positions, form) => [Seen.words(",")] + seen_list(model, positions, form)
      :range(from, to, form) => [Seen.words(",")] + seen_range(model, from, to, form)
      :title(at) => [Seen.words("§"), Seen.title(at)]
    })
  }

  seen
}

pub fn words_of(model: Model, phrases: [Phrase], with_marks: Bool = true) -> Text {
  var text = ""
  for part in seen_in(model, phrases) {
    match part {
      :words(words) => text.add(words)
      :link(at) => text.add(model.blocks[at].number.text)
      :mark(at) => if with_marks { text.add("[{model.blocks[at].number.text}]") }
      :title(at) => text.add(title_of(model, at))
    }
  }

  text
}

pub fn title_of(model: Model, at: Int) -> Text {
  words_of(model, model.blocks[at].phrases, with_marks: false)
}

fn seen_list(model: Model, positions: [Int], form: Form) -> List<Seen> {
  var nouns = List<Text>()
  for at in positions { nouns.push_unique(model.blocks[at].noun) }

  var groups = List<List<Seen>>(), last_joint = " and "
  for noun in nouns {
    named = as_printed(model, positions.filter(at => model.blocks[at].noun == noun))
    parts = with_ranges(model, named)
    if parts.size > 1 { last_joint = ", and " }
    own_form = if form is :capital and noun != nouns[0] { Form.lower } else { form }
    groups.push([lead(noun, named.size, own_form)] + joined(parts, " and "))
  }

  joined(groups, last_joint)
}

fn seen_range(model: Model, from: Int, to: Int, form: Form) -> List<Seen> {
  ends = as_printed(model, [from, to])
  name = lead(model.blocks[from].noun, ends.size, form)
  if ends is [first, last] { [name] + from_to(first, last) } else { [name, :link(from)] }
}

// Goes through the document for the numbers of these blocks, which are of one kind, and keeps the
// first block that has each.
fn as_printed(model: Model, positions: [Int]) -> List<Int> {
  var kept = List<Int>()
  for at in model.reading_order() {
    printed = model.blocks[at]
    if printed.step is :paragraph(_) or printed.noun != model.blocks[positions[0]].noun { continue }
    alike = positions.filter(other => model.blocks[other].number.text == printed.number.text)
    if alike.min() is some(first) { kept.push(first) }
  }

  kept
}

fn with_ranges(model: Model, positions: [Int]) -> List<List<Seen>> {
  var parts = List<List<Seen>>(), start = 0
  while start < positions.size {
    first = model.blocks[positions[start]].number
    var size = 1
    while positions.get(start + size) is some(at)
        and model.blocks[at].number.parent == first.parent
        and model.blocks[at].number.count == first.count + size {
      size += 1
    }

    if size >= 3 {
      parts.push(from_to(positions[start], positions[start + size - 1]))
      start += size
    } else {
      parts.push([:link(positions[start])])
      start += 1
    }
  }

  parts
}

fn from_to(first: Int, last: Int) -> List<Seen> { [:link(first), :words(" to "), :link(last)] }

fn joined(parts: [List<Seen>], last_joint: Str) -> List<Seen> {
  [only] = parts
    else return parts[0]
      + [Seen.words(if parts.size == 2 { last_joint } else { ", " })]
      + joined(parts[1..], last_joint)

  only
}

fn lead(noun: Str, count: Int, form: Form) -> Seen {
  plural: Text = if noun == "appendix" { "appendices" } else { "{noun}s" }
  word = if count == 1 { "{noun} " } else { "{plural} " }
  match form {
    :lower => :words(word)
    :capital => :words(with_capital(word))
    :number_only => :words("")
  }
}

pub fn with_capital(word: Str) -> Text { word[..1].upper_ascii() + word[1..] }
