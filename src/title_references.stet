// Works out the words of the titles that references show.

import ./document { Element, line_text, shown }
import ./line { Run }
import ./piece { Block, spans_in }
import ./problem { Problem }
import ./titles { counts_as_empty, on_one_line, without_marks }

// Refuses a reference to a note's title. `collect` would too, but it comes last. An author who
// wrote `ref_title` for `cite` would first be told that the note is never mentioned, and not why.
pub fn refuse_notes(blocks: [Block], positions: Map<Text, Size>) fails Problem {
  claim succeeds or fails :no_title(_)
  claim if succeeds {
    every block in blocks {
      every span in spans_in(block) {
        if span is :title(label) and positions.get(label) is some(at) {
          blocks.get(at)?.content is not some(:note(_))
        }
      }
    }
  }

  for block in blocks {
    // This test is only for speed: `spans` copies all of a block's text, and few show a title.
    if not block.content.any_words(prose => prose.spans.any(span => span is :title(_))) { continue }
    for span in block.spans() {
      if span is :title(label) and blocks[positions[label]].is_note() { fail :no_title(label) }
    }
  }
}

// Returns the words of each title that some element shows, by the position of the title's own
// element. A title can show others, which are worked out first. Each is only worked out once.
pub fn collect(elements: [Element], blocks: [Block]) -> Map<Size, Text> fails Problem {
  claim if succeeds {
    are_all_there(result, elements) and are_their_own(result, elements)
  }

  claim succeeds or fails :no_title(_) | :circular_title(_)

  var waiting = all_targets(elements).reversed()
  var titles = Map<Size, Text>(), put_off = Set<Size>()
  spec asked = waiting
  while waiting.pop() is some(at) {
    invariant every target in asked { titles.has(target) or waiting.has(target) }
    invariant are_their_own(titles, elements)

    if titles.has(at) { continue }

    line = elements[at].content.title() else fail :no_title(blocks[at].known_label())
    missing = targets_in(line).filter(inner => not titles.has(inner))
    if missing.is_empty() {
      text = line_text(without_marks(line), elements, titles)
      words = on_one_line(text)
      if counts_as_empty(words) { fail :no_title(blocks[at].known_label()) }
      spec before = titles
      prove are_words_of(words, line, elements, before)
      titles[at] = words

      // A new title changes none of those that are done.
      prove every other, found in titles {
        if elements[other].content is :heading(_, written, _) | :item(_, written, _) {
          are_words_of(found, written, elements, titles)
        }
      } by {
        if elements[other].content is :heading(_, written, _) | :item(_, written, _) {
          words_stay(found, written, elements, before, titles)
        }
      }
    } else {
      // If it's been put off before, then one of the titles that it's waiting for has asked for it.
      if not put_off.add(at) { fail :circular_title(blocks[at].known_label()) }
      waiting.push(at)
      waiting.extend(missing.reversed())
    }
  }

  titles
}

// The position of each element whose title is shown anywhere.
fn all_targets(elements: [Element]) -> List<Size> {
  claim every element in elements {
    every line in element.content.words() {
      every run in line {
        if run is :title(at) { result.has(at) }
      }
    }
  }

  var targets = List<Size>()
  for done, element in elements {
    invariant every before in elements[..done] {
      every line in before.content.words() {
        every run in line {
          if run is :title(at) { targets.has(at) }
        }
      }
    }

    // This test is only for speed: `words` copies every line, and few elements show a title.
    if not element.content.any_words(line => line.any(run => run is :title(_))) { continue }
    for line in element.content.words() { targets.extend(targets_in(line)) }
  }

  targets
}

// The position of each element whose title the line shows.
fn targets_in(line: [Run]) -> List<Size> {
  claim every run in line {
    if run is :title(at) { result.has(at) }
  }

  line.filter_map(run => if run is :title(at) { some(at) } else { none })
}

// There are words for each title that's shown anywhere.
pub spec fn are_all_there(titles: Map<Size, Text>, elements: [Element]) -> Bool {
  every element in elements {
    every line in element.content.words() { has_titles_in(line, titles) }
  }
}

spec fn has_titles_in(line: [Run], titles: Map<Size, Text>) -> Bool {
  every run in line {
    if run is :title(at) { titles.has(at) }
  }
}

// The words at each position are those of the heading or the item that's there, and can be seen.
pub spec fn are_their_own(titles: Map<Size, Text>, elements: [Element]) -> Bool {
  every at, words in titles {
    at < elements.size
      and elements[at].content is :heading(_, line, _) | :item(_, line, _)
      and are_words_of(words, line, elements, titles)
      and not counts_as_empty(words)
  }
}

// The words are what the line shows where it's written, without its marks, and on one line.
spec fn are_words_of(
  words: Text,
  line: [Run],
  elements: [Element],
  titles: Map<Size, Text>,
) -> Bool {
  has_titles_in(line, titles) and any text: Text {
    text.bytes
        == line.filter(run => run is not :mark(_)).flat_map(run => shown(run, elements, titles))
      and words == on_one_line(text)
  }
}

proof fn words_stay(
  words: Text,
  line: [Run],
  elements: [Element],
  before: Map<Size, Text>,
  after: Map<Size, Text>,
) {
  require are_words_of(words, line, elements, before)
  require every at, found in before { after.get(at) == found }
  claim are_words_of(words, line, elements, after)

  unmarked = line.filter(run => run is not :mark(_))
  prove every run in unmarked { shown(run, elements, before) == shown(run, elements, after) }
  prove unmarked.flat_map(run => shown(run, elements, before))
    == unmarked.flat_map(run => shown(run, elements, after))
}
