// A document whose numbers have all been worked out, and the terms that claims about one use.

import ./content { Content, Depth, Sort }
import ./counting { Number }
import ./labels
import ./line { Line, Run }
import ./names
import ./notes as footnotes
import ./options { Options }
import ./piece { Block }
import ./reading { is_resolved }
import ./references { Targets }
import ./title_references { are_all_there, are_their_own }
import ./titles { without_marks }

// `noun` and `number` are what a reader sees, such as "Figure" and "2.1". A paragraph has its
// section's. They're empty for an unnumbered heading, and for a paragraph that's in no numbered
// section. A heading's sort is the one that it ends up with, whatever its author wrote.
pub data Element { noun: Text, number: Text, anchor: Text, content: Content<Line> }

pub type Document {
  // One for each block, in the same order. That includes the notes, wherever they were declared.
  pub readonly elements: List<Element>,
  // The positions of the notes, in the order of their numbers.
  pub readonly notes: List<Size>,
  pub readonly options: Options,
  positions: Map<Text, Size>,
  // The words of each title that a reference shows, by its element's position.
  titles: Map<Size, Text>,
  // Each element's scope and count, which say what a range such as "2.1 to 2.3" takes in.
  numbers: ProofOnly<List<Number?>>,
}
  claim have_distinct_anchors(@elements)
  claim names.are_distinct(@elements)
  claim are_all_there(@titles, @elements) and are_their_own(@titles, @elements)

internal fn Document.new(
  take elements: List<Element>,
  take notes: List<Size>,
  take options: Options,
  take positions: Map<Text, Size>,
  take titles: Map<Size, Text>,
  take numbers: ProofOnly<List<Number?>>,
) -> Document {
  proved require have_distinct_anchors(elements) and names.are_distinct(elements)
  proved require are_all_there(titles, elements) and are_their_own(titles, elements)

  Document { elements, notes, options, positions, titles, numbers }
}

// Returns the element that has this label.
pub fn Document.find(self, label: Str) -> read Element? { @elements[try @positions.get(label)] }

// A line of the contents list, for the heading at the position `at`. An appendix's `number` is
// just its letter, and its element has the noun.
pub data Entry { at: Size, depth: Depth, number: Text, title: Text, sort: Sort }

// The titles have no footnote marks, and no links, since each entry is a link itself.
pub fn Document.contents(self) -> List<Entry> {
  var entries = List<Entry>()
  for at, element in @elements {
    if element.content is :heading(depth, line, sort) and depth <= @options.contents_depth {
      title = @text_of(without_marks(line))
      entries.push(Entry { at, depth, number: element.number, title, sort })
    }
  }

  entries
}

// Returns one of this document's lines as plain text.
pub fn Document.text_of(self, line: [Run]) -> Text {
  claim result.bytes == line.flat_map(run => shown(run, @elements, @titles))

  line_text(line, @elements, @titles)
}

internal fn line_text(line: [Run], elements: [Element], titles: Map<Size, Text>) -> Text {
  claim result.bytes == line.flat_map(run => shown(run, elements, titles))

  var text = ""
  for run in line {
    match run {
      :words(words) => text.add(words)
      :link(at) => text.add(elements[at].number)
      :mark(at) => text.add("[{elements[at].number}]")
      :title(at) => text.add(titles[at])
    }
  }

  text
}

spec fn have_distinct_anchors(elements: [Element]) -> Bool {
  every at, element in elements {
    every before in 0..at { elements[before].anchor != element.anchor }
  }
}

// A heading is unnumbered if it's written so or is under one that is. Any other keeps its sort.
internal spec fn has_sort_of(element: Element, blocks: [Block], at: Int) -> Bool {
  some(:heading(depth, _, written)) = blocks.get(at)?.content else return true
  is_under = counting.is_in_unnumbered(blocks[..at], depth - 1)
  element.content is :heading(_, _, sort) and sort == if is_under { :unnumbered } else { written }
}

// Each label leads to the element that was made from its block, and nothing else leads anywhere.
pub spec fn Document.finds_labels_of(self, blocks: [Block]) -> Bool {
  @elements.size == blocks.size and labels.is_index_of(@positions, blocks) and every label: Text {
    if @positions.get(label) is some(at) {
      identical(@find(label), some(@elements[at]))
    } else {
      @find(label) is none
    }
  }
}

// Each heading, item and paragraph shows the number that its place among the blocks gives it.
pub spec fn Document.has_numbers_of(self, blocks: [Block], options: Options) -> Bool {
  @elements.size == blocks.size == @numbers.size and every at, block in blocks {
    if block.content is not :note(_) {
      @elements[at].number.bytes == counting.number_of(blocks, at, options)
        and counting.is_number_of(@numbers[at], blocks, at, options)
        and has_sort_of(@elements[at], blocks, at)
    }
  }
}

// The notes are listed once each, by first mention, and show 1, 2, 3 and so on in that order.
// No range between two different notes has a say in it.
pub spec fn Document.has_notes_of(self, blocks: [Block]) -> Bool {
  @elements.size == blocks.size == @numbers.size
    and footnotes.has_each_note_once(@notes, blocks)
    and footnotes.are_by_first_mention(@notes, blocks, @positions)
    and footnotes.owe_nothing_to_ranges(@notes, blocks, @positions)
    and every place, at in @notes {
      @elements[at].number.bytes == signed_decimal(place + 1)
        and counting.is_note_number(@numbers[at], place + 1)
    }
}

// Each element has its block's content, and each reference in it leads to its label's element.
pub spec fn Document.has_words_of(self, blocks: [Block]) -> Bool {
  @elements.size == blocks.size == @numbers.size
    and (every at, element in @elements { element.number.bytes == counting.bytes_of(@numbers[at]) })
    and every at, block in blocks {
      is_resolved(@elements[at].content, block.content, Targets {
        positions: @positions,
        blocks,
        numbers: @numbers,
        options: @options,
      })
    }
}

// A link or a mark shows the very number that its element has, and a title that element's words.
internal spec fn shown(run: Run, elements: [Element], titles: Map<Size, Text>) -> [u8] {
  match run {
    :words(words) => words.bytes
    :link(at) => if at < elements.size { elements[at].number.bytes } else { [] }
    :mark(at) => if at < elements.size { ['['] + elements[at].number.bytes + [']'] } else { [] }
    :title(at) => if titles.get(at) is some(words) { words.bytes } else { [] }
  }
}
