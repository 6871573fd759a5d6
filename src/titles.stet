// Works out the words of the titles that references show.

import ./document { Element, line_text }
import ./piece { Block }
import ./plain { on_one_line }
import ./problem { Problem }
import ./wording { Run }

// Returns the words of each title that some element shows, by the position of the title's own
// element. A title can show others, which are worked out first. Each is only worked out once.
pub fn collect(elements: [Element], blocks: [Block]) -> Map<Size, Text> fails Problem {
  var waiting = elements
    .flat_map(element => element.content.words().flat_map(line => targets_in(line)))
    .reversed()
  var titles = Map<Size, Text>(), put_off = Set<Size>()
  while waiting.pop() is some(at) {
    if titles.has(at) { continue }

    line = elements[at].content.title() else fail :no_title(label_of(blocks[at]))
    missing = targets_in(line).filter(inner => not titles.has(inner))
    if missing.is_empty() {
      words = on_one_line(line_text(line.filter(run => run is not :mark(_)), elements, titles))
      if words.is_blank() { fail :no_title(label_of(blocks[at])) }
      titles[at] = words
    } else {
      // If it's been put off before, then one of the titles that it's waiting for has asked for it.
      if not put_off.add(at) { fail :circular_title(label_of(blocks[at])) }
      waiting.push(at)
      waiting.extend(missing.reversed())
    }
  }

  titles
}

// The position of each element whose title the line shows.
fn targets_in(line: [Run]) -> List<Size> {
  line.filter_map(run => if run is :title(at) { some(at) } else { none })
}

fn label_of(target: Block) -> Text { target.label else panic("a reference's target has a label") }
