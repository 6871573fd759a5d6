// Gives each element an anchor, which is the id that links to it lead to.

import html
import unicode
import ./counting { Number }
import ./options { Options }
import ./piece { Block }

// The anchor that an element would like. One that comes from a label has first choice, so that a
// link from outside still works after someone adds a heading with the same words.
data Wish { anchor: Text, is_label: Bool }

// Returns each block's anchor. `numbers` has each block's number.
pub fn choose(blocks: [Block], numbers: [Number?], options: Options) -> List<Text> {
  claim result.size == blocks.size
  claim every at, anchor in result { not result[..at].has(anchor) }

  wishes = List.filled_by(blocks.size, at => wish_for(blocks[at], numbers[at], options))
  unique(wishes, in_use: Set.of(blocks.flat_map(custom_ids)))
}

// An anchor comes from the block's label, or else from a heading's words, so that it outlasts a
// change of number.
fn wish_for(block: Block, number: Number?, options: Options) -> Wish {
  if block.label is some(label) and slug(label) is some(stem) {
    return Wish { anchor: options.anchor_prefix + stem, is_label: true }
  }

  shown = number?.text else ""
  stem = match block.content {
    :heading(_, title, :appendix) => slug(title.own_text()) else slug("appendix {shown}")
    :heading(_, title, _) => slug(title.own_text()) else slug("section {shown}")
    :item(kind, ..) => slug("{kind} {shown}")
    :note(_) => slug("note {shown}")
    :paragraph(_) => slug("p {shown}")
  }

  Wish {
    anchor: options.anchor_prefix + (stem else panic("a number has a letter or a digit")),
    is_label: false,
  }
}

// The ids that a custom body brings to the page.
fn custom_ids(block: Block) -> List<Text> {
  :item(_, _, :custom(_, body)) = block.content else return []
  var ids = List<Text>()
  for token in html.tokenizer(body.text()) {
    if token is :start(tag) and tag.get("id") is some(id) { ids.push(id) }
  }

  ids
}

// Grants each wish if it can, and otherwise adds "-2", "-3" and so on. `in_use` has the ids that
// are on the page already.
fn unique(wishes: [Wish], in_use: Set<Text>) -> List<Text> {
  claim result.size == wishes.size
  claim every at, anchor in result { not result[..at].has(anchor) }
  claim every anchor in result { not in_use.has(anchor) }

  var reserved = Set<Text>()
  for wish in wishes {
    if wish.is_label { reserved.add(wish.anchor) }
  }

  // Each wish's search carries on where it left off, or many equal titles would take quadratic
  // time.
  var anchors = List<Text>(), taken = copy in_use, last_suffix = Map<Text, Int>()
  for wish in wishes {
    invariant every anchor in anchors { taken.has(anchor) and not in_use.has(anchor) }
    invariant every id in in_use { taken.has(id) }

    var anchor = copy wish.anchor, has_first_choice = wish.is_label
    while taken.has(anchor) or (reserved.has(anchor) and not has_first_choice) {
      edit suffix = last_suffix.get_or_insert(wish.anchor, 1)
      suffix += 1
      anchor = "{wish.anchor}-{suffix}"
      has_first_choice = false
    }

    taken.add(anchor)
    anchors.push(anchor)
  }

  anchors
}

// Keeps the letters and digits of any script, in lower case, with one hyphen for each gap. This
// returns none if there aren't any.
fn slug(text: Str) -> Text? {
  visible = unicode.split_where(text, unicode.is_default_ignorable).join("")
  var spaced = "", is_on_letter = false
  for c in unicode.nfc(unicode.lower(visible)).chars {
    // Many scripts write their vowels as marks, but a mark on anything else is no part of a word.
    is_on_letter = unicode.is_letter(c) or (is_on_letter and is_mark(c))
    spaced.push_char(if is_on_letter or unicode.is_digit(c) { c } else { ' ' })
  }

  if spaced.is_blank() { none } else { spaced.words().list().join("-") }
}

fn is_mark(c: Char) -> Bool { unicode.category(c).label.starts_with("M") }
