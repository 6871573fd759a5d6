// Gives each element a name that links can lead to.

import unicode

// The anchor that an element would like. One that comes from a label has first choice, so that a
// link from outside still works after someone adds a heading with the same words.
pub data Wish { name: Text, is_label: Bool }

// Grants each wish if it can, and otherwise adds "-2", "-3" and so on. `in_use` has the ids that
// are on the page already.
pub fn unique(wishes: [Wish], in_use: Set<Text>) -> List<Text> {
  claim result.size == wishes.size
  claim every at, anchor in result { not result[..at].has(anchor) }
  claim every anchor in result { not in_use.has(anchor) }

  var reserved = Set<Text>()
  for wish in wishes {
    if wish.is_label { reserved.add(wish.name) }
  }

  // Each name's search carries on where it left off, or many equal titles would take quadratic
  // time.
  var anchors = List<Text>(), taken = copy in_use, last_suffix = Map<Text, Int>()
  for wish in wishes {
    invariant every anchor in anchors { taken.has(anchor) and not in_use.has(anchor) }
    invariant every id in in_use { taken.has(id) }

    var anchor = copy wish.name, has_first_choice = wish.is_label
    while taken.has(anchor) or (reserved.has(anchor) and not has_first_choice) {
      edit suffix = last_suffix.get_or_insert(wish.name, 1)
      suffix += 1
      anchor = "{wish.name}-{suffix}"
      has_first_choice = false
    }

    taken.add(anchor)
    anchors.push(anchor)
  }

  anchors
}

// Keeps the letters and digits of any script, in lower case, with one hyphen for each gap. This
// returns none if there aren't any.
pub fn slug(text: Str) -> Text? {
  visible = unicode.split_where(text, unicode.is_default_ignorable).join("")
  var spaced = "", is_on_letter = false
  for c in unicode.nfc(unicode.lower(visible)).chars {
    // Many scripts write their vowels as marks, but a mark on anything else is no part of a word.
    is_on_letter = unicode.is_letter(c) or (is_on_letter and is_mark(c))
    spaced.push_char(if is_on_letter or unicode.is_digit(c) { c } else { ' ' })
  }

  if spaced.is_blank() { none } else { spaced.words().list().join("-") }
}

fn is_mark(c: Char) -> Bool { unicode.category(c).label.starts_with("M") }
