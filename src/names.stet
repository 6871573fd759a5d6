// Checks that no two things have one name. A name is a noun and a number, such as "Figure 1.1".

import ./counting { Number, Series }
import ./document { Element }
import ./problem { Problem }

// Kinds can share a noun, so a count that's new in its scope can still give a name that's taken.
// `numbers` has each element's number.
pub fn check(elements: [Element], numbers: [Number?]) fails Problem {
  claim succeeds == are_distinct(elements)
  claim succeeds or fails :duplicate_name(..)

  // The position of the element that has each name.
  var owners = Map<(Str, Str), Size>()
  for at, element in elements {
    invariant every name, _ in owners {
      any other in elements[..at] {
        has_name(other) and other.noun == name.0 and other.number == name.1
      }
    }

    // A paragraph only borrows its section's name, and an unnumbered heading has none.
    if element.content is :paragraph(_) | :heading(_, _, :unnumbered) { continue }

    if owners.put((element.noun, element.number), at) is some(first) {
      name = "{element.noun} {element.number}"
      fail :duplicate_name(name, counted_in(numbers[first]), counted_in(numbers[at]))
    }
  }
}

fn counted_in(number: Number?) -> Series {
  number?.scope.series else panic("whatever has a name was counted")
}

// No two elements show both the same noun and the same number, unless one has no name.
pub spec fn are_distinct(elements: [Element]) -> Bool {
  every at, element in elements {
    not has_name(element) or every other in elements[..at] {
      not has_name(other) or other.noun != element.noun or other.number != element.number
    }
  }
}

spec fn has_name(element: Element) -> Bool {
  element.content is not (:paragraph(_) | :heading(_, _, :unnumbered))
}
