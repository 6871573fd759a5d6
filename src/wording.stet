// Puts references into words.

import ./counting { Number, Series }
import ./options { Noun, Options, capitalized }
import ./problem { Problem }
import ./prose { Form, Prose }

// A `link` shows the number of the element at that position. It has no number of its own, so the
// two can't disagree.
pub type Run = words(Text) | link(Size)
pub type Line = List<Run>

// Each label's position, and the number of the block at each position.
internal data Targets { positions: read Map<Text, Size>, numbers: [Number?], options: read Options }

// All the labels in the prose have to be declared.
internal fn Targets.resolve(self, prose: Prose) -> Line fails Problem {
  var line = Line()
  for span in prose.spans {
    match span {
      :text(text) => line.push(:words(text))
      :reference(label, form) => {
        at = @positions[label]
        number = @numbers[at] else fail :outside_any_section(label)
        line.push(:words(lead_in(@noun(number.scope.series).one, form)))
        line.push(:link(at))
      }
    }
  }

  line
}

internal fn Targets.noun(self, series: Series) -> Noun {
  match series {
    :section => @options.section_noun
    :item(kind) => @options.counter(kind)?.noun else panic("a counted item has a counter")
  }
}

fn lead_in(noun: Str, form: Form) -> Text {
  match form {
    :lower => "{noun} "
    :capital => "{capitalized(noun)} "
    :number_only => ""
  }
}
