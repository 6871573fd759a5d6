// Running text once its references have been put into words. It's what Prose turns into.

// A `link` shows the number of the element at that position, and a `mark` shows it as a footnote's
// mark. A `title` shows the words of that element's title. None of them has text of its own, so it
// can't disagree with its target. `Document.text_of` gives the text.
pub type Run = words(Text) | link(Size) | mark(Size) | title(Size)
pub type Line = List<Run>
