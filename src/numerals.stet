// Writes a count as a reader sees it.

// The fourteenth item is "14", "n" or "XIV". After "z" comes "aa", and past 3,999 a Roman numeral
// has one M for each thousand.
pub type Numerals = digits | letters | roman

// Writes a count after its parent's number, which is empty if there's no parent. A letter needs no
// dot after a digit, as in "2.1a", since it's plain where one ends and the other begins.
pub fn write(parent: Str, count: Int, numerals: Numerals) -> Text {
  require count >= 1

  last = parent.bytes.last() else return numeral(count, numerals)
  dot = if numerals is :letters and last.is_digit() { "" } else { "." }
  "{parent}{dot}{numeral(count, numerals)}"
}

fn numeral(count: Int, numerals: Numerals) -> Text {
  match numerals {
    :digits => "{count}"
    :letters => in_letters(count)
    :roman => in_roman(count)
  }
}

fn in_letters(count: Int) -> Text {
  var text = "", left = count
  while left > 0 {
    text = "{Char('a' + u8((left - 1) % 26))}{text}"
    left = (left - 1) / 26
  }

  text
}

const roman_symbols: List<(Int, Text)> = [
  (1000, "M"),
  (900, "CM"),
  (500, "D"),
  (400, "CD"),
  (100, "C"),
  (90, "XC"),
  (50, "L"),
  (40, "XL"),
  (10, "X"),
  (9, "IX"),
  (5, "V"),
  (4, "IV"),
  (1, "I"),
]

fn in_roman(count: Int) -> Text {
  var text = "", left = count
  for (value, symbol) in roman_symbols {
    text.add(symbol.repeat(left / value))
    left %= value
  }

  text
}
