// Writes a count as a reader sees it.

// The fourteenth item is "14", "n" or "XIV". After "z" comes "aa", and past 3,999 a Roman numeral
// has one M for each thousand.
pub type Numerals = digits | letters | roman

pub type FirstLetter = u8 where it == 'a' or it == 'A'

// Writes a count after its parent's number, which is empty if there's no parent. A letter needs no
// dot after a digit, as in "2.1a", since it's plain where one ends and the other begins.
pub fn write(parent: Str, count: Int, numerals: Numerals) -> Text {
  require count >= 1
  claim result.bytes == spelled_under(parent.bytes, count, numerals)

  last = parent.bytes.last() else return numeral(count, numerals)
  dot = if numerals is :letters and last.is_digit() { "" } else { "." }
  "{parent}{dot}{numeral(count, numerals)}"
}

// Writes an appendix's count. After "Z" comes "AA".
pub fn in_capitals(count: Int) -> Text {
  claim result.bytes == letters_for(count, 'A')

  in_letters(count, 'A')
}

fn numeral(count: Int, numerals: Numerals) -> Text {
  claim if count >= 1 { result.bytes == spelled(count, numerals) }

  match numerals {
    :digits => "{count}"
    :letters => in_letters(count, 'a')
    :roman => in_roman(count)
  }
}

fn in_letters(count: Int, first: FirstLetter) -> Text {
  claim result.bytes == letters_for(count, first)

  var text = "", left = count
  while left > 0 {
    invariant letters_for(left, first) + text.bytes == letters_for(count, first)

    text = "{Char(first + u8((left - 1) % 26))}{text}"
    left = (left - 1) / 26
  }

  text
}

const roman_symbols: List<(Int, Text)> = [
  (1000, "M"),
  (900, "CM"),
  (500, "D"),
  (400, "CD"),
  (100, "C"),
  (90, "XC"),
  (50, "L"),
  (40, "XL"),
  (10, "X"),
  (9, "IX"),
  (5, "V"),
  (4, "IV"),
  (1, "I"),
]

fn in_roman(count: Int) -> Text {
  claim if count >= 0 { result.bytes == roman_for(count) }

  var text = "", left = count
  for at, (value, symbol) in roman_symbols {
    invariant if count >= 0 { text.bytes + roman_for(left) == roman_for(count) }

    if count >= 0 {
      proof symbol_comes_next(at, left)
    }

    text.add(symbol.repeat(left / value))
    left %= value
  }

  text
}

pub spec fn spelled_under(parent: [u8], count: Int, numerals: Numerals) -> [u8] {
  if parent.is_empty() { return spelled(count, numerals) }
  is_joined = numerals is :letters and '0' <= parent[parent.size - 1] <= '9'
  parent + (if is_joined { [] } else { ['.'] }) + spelled(count, numerals)
}

spec fn spelled(count: Int, numerals: Numerals) -> [u8] {
  match numerals {
    :digits => signed_decimal(count)
    :letters => letters_for(count, 'a')
    :roman => roman_for(count)
  }
}

pub spec fn letters_for(count: Int, first: FirstLetter) -> [u8] {
  if count <= 0 {
    []
  } else {
    letters_for((count - 1) / 26, first) + [u8(Int(first) + (count - 1) % 26)]
  }
}

// The thousands, and then the hundreds, the tens and the ones.
spec fn roman_for(count: Int) -> [u8] {
  repeated_byte('M', count / 1000)
    + roman_digit(count / 100 % 10, 'C', 'D', 'M')
    + roman_digit(count / 10 % 10, 'X', 'L', 'C')
    + roman_digit(count % 10, 'I', 'V', 'X')
}

spec fn roman_digit(digit: Int, one: u8, five: u8, ten: u8) -> [u8] {
  match digit {
    1 => [one]
    2 => [one, one]
    3 => [one, one, one]
    4 => [one, five]
    5 => [five]
    6 => [five, one]
    7 => [five, one, one]
    8 => [five, one, one, one]
    9 => [one, ten]
    else => []
  }
}

proof fn symbol_comes_next(at: Int, left: Int) {
  require 0 <= at < roman_symbols.size, left >= 0, at == 0 or left < roman_symbols[at - 1].0
  claim roman_for(left)
      == roman_symbols[at].1.bytes.repeat(left / roman_symbols[at].0)
        + roman_for(left % roman_symbols[at].0) by {
    cases at
  }
}
