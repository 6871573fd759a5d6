test write {
  "", 14, :digits    => "14"
  "2", 14, :digits   => "2.14"
  "", 26, :letters   => "z"
  "", 27, :letters   => "aa"
  "", 702, :letters  => "zz"
  "", 703, :letters  => "aaa"
  "2.1", 1, :letters => "2.1a"
  "a", 1, :letters   => "a.a"
  "2", 14, :roman    => "2.XIV"
  "", 1994, :roman   => "MCMXCIV"
  "", 3888, :roman   => "MMMDCCCLXXXVIII"
  "", 4449, :roman   => "MMMMCDXLIX"
}

test in_capitals {
  1   => "A"
  26  => "Z"
  27  => "AA"
  702 => "ZZ"
  703 => "AAA"
}

test "no two counts are written alike" {
  numerals = each(Numerals.all)
  expect Set.of(List.filled_by(5000, at => write("", at + 1, numerals))).size == 5000
}
