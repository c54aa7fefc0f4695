fn parsed(text: [u8]) -> List<Text> { WordList.parse(text).all.map(word => word.utf8_lossy()) }

test "words are read in either case, once each, whatever whitespace is between them" {
  expect parsed("cat\r\nDog\tCAT  day\n\n") == ["CAT", "DOG", "DAY"]
}

test "a no-break space, or any other of Unicode's, separates words too" {
  space = each("\u{a0}", "\u{b}", "\u{85}", "\u{2009}", "\u{2028}", "\u{3000}")
  expect parsed("cat{space}hat pan{space}") == ["CAT", "HAT", "PAN"]
}

test "commas separate words too" { expect parsed("cat, hat,pan,,") == ["CAT", "HAT", "PAN"] }

test "a byte-order mark doesn't spoil the first word" {
  expect parsed(concat([byte_order_mark, "cat dog"])) == ["CAT", "DOG"]
}

test "a word needs one vowel, a consonant and nothing else" {
  expect parsed("a I boat shy it's café b4t at") == ["AT"]
  expect parsed([0xff, 'a', 't']).is_empty() and parsed("").is_empty()
}

test "every word in the game's own list is short and playable, and each vowel has plenty" {
  list = WordList.built_in()
  expect list.all.size == built_in_text.words().count()
  expect list.all.all(word => 3 <= word.size <= 5)
  for vowel in Vowel.all { expect list.with_vowel(vowel).size >= 200 }
}
