// The vowels, and the list of words that a vowel can hide in.
import unicode

pub table Vowel | letter: u8 {
  a             | 'A'
  e             | 'E'
  i             | 'I'
  o             | 'O'
  u             | 'U'
}

pub fn Vowel.text(self) -> Text { "{Char(@letter)}" }

pub fn vowel_for(letter: u8) -> Vowel? { Vowel.all.first_where(vowel => vowel.letter == letter) }

// A word's letters, as ASCII capitals.
pub type Word = List<u8>

pub type WordList {
  pub readonly all: Set<Word>,
  // How many entries weren't playable, counting each time that one was given.
  pub readonly left_out: Int,
  by_vowel: List<List<Word>>,
} where by_vowel.size == Vowel.all.size

// This has no words of two letters, which would put a hiding place beside nearly every consonant.
const built_in_text: [u8] = embed "words.txt"

const byte_order_mark: [u8] = [0xef, 0xbb, 0xbf]

// Says whether the text begins with either of UTF-16's byte-order marks.
pub fn is_utf16(text: [u8]) -> Bool { text.be16(0) is some(0xfeff | 0xfffe) }

pub fn WordList.built_in() -> WordList { WordList.parse(built_in_text) }

// Reads words in either case, with whitespace or commas between them. Those that she could never
// complete are left out, so that a whole dictionary can be given.
pub fn WordList.parse(text: [u8]) -> WordList {
  var all = Set<Word>(), left_out = 0
  decoded = (text.strip_prefix(byte_order_mark) else text).utf8_lossy()
  for stretch in decoded.split(',') {
    for entry in unicode.words(stretch) {
      word = entry.bytes.upper_ascii()
      if is_playable(word) { all.add(word) } else { left_out += 1 }
    }
  }

  // A street picks its words by position, which mustn't depend on the order that they were given
  // in.
  in_order = all.keys().sorted_by(word => (word.size, word[..]))
  by_vowel = Vowel.all.map(vowel => in_order.filter(word => word.has(vowel.letter)))
  WordList { all, left_out, by_vowel }
}

// Returns the playable words, in an order that doesn't depend on how they were given.
pub fn WordList.spelled_out(self) -> List<u8> {
  var text = List<u8>()
  for group in @by_vowel {
    for word in group {
      text.extend(word)
      text.push(' ')
    }
  }

  text
}

// Returns the list that was spelled out as `text`.
pub fn WordList.restored(text: [u8], left_out: Int) -> WordList {
  WordList { ..WordList.parse(text), left_out }
}

pub fn WordList.with_vowel(self, vowel: Vowel) -> [Word] { @by_vowel[Int(vowel)] }

// She's the only vowel at large, and needs at least one consonant beside her.
fn is_playable(word: [u8]) -> Bool {
  word.size >= 2
    and word.all(letter => letter.is_letter())
    and word.count(letter => vowel_for(letter) is not none) == 1
}
