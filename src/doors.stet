// Telling when two addresses are one door. If "B-14" and "H.No. b 14" were two households, that
// home would get two draws.
import unicode

// Returns the words and numbers of an address, without what varies in how people write them.
pub fn key_of(address: Str) -> Text {
  words = words_of(unicode.name_key(address))
  var kept = List<Text>()
  for i, word in words {
    // An H by itself names a block, but in "H.No." it only stands for "house".
    is_filler =
      word is "house" | "flat" | "no" | "number" or (word == "h" and words.get(i + 1) == "no")
    ends_ordinal = word is "st" | "nd" | "rd" | "th" and kept.last()?.to_int() is not none
    if is_filler or ends_ordinal { continue }
    kept.push(
      if word.to_int() is some(number) { "{number}" } else { usual_spelling(word) else word }
    )
  }

  kept.join(" ")
}

table usual_spelling(word: Str) -> Str? {
  "first"  => "1"
  "second" => "2"
  "third"  => "3"
  "fourth" => "4"
  "flr"    => "floor"
  else     => none
}

// Splits at punctuation and spaces, and also between a letter and a digit. Digits of any script
// become 0 to 9.
fn words_of(text: Str) -> List<Text> {
  var spaced = "", was_digit = false
  for character in text.chars {
    if unicode.is_default_ignorable(character) { continue }
    digit = unicode.digit_value(character)
    if was_digit != (digit is not none) { spaced.push(' ') }
    was_digit = digit is not none
    if digit is some(value) {
      spaced.add("{value}")
    } else if unicode.is_punctuation_or_symbol(character) {
      spaced.push(' ')
    } else {
      spaced.push_char(character)
    }
  }

  unicode.words(spaced).map(word => Text(word))
}
