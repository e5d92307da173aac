// Telling when two addresses are one door. If "B-14" and "H.No. b 14" were two households, that
// home would get two draws.
//
// An address becomes a key in four passes. This is what each makes of "H.No. R.Z.-14 Secondfloor":
//   1. split_into_words   h no r z 14 secondfloor
//   2. set_words_apart    h no r z 14 2 nd floor
//   3. usual_wording      r z 14 2 floor
//   4. run_together       rz 14 sf
//
// This file has the passes, and its parts have what they need to know about each kind of word.
part doors/numbers, doors/floors, doors/labels, doors/block_names

import unicode

// Two addresses are one door if they have the same key.
pub fn key_of(address: Str) -> Text {
  run_together(usual_wording(set_words_apart(split_into_words(address))))
}

// This is for sorting and searching, so it skips the two passes that cut words up or join them.
pub fn wording_of(address: Str) -> Text { usual_wording(split_into_words(address)) }

// ## Pass 1: case and punctuation stop mattering

// Splits at punctuation and spaces, and also between a letter and a digit. Digits of any script
// become 0 to 9.
fn split_into_words(address: Str) -> List<Text> {
  text = split_h_from_block_words(unicode.name_key(address))
  var spaced = "", was_digit = false
  for character in text.chars {
    if unicode.is_default_ignorable(character) { continue }
    digit = unicode.digit_value(character)
    if was_digit != (digit is not none) { spaced.push(' ') }
    was_digit = digit is not none
    if digit is some(value) {
      spaced.add("{value}")
    } else if unicode.is_punctuation_or_symbol(character) {
      spaced.push(' ')
    } else {
      spaced.push_char(character)
    }
  }

  unicode.words(spaced).map(word => Text(word))
}

// ## Pass 2: words that a later pass could misread are made to stand alone

// A few words can lose letters to a neighbour that they're run into. This finds them however
// they're spaced.
fn set_words_apart(words: [Text]) -> List<Text> {
  var wording = words.join(" ")
  wording = mend_each(wording, floor_set_apart)
  wording = mend_each(wording, third_set_apart)
  wording = mend_each(wording, house_set_apart)
  wording.words().map(word => Text(word))
}

// Copies the wording, and after each letter lets `mend` replace all that has been copied.
fn mend_each(wording: Str, mend: fn(Str) -> Text?) -> Text {
  var copied = ""
  for letter in wording.chars {
    copied.push_char(letter)
    if letter != ' ' and mend(copied) is some(mended) { copied = mended }
  }

  copied
}

// Returns none unless the wording ends with this word.
fn word_set_apart(wording: Str, word: Str) -> Text? {
  before = try strip_spaced(wording, word)
  "{before} {word} "
}

// ## Pass 3: whole words are read beside their neighbours

// Leaves out labels and the endings of ordinals, and writes numbers in digits. Whatever is known by
// where its word begins, such as a Roman numeral or the H of "H.No.", has to be read here.
fn usual_wording(words: [Text]) -> Text {
  var kept = List<Text>()
  for i, written in words {
    var word: Str = written
    if begins_h_no(words[i..]) and not awaits_block_name(kept) { word = word.trim_prefix("h") }
    if floor_numeral(words, i) is some((numeral, size)) {
      kept.push(numeral.digits)
      word = word[size..]
    }

    if word.is_empty() or label_words.has(word) or ends_ordinal(word, kept) { continue }
    kept.push(in_digits(word) else with_floor_in_full(word))
  }

  kept.join(" ")
}

// ## Pass 4: spaces between letters stop mattering

// Joins the letters, and keeps the numbers apart. Until the end, each number has a space on both
// sides, which `shortenings` rely on.
fn run_together(wording: Str) -> Text {
  var key = ""
  for word in wording.words() {
    if is_number(word) {
      key.add(" {word} ")
    } else {
      for letter in word.chars { add_and_shorten(edit key, letter) }
    }
  }

  key.words().list().join(" ")
}

// "Guesthouse" has to come out as "Guest House" does, so endings are shortened even inside a word.
fn add_and_shorten(edit key: Text, letter: Char) {
  key.push_char(letter)
  while shortenings.first_where(it => key.ends_with(it.long)) is some(found) {
    key.truncate(key.size - found.long.size)
    key.add(found.short)
  }
}

data Shortening { long: Text, short: Text }

const shortenings: List<Shortening> = floor_shortenings + label_shortenings + ordinal_shortenings

// ## Finding a word however it's spaced

// Returns what comes before `ending`, whose ASCII letters may have spaces between them.
fn strip_spaced(wording: Str, ending: Str) -> Str? {
  var rest = wording.trim_end()
  for letter in reverse ending.bytes {
    if rest.bytes.last() != letter { return none }
    rest = rest[..rest.size - 1].trim_end()
  }

  rest
}

// The same, for the first of these endings that fits.
fn strip_any_spaced(wording: Str, endings: [Text]) -> Str? {
  for ending in endings {
    if strip_spaced(wording, ending) is some(rest) { return rest }
  }

  none
}
