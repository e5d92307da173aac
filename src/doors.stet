// Telling when two addresses are one door. If "B-14" and "H.No. b 14" were two households, that
// home would get two draws.
import unicode

// Two addresses are one door if they have the same key. Its letters are run together, but its
// numbers stay apart.
pub fn key_of(address: Str) -> Text {
  var key = ""
  for word in usual_wording(respaced(words_of(address))).words() {
    if is_number(word) {
      key.add(" {word} ")
    } else {
      for letter in word.chars { add_letter(edit key, letter) }
    }
  }

  key.words().list().join(" ")
}

// A word that's run into its neighbour can lose letters to it, as the Th of "14 Thirdfloor" would
// to the 14, or the H of "Tenthouse" to "tenth". So such words are set apart first, however they're
// spaced.
fn respaced(words: [Text]) -> List<Text> {
  var wording = words.join(" ")
  wording = mend_each(wording, floor_set_apart)
  for word in ["third", "house"] {
    wording = mend_each(wording, start => strip_spaced(start, word).map(it => Text("{it} {word} ")))
  }

  wording.words().map(word => Text(word))
}

// Copies the wording, and after each letter lets `mend` replace all that has been copied.
fn mend_each(wording: Str, mend: fn(Str) -> Text?) -> Text {
  var copied = ""
  for letter in wording.chars {
    copied.push_char(letter)
    if letter != ' ' and mend(copied) is some(mended) { copied = mended }
  }

  copied
}

// Returns none unless the wording ends with a floor's number and "floor". "GF, LR" doesn't.
fn floor_set_apart(wording: Str) -> Text? {
  before = strip_spaced(wording, "floor") else try strip_spaced(wording, "flr")
  for numeral in Numeral.all {
    if numeral is :six { continue }  // "Staff Quarters, IXth floor" isn't a sixth floor.
    rest = strip_spaced(before, numeral.ordinal) else continue
    ending = numeral.ordinal[numeral.ordinal.size - 2..]
    return "{rest} {numeral.digits} {ending} floor"
  }

  if not number_endings.any(it => strip_spaced(before, it) is not none) { return none }
  "{before} floor"
}

const number_endings: List<Text> = ordinal_endings
  + List.filled_by(10, digit => Text("{digit}"))
  + Numeral.all.flat_map(it => [Text(it.name), it.roman])

// "Guesthouse" has to come out as "Guest House" does, so endings are shortened even inside a word.
fn add_letter(edit key: Text, letter: Char) {
  key.push_char(letter)
  while shortenings.first_where(((long, _)) => key.ends_with(long)) is some((long, short)) {
    key.truncate(key.size - long.size)
    key.add(short)
  }
}

// While a key is being made, each number has a space on both sides. Floors are shortened to GF, FF
// and SF, and not the other way, so that nothing has to guess what the FF in "Staff" means.
const shortenings: List<(Text, Text)> = [
  ("floor", "flr"), ("groundflr", "gf"), (" 1 flr", "ff"), (" 2 flr", "sf"),
]
  + fillers.map(filler => (Text(filler), Text("")))
  + ordinal_endings.map(it => (Text("{digit_before(it)} {it}"), Text("{digit_before(it)} ")))
  + ordinal_endings.map(it => (Text(" {it}flr"), Text(" flr")))  // "2rd floor" is only a slip.
  + Numeral.all.map(numeral => (Text(numeral.ordinal), Text(" {numeral.digits} ")))

const fillers: List<Text> = ["house", "flat", "no", "number"]
const ordinal_endings: List<Text> = ["st", "nd", "rd", "th"]

// After another digit, as in "Gali 7, ND-14", these letters are a name. Any digit may have a "th".
table digit_before(ending: Str) -> Str {
  "st" => "1"
  "nd" => "2"
  "rd" => "3"
  else => ""
}

table Numeral | digits: Str | ordinal: Str | roman: Str {
  one         | "1"         | "first"      | "i"
  two         | "2"         | "second"     | "ii"
  three       | "3"         | "third"      | "iii"
  four        | "4"         | "fourth"     | "iv"
  five        | "5"         | "fifth"      | "v"
  six         | "6"         | "sixth"      | "vi"
  seven       | "7"         | "seventh"    | "vii"
  eight       | "8"         | "eighth"     | "viii"
  nine        | "9"         | "ninth"      | "ix"
  ten         | "10"        | "tenth"      | "x"
}

// Returns the words and numbers of an address, without most of what varies in how people write
// them. The words stay apart and whole, for sorting and searching.
pub fn wording_of(address: Str) -> Text { usual_wording(words_of(address)) }

fn usual_wording(words: [Text]) -> Text {
  var kept = List<Text>()
  for i, written in words {
    var word: Str = written
    if begins_h_no(words[i..]) and not awaits_block_name(kept) { word = word.trim_prefix("h") }
    if floor_numeral(words, i) is some((numeral, size)) {
      kept.push(numeral.digits)
      word = word[size..]
    }

    ends_ordinal = ordinal_endings.has(word) and kept.last() is some(last) and suits(word, last)
    if word.is_empty() or fillers.has(word) or ends_ordinal { continue }
    kept.push(usual_spelling(word))
  }

  kept.join(" ")
}

fn usual_spelling(word: Str) -> Text {
  if word.to_int() is some(number) { return "{number}" }
  if word == "flr" { return "floor" }
  Numeral.all.first_where(numeral => numeral.ordinal == word).map(it => it.digits) else word
}

// "H.No. 27" and "HNoB-14" begin with an H that only stands for "house", but "H, Noor Nagar"
// doesn't.
fn begins_h_no(words: [Text]) -> Bool {
  if not words[0].starts_with("h") { return false }
  var letters = ""
  for word in words {
    if is_number(word) {
      return letters.strip_prefix("hno") is some(block) and block.size <= 2
    }

    letters.add(word)
    if letters == "hno" { return true }
  }

  false
}

// The next letter is then a name, as in "Block H, No. 14". It isn't in "C Block, H.No. 14", where
// the block has its name already.
fn awaits_block_name(words: [Text]) -> Bool {
  wording = words.join(" ")
  var rest: Str = wording

  // An earlier block that awaits a name takes it, so "Block C, Pocket" gets the answer for "Block".
  loop {
    rest = strip_spaced(rest, "block") else strip_spaced(rest, "pocket") else return false
    rest = strip_name(rest) else return true
  }
}

// Returns what comes before `ending`, whose letters may have spaces between them.
fn strip_spaced(wording: Str, ending: Str) -> Str? {
  var rest = wording.trim_end()
  for i in reverse 0..ending.size { rest = (try rest.strip_suffix(ending[i..i + 1])).trim_end() }

  rest
}

// Returns what comes before a name at the end, such as "c", "rz", "r z" or "c 2".
fn strip_name(wording: Str) -> Str? {
  (rest, last) = cut_last_word(wording.trim_end_chars(ascii_digits))
  (earlier, first) = cut_last_word(rest)
  if is_initial(first) and is_initial(last) {
    // "G.F." is a floor, but the end of "M.I.G., F" isn't.
    stands_alone = not is_initial(cut_last_word(earlier).1)
    return if stands_alone and never_names.has(first + last) { none } else { earlier }
  }

  if is_number(last) or never_names.has(last) { return none }
  if last.char_count() is 1 | 2 { rest } else { none }
}

// "GF, Block H, No. 14" has to stay the same door as "ground floor, Block H, No. 14".
const never_names: List<Text> = ["gf", "ff", "sf", "no"]
const ascii_digits = ascii_set("0123456789")

// A word also begins after "block" or "pocket", as the R does in "BlockR.Z.".
fn cut_last_word(wording: Str) -> (Str, Str) {
  trimmed = wording.trim_end()
  var word = trimmed
  for divider in [" ", "block", "pocket"] { word = word.cut_last_text(divider).1 else word }

  (trimmed.trim_suffix(word), word)
}

fn is_initial(word: Str) -> Bool { word.char_count() == 1 and not is_number(word) }

fn suits(ending: Str, word: Str) -> Bool {
  is_number(word) and word.ends_with(digit_before(ending))
}

// If the word at `i` begins with a floor's number, as in "IInd floor", "two floor" or "floor II",
// this returns that number and how many letters it takes.
fn floor_numeral(words: [Text], i: Int) -> (Numeral, Int)? {
  word = words[i]

  // This only saves time. "Floor" is at most one word back, or three on, as in "II n.d. floor".
  nearby = words[max(i - 1, 0)..min(i + 4, words.size)]
  if not nearby.any(it => it.has('f')) { return none }

  // In "Block I, floor 2", the I is only a letter.
  if word.size == 1 and i > 0 and i == words.size - 3 and ends_with_floor_number(words) {
    return none
  }

  for numeral in Numeral.all {
    for spelling in [numeral.roman, numeral.name] {
      if not word.starts_with(spelling) { continue }
      is_before = begins_floor(words[i..].join("")[spelling.size..])
      is_after = word == spelling and i == words.size - 1 and ends_with_floor_number(words)
      if is_before or is_after { return (numeral, spelling.size) }
    }
  }

  none
}

fn begins_floor(letters: Str) -> Bool {
  rest = if ordinal_endings.has(letters.first_bytes(2)) { letters[2..] } else { letters }
  rest.starts_with("floor") or rest.starts_with("flr")
}

// "C-9, floor II" does, but "2nd floor, I" doesn't, since that floor has its number already.
fn ends_with_floor_number(words: [Text]) -> Bool {
  [.., before, "floor" | "flr", last] = words else return false
  not is_ordinal(before) and Numeral.all.any(it => [it.digits, it.roman, it.name].has(last))
}

// "2nd" comes here as "nd", since words are split after a digit.
fn is_ordinal(word: Str) -> Bool {
  word == "ground"
    or Numeral.all.any(it => word == it.ordinal or ordinal_endings.has(word.trim_prefix(it.roman)))
}

fn is_number(word: Str) -> Bool { word.get(0) is some('0'..='9') }

// Splits at punctuation and spaces, and also between a letter and a digit. Digits of any script
// become 0 to 9.
fn words_of(address: Str) -> List<Text> {
  // An "H.No." has to begin a word, so "C BlockHNo 14" is given a space.
  text = unicode.name_key(address).replace("blockh", "block h").replace("pocketh", "pocket h")
  var spaced = "", was_digit = false
  for character in text.chars {
    if unicode.is_default_ignorable(character) { continue }
    digit = unicode.digit_value(character)
    if was_digit != (digit is not none) { spaced.push(' ') }
    was_digit = digit is not none
    if digit is some(value) {
      spaced.add("{value}")
    } else if unicode.is_punctuation_or_symbol(character) {
      spaced.push(' ')
    } else {
      spaced.push_char(character)
    }
  }

  unicode.words(spaced).map(word => Text(word))
}
