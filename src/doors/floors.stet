// Floors. "2nd floor", "second flr", "two floor", "IInd floor" and "SF" are all the same one.
part of doors

const long_floor = "floor"
const short_floor = "flr"
const floor_words: List<Text> = [long_floor, short_floor]

// `number` is as it stands in a key that's being made.
table FloorInitials | number: Str {
  gf                | "ground"
  ff                | " 1 "
  sf                | " 2 "
}

// ## For pass 2

// Makes "14 thirdfloor" into "14 3 rd floor", and "ii fl oor" into "ii floor". It returns none
// unless the wording ends with a floor's number and a floor word, which "GF, LR" doesn't.
fn floor_set_apart(wording: Str) -> Text? {
  before = try strip_any_spaced(wording, floor_words)
  for numeral in Numeral.all {
    if numeral is :six { continue }  // "Staff Quarters, IXth floor" isn't a sixth floor.
    rest = strip_spaced(before, numeral.ordinal) else continue
    ending = numeral.ordinal[numeral.ordinal.size - 2..]
    return "{rest} {numeral.digits} {ending} {long_floor}"
  }

  if strip_any_spaced(before, floor_number_endings) is none { return none }
  "{before} {long_floor}"
}

const floor_number_endings: List<Text> = ordinal_endings
  + List.filled_by(10, digit => Text("{digit}"))
  + Numeral.all.flat_map(it => [Text(it.name), it.roman])

// ## For pass 3

fn with_floor_in_full(word: Str) -> Text {
  if word == short_floor { long_floor } else { word }
}

// If the word at `i` begins with a floor's number, as in "IInd floor", "two floor" or "floor II",
// this returns that number and how many letters it takes.
fn floor_numeral(words: [Text], i: Int) -> (Numeral, Int)? {
  word = words[i]

  // This only saves time. "Floor" is at most one word back, or three on, as in "II n.d. floor".
  nearby = words[max(i - 1, 0)..min(i + 4, words.size)]
  if not nearby.any(it => it.has('f')) { return none }

  // In "Block I, floor 2", the I is only a letter.
  if word.size == 1 and i > 0 and i == words.size - 3 and ends_with_floor_number(words) {
    return none
  }

  for numeral in Numeral.all {
    for spelling in [numeral.roman, numeral.name] {
      if not word.starts_with(spelling) { continue }
      is_before = begins_floor(words[i..].join("")[spelling.size..])
      is_after = word == spelling and i == words.size - 1 and ends_with_floor_number(words)
      if is_before or is_after { return (numeral, spelling.size) }
    }
  }

  none
}

// An ordinal's ending may come first, as in "ndfloor".
fn begins_floor(letters: Str) -> Bool {
  rest = if ordinal_endings.has(letters.first_bytes(2)) { letters[2..] } else { letters }
  floor_words.any(it => rest.starts_with(it))
}

// "C-9, floor II" does, but "2nd floor, I" doesn't, since that floor has its number already.
fn ends_with_floor_number(words: [Text]) -> Bool {
  [.., before, middle, last] = words else return false
  floor_words.has(middle)
    and not says_which_floor(before)
    and Numeral.all.any(it => [it.digits, it.roman, it.name].has(last))
}

// "Ground" and the ordinals do. "2nd" comes here as "nd", since words are split after a digit.
fn says_which_floor(word: Str) -> Bool {
  word == "ground"
    or Numeral.all.any(it => word == it.ordinal or ordinal_endings.has(word.trim_prefix(it.roman)))
}

// ## For pass 4

// Floors are shortened to their initials, and not the other way, so that nothing has to guess what
// the FF in "Staff" means. Any ordinal's ending goes, since "2rd floor" is only a slip.
const floor_shortenings: List<Shortening> = [Shortening { long: long_floor, short: short_floor }]
  + FloorInitials.all.map(it => Shortening { long: "{it.number}{short_floor}", short: it.name })
  + ordinal_endings.map(it => Shortening { long: " {it}{short_floor}", short: " {short_floor}" })
