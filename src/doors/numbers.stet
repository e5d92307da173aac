// Numbers, and ordinals such as "2nd" and "second", which count as their digits.
part of doors

table Numeral | digits: Str | ordinal: Str | roman: Str {
  one         | "1"         | "first"      | "i"
  two         | "2"         | "second"     | "ii"
  three       | "3"         | "third"      | "iii"
  four        | "4"         | "fourth"     | "iv"
  five        | "5"         | "fifth"      | "v"
  six         | "6"         | "sixth"      | "vi"
  seven       | "7"         | "seventh"    | "vii"
  eight       | "8"         | "eighth"     | "viii"
  nine        | "9"         | "ninth"      | "ix"
  ten         | "10"        | "tenth"      | "x"
}

const ordinal_endings: List<Text> = ["st", "nd", "rd", "th"]

// After another digit, as in "Gali 7, ND-14", these letters are a name. Any digit may have a "th".
table digit_before(ending: Str) -> Str {
  "st" => "1"
  "nd" => "2"
  "rd" => "3"
  else => ""
}

fn is_number(word: Str) -> Bool { word.get(0) is some('0'..='9') }

// ## For pass 2

// Otherwise "14 ThirdLane" would be read as beginning with "14th".
fn third_set_apart(wording: Str) -> Text? { word_set_apart(wording, "third") }

// ## For pass 3

// Returns whether the word only ends the number before it, as "nd" does after "2".
fn ends_ordinal(word: Str, earlier: [Text]) -> Bool {
  ordinal_endings.has(word)
    and earlier.last() is some(last)
    and is_number(last)
    and last.ends_with(digit_before(word))
}

// Returns "2" for "02" or "second". A Roman numeral, or a word such as "two", is a number only if
// it's a floor's.
fn in_digits(word: Str) -> Text? {
  if word.to_int() is some(number) { return "{number}" }
  Numeral.all.first_where(numeral => numeral.ordinal == word).map(it => Text(it.digits))
}

// ## For pass 4

const ordinal_shortenings: List<Shortening> = ordinal_endings.map(it => Shortening {
  long: "{digit_before(it)} {it}",
  short: "{digit_before(it)} ",
}) + Numeral.all.map(it => Shortening { long: it.ordinal, short: " {it.digits} " })
