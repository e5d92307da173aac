// Labels, such as "H.No." and "Flat". They only say that a number follows, so they're left out.
part of doors

const label_words: List<Text> = ["house", "flat", "no", "number"]

// ## For pass 2

// Otherwise "Tenthouse" would be read as beginning with "tenth".
fn house_set_apart(wording: Str) -> Text? { word_set_apart(wording, "house") }

// ## For pass 3

// "H.No. 27" and "HNoB-14" begin with an H that only stands for "house", but "H, Noor Nagar"
// doesn't.
fn begins_h_no(words: [Text]) -> Bool {
  if not words[0].starts_with("h") { return false }
  var letters = ""
  for word in words {
    if is_number(word) {
      return letters.strip_prefix("hno") is some(block) and block.size <= 2
    }

    letters.add(word)
    if letters == "hno" { return true }
  }

  false
}

// ## For pass 4

const label_shortenings: List<Shortening> =
  label_words.map(it => Shortening { long: it, short: "" })
