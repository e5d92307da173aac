// The names of blocks and pockets. They're read only to tell what an H after "Block" is: the
// block's name in "Block H, No. 14", but part of a label in "C Block, H.No. 14".
part of doors

const block_words: List<Text> = ["block", "pocket"]

// ## For pass 1

// An "H.No." is only known at the start of a word, so "c blockhno 14" is given a space.
fn split_h_from_block_words(take text: Text) -> Text {
  for (joined, split) in block_words_with_h {
    if text.contains(joined) { text = text.replace(joined, split) }
  }

  text
}

const block_words_with_h: List<(Text, Text)> = block_words.map(it => (it + "h", it + " h"))

// ## For pass 3

// Returns whether these words end with a "Block" or a "Pocket" that has no name yet.
fn awaits_block_name(words: [Text]) -> Bool {
  wording = words.join(" ")
  var rest: Str = wording

  // An earlier block that awaits a name takes it, so "Block C, Pocket" gets the answer for "Block".
  loop {
    rest = strip_any_spaced(rest, block_words) else return false
    rest = strip_name(rest) else return true
  }
}

// Returns what comes before a name at the end, such as "c", "rz", "r z" or "c 2".
fn strip_name(wording: Str) -> Str? {
  (rest, last) = cut_last_word(wording.trim_end_chars(ascii_digits))
  (earlier, first) = cut_last_word(rest)
  if is_initial(first) and is_initial(last) {
    // "G.F." is a floor, but the end of "M.I.G., F" isn't.
    stands_alone = not is_initial(cut_last_word(earlier).1)
    return if stands_alone and never_names.has(first + last) { none } else { earlier }
  }

  if is_number(last) or never_names.has(last) { return none }
  if last.char_count() is 1 | 2 { rest } else { none }
}

// "GF, Block H, No. 14" has to stay the same door as "ground floor, Block H, No. 14".
const never_names: List<Text> = FloorInitials.all.map(it => Text(it.name)) + ["no"]
const ascii_digits = ascii_set("0123456789")

// A word also begins after "block" or "pocket", as the R does in "BlockR.Z.".
fn cut_last_word(wording: Str) -> (Str, Str) {
  trimmed = wording.trim_end()
  var word = trimmed.cut_last_text(" ").1 else trimmed
  for divider in block_words { word = word.cut_last_text(divider).1 else word }

  (trimmed.trim_suffix(word), word)
}

fn is_initial(word: Str) -> Bool { word.char_count() == 1 and not is_number(word) }
