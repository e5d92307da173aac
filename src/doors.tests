import random { Rng }

test "each pass does what the top of doors.stet shows" {
  words = split_into_words("H.No. R.Z.-14 Secondfloor")
  expect words.join(" ") == "h no r z 14 secondfloor"
  apart = set_words_apart(words)
  expect apart.join(" ") == "h no r z 14 2 nd floor"
  expect usual_wording(apart) == "r z 14 2 floor"
  expect run_together("r z 14 2 floor") == "rz 14 sf"
}

test "the usual ways to write an address are one door" {
  written =
    each("B-14", "b14", " B 14 ", "B–014", "H.No. B-14", "House no B/14", "#B-१४", "B-1\u{200b}4")
  expect key_of(written) == "b 14"
}

test "the usual ways to write a floor are one door" {
  expect key_of(each("B-14, 2nd floor", "b14 Second Floor", "B 14 2 flr.")) == "b 14 sf"
}

test "neighbours are different doors" {
  addresses = [
    "B-14", "B-14/2", "B-142", "B-1/42", "B-14A", "H-14", "14", "B-14, 1st floor", "बी-14", "बा-14",
  ]
  expect Set.of(addresses.map(address => key_of(address))).size == addresses.size
}

fn is_one_door(one: Str, another: Str) -> Bool { key_of(one) == key_of(another) }

test is_one_door {
  "Block HNo 14", "Block H, 14"                        => true
  "C Block, House No. 14", "C Block, 14"               => true
  "CBlockHNo14", "C Block, 14"                         => true
  "A PocketH.No. 7", "A Pocket, 7"                     => true
  "C Block, H. N. O. 14", "C Block, 14"                => true
  "सी Block, H.No. 14", "सी Block, 14"                 => true
  "M.I.G., F Block, H.No. 14", "MIG F Block, 14"       => true
  "Gali N.O. 5, Block H, No. 14", "Gali 5 Block H 14"  => true
  "C Block, H, Noor Nagar", "C Block, Noor Nagar"      => false
  "4, 21st Street", "4, 21 Street"                     => true
  "C-9, 2rd floor", "C-9 SF"                           => true
  "HNoRZ14", "H. N. O. R.Z. 14"                        => true
  "H.No. RZF-14", "RZF-14"                             => true
  "14-H, Noor Nagar", "14 Noor Nagar"                  => false
  "Shaheen Bagh, No. 14", "Shaheen Bagh, H.No. 14"     => true
  "B14AGF", "B-14A, ground floor"                      => true
  "C9IIndFloor", "C-9, II nd floor"                    => true
  "C-9, floor II", "C-9, floor 2"                      => true
  "C-9, II floor, 3", "C-9, 2nd floor, 3"              => true
  "V floor, 9", "5th floor, 9"                         => true
  "C-9, 2nd floor, I", "C-9, 2nd floor, 1"             => false
  "C-9, IInd floor, V", "C-9, second floor, V"         => true
  "C-9, ground floor, I", "C-9 GF, I"                  => true
  "14 Block I, floor 2", "14 Block 1, floor 2"         => false
  "Phase I, II floor", "Phase II, I floor"             => false
  "GF, LR Block, H.No. 14", "ground floor LR Block 14" => true
  "Sector Four Thirdfloor", "Sector Four, 3rd floor"   => true
  "Sector Eight, House 14", "Sector Eight, 14"         => true
  "Sector Eight, H.No. 14", "Sector Eight, 14"         => true
  "Staff Quarters IXth floor", "Staff Quarters, 9 flr" => true
  "Gupta Tenthouse", "Gupta Tent House"                => true
  "14 ThirdLane", "14, 3rd Lane"                       => true
  "B-14 Th ird floor", "B-14, 1st floor"               => false
  "V-14", "5-14"                                       => false
  "1/99999999999999999999", "199999999999999999999"    => false
}

// The tests below start from a door, and write its address in ways that volunteers might.

// Some of these look like a floor, a numeral or a part of "H.No.".
const blocks: List<Text> = [
  "B", "F", "G", "H", "I", "N", "O", "S", "V", "X", "AH", "JJ", "ND", "RD", "RZ", "ST",
]

// These hide such things too, by themselves or when they're run together with their neighbours.
const streets: List<Text> = [
  "", "Ram Nagar", "JJ Colony", "Govindpuri", "Shaheen Bagh", "Manohar Park", "Batla House",
  "DDA Flats", "Staff Quarters", "Lata Garden", "Thokar Lane", "Phase I", "Phase II",
]

const floors: List<List<Text>> = [
  [""],
  ["ground floor", "ground flr", "GF"],
  ["1st floor", "1 floor", "first floor", "one floor", "I floor", "Ist flr", "FF"],
  ["2nd floor", "2 floor", "second floor", "two floor", "II floor", "IInd flr", "SF"],
  ["3rd floor", "3 floor", "third floor", "three floor", "III floor", "IIIrd flr"],
  ["4th floor", "4 floor", "fourth floor", "four floor", "IV floor", "IVth flr"],
  ["5th floor", "5 floor", "fifth floor", "five floor", "V floor", "Vth flr"],
  ["6th flr", "6 flr", "sixth flr", "six flr", "VI flr", "VIth floor"],
  ["7th flr", "7 flr", "seventh flr", "seven flr", "VII flr", "VIIth floor"],
  ["8th flr", "8 flr", "eighth flr", "eight flr", "VIII flr", "VIIIth floor"],
  ["9th flr", "9 flr", "ninth flr", "nine flr", "IX flr", "IXth floor"],
  ["10th flr", "10 flr", "tenth flr", "ten flr", "X flr", "Xth floor"],
  ["11th floor", "11 floor"],
  ["12th floor", "12 floor"],
]

const labels: List<Text> = ["", "H.No. ", "HNo ", "h no-", "House No. ", "FlatNo ", "Number ", "#"]

const numbers: List<Text> = ["1", "2", "3", "14", "14/2", "142", "1/42", "14A", "14H", "14I"]

// "B-14", "Block B, 14", "Pocket B, 14", "B Block, 14" or "B Pocket, 14".
type Layout = hyphen | block | pocket | name_block | name_pocket

// `floor` is a position in `floors`.
data Door { layout: Layout, block: Text, number: Text, street: Text, floor: Int }

fn pick<T: Copy>(edit rng: Rng, items: [T]) -> T { items[rng.below(items.size)] }

fn any_door(edit rng: Rng) -> Door {
  Door {
    layout: pick(edit rng, Layout.all),
    block: pick(edit rng, blocks),
    number: pick(edit rng, numbers),
    street: pick(edit rng, streets),
    floor: rng.below(floors.size),
  }
}

// The order of an address's parts.
type Order = house_floor_street | house_street_floor | street_house_floor | floor_house_street

fn write(edit rng: Rng, door: Door, order: Order) -> Text {
  label = pick(edit rng, labels)
  block = respace(edit rng, door.block)
  house: Text = match door.layout {
    :hyphen => "{label}{block}-{door.number}"
    :block | :pocket => "{door.layout.name} {block}, {label}{door.number}"
    :name_block => "{block} {respace(edit rng, "Block")}, {label}{door.number}"
    :name_pocket => "{block} {respace(edit rng, "Pocket")}, {label}{door.number}"
  }

  floor = respace_floor(edit rng, pick(edit rng, floors[door.floor]))

  // A name that comes first is known by where its word begins, so the street sheds no letter to it.
  is_name_first = door.layout is :name_block | :name_pocket
  street = if is_name_first { door.street } else { respace(edit rng, door.street) }
  parts = match order {
    :house_floor_street => [house, floor, street]
    :house_street_floor => [house, street, floor]
    :street_house_floor => [street, house, floor]
    :floor_house_street => [floor, house, street]
  }

  parts.join(pick(edit rng, [", ", " ", "/"]))
}

// Chooses afresh what stands between each two letters, which is most often nothing.
fn respace(edit rng: Rng, text: Str) -> Text {
  var respaced = "", follows_letter = false
  for character in text.chars {
    if character == ' ' and follows_letter { continue }
    if follows_letter and unicode.is_letter(character) {
      respaced.add(pick(edit rng, ["", "", "", "", " ", ".", ", ", "–"]))
    }

    respaced.push_char(character)
    follows_letter = unicode.is_letter(character)
  }

  respaced
}

// A Roman numeral, or a word such as "two", has to stay whole. So does the "six" of "sixth", since
// "S, IXth floor" is the ninth.
fn respace_floor(edit rng: Rng, floor: Str) -> Text {
  word = if floor.starts_with("sixth") { "six" } else { floor.cut(' ').0 }
  is_name = Numeral.from_name(word) is not none
  whole = if is_name { word.size } else { word.bytes.skip(0, ascii_set("IVX")) }
  "{floor[..whole]}{pick(edit rng, ["", " "])}{respace(edit rng, floor[whole..].trim())}"
}

test "a door has one key, however its address is written" (seed: u32, order: Order) {
  var rng = random.new(seed)
  for _ in 0..50 {
    door = any_door(edit rng)
    (one, another) = (write(edit rng, door, order), write(edit rng, door, order))
    expect key_of(one) == key_of(another)
  }
}

// Each of a door's spellings has to have the same key, which no door in `keys` has.
fn expect_own_key(edit keys: Map<Text, Text>, spellings: [Text]) {
  key = key_of(spellings[0])
  expect spellings.filter(address => key_of(address) != key) == []
  expect keys.get_or_insert(key, spellings[0]) == spellings[0]
}

// Every name of one or two letters.
fn short_names() -> List<Text> {
  letters = "ABCDEFGHIJKLMNOPQRSTUVWXYZ".char_list().map(letter => Text("{letter}"))
  letters + letters.flat_map(first => letters.map(second => first + second))
}

test "every block of one or two letters is a different door, whichever label is beside it" {
  var keys = Map<Text, Text>()
  for address in ["Block 14", "Pocket 14", "Gali 7, 14"] { expect_own_key(edit keys, [address]) }

  // NO can't be told from "No.", nor "Gali 7, TH" from "Gali 7th".
  for block in short_names().filter(name => name != "NO") {
    for kind in ["Block", "Pocket"] {
      expect_own_key(edit keys, (labels + ["No. "]).flat_map(label => {
        [Text("{kind} {block}, {label}14"), "{kind}-{block} {label}14", "{kind}{block} {label}14"]
      }))
    }

    if block == "TH" { continue }
    expect_own_key(edit keys, labels.map(label => Text("Gali 7, {label}{block}-14")))
  }
}

// A door has one key with every label, and H-14 is its neighbour.
fn expect_own_doors(edit keys: Map<Text, Text>, places: [Text]) {
  for number in ["14", "H-14"] {
    expect_own_key(edit keys, places.flat_map(place => {
      (labels + ["No. "]).map(label => Text("{place}, {label}{number}"))
    }))
  }
}

test "every name that comes before Block or Pocket has its own doors, whichever label follows" {
  var keys = Map<Text, Text>()

  // These can't be told from "No." or from a floor.
  for name in short_names().filter(name => not ["NO", "GF", "FF", "SF"].has(name)) {
    for kind in ["Block", "Pocket"] { expect_own_doors(edit keys, ["{name} {kind}"]) }
  }
}

// None of these ends in a name that's free for the next Block or Pocket to take.
const lead_ins: List<Text> = [
  "", "Ram Nagar", "DDA", "Sector 7", "Gali No. 5", "H.No. 5", "B-14/2", "21st", "GF", "F.F.", "SF",
  "II floor", "Block 5", "Block RZ", "Block R.Z.", "PocketR.Z.", "Block C-2", "C Block",
  "C-2 Pocket", "Block RZ, A Pocket",
]

test "a label makes no difference to a door, on whichever side its block's name is" {
  (lead_in, kind) = (lead_ins[each(0..lead_ins.size)], each("Block", "Pocket"))
  names: List<List<Text>> = [["C"], ["F"], ["H"], ["AH", "A.H."], ["C-2", "C2"], ["RZ 2", "R.Z.-2"]]
  var keys = Map<Text, Text>()
  for spellings in names {
    expect_own_doors(edit keys, spellings.map(name => Text("{lead_in}, {name} {kind}")))
    expect_own_doors(edit keys, ["{lead_in}, {kind} {spellings[0]}"])
  }
}

test "doors with a different block, number or floor have different keys" (seed: u32, order: Order) {
  var rng = random.new(seed), keys = Map<Text, Text>()
  door = any_door(edit rng)
  neighbours = blocks.map(block => Door { ..door, block })
    + numbers.map(number => Door { ..door, number })
    + List.filled_by(floors.size, floor => Door { ..door, floor })
  for neighbour in Set.of(neighbours) {
    expect_own_key(edit keys, [write(edit rng, neighbour, order)])
  }
}

test "a floor may run into whatever comes before it" {
  leads = (
    short_names() + Numeral.all.map(it => Text(it.name)) + ["", "Fla", "Chou", "Flat"]
  ).flat_map(name => ["1", "2", "3", "14"].map(number => Text("B-{number} {name}")))
  spellings = floors[each(2..12)]
  (in_digits, in_words) = (spellings[0], spellings[2])
  for lead in leads {
    written = [Text("{lead}, {in_words}"), "{lead}{in_words}", "{lead}{in_words}".replace(" ", "")]
    expect written.filter(it => not is_one_door(it, "{lead}, {in_digits}")) == []
  }
}

// These have no Roman numeral and no "H.No.", which are known by where a word begins.
const phrases: List<Text> = [
  "A", "F", "G", "N", "O", "S", "1", "2", "14", "Block", "Gali No", "House", "Flat", "Number",
  "Guest House", "Noor Nagar", "Street", "1st", "2nd", "3rd", "5th Lane", "Second", "fifth floor",
  "ground", "floor", "flr", "GF", "FF", "SF", "राम नगर", "T", "Tent", "Eight Lane", "3",
]
  // README.md's limits read "S ixth floor" as the IXth, and "1 S Tenth Lane" as having a "1st".
  + Numeral.all.filter(it => it is not :six).map(it => Text("{it.ordinal} floor"))
  + Numeral.all.filter(it => it is not :ten).map(it => Text("{it.ordinal} Lane"))

test "spaces and punctuation between letters make no difference" (seed: u32) {
  var rng = random.new(seed)
  for _ in 0..50 {
    var address = ""
    for _ in 0..5 { address.add("{pick(edit rng, phrases)} ") }
    respaced = respace(edit rng, address)
    expect key_of(respaced) == key_of(address)
  }
}
