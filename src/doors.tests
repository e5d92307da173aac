test "the usual ways to write an address are one door" {
  written =
    each("B-14", "b14", " B 14 ", "B–014", "H.No. B-14", "House no B/14", "#B-१४", "B-1\u{200b}4")
  expect key_of(written) == "b 14"
}

test "the usual ways to write a floor are one door" {
  expect key_of(each("B-14, 2nd floor", "b14 Second Floor", "B 14 2 flr.")) == "b 14 2 floor"
}

test "neighbours are different doors" {
  addresses = [
    "B-14", "B-14/2", "B-142", "B-1/42", "B-14A", "H-14", "14", "B-14, 1st floor", "बी-14", "बा-14",
  ]
  expect Set.of(addresses.map(address => key_of(address))).size == addresses.size
}
