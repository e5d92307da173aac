import tasks
import test_tabs { css }
import server/scenarios { TestClient, wait }
import ./campaign { Campaign, add_household, draw, look, play_campaign, play_empty_area }
import ./directory { listed_addresses }
import ./people { invited }
import ./areas
import ./bookings

with scenarios

// Returns the household's id.
fn readdress(who: TestClient, id: Str, address: Address) -> Text {
  who.send(Server.households.correct(id, Seen.of(look(who, id).place), Place { address }))
}

test "two volunteers who add one door together get one household" {
  play_campaign((Campaign { asha, ravi, okhla, .. }) => {
    adds = [
      (asha, Server.households.add(okhla, Place { address: "C-7" })),
      (ravi, Server.households.add(okhla, Place { address: "H.No. c 7" })),
    ]
    added = tasks.map_index(2, i => adds[i].0.send(adds[i].1))
    expect added[0].id == added[1].id and added.count(it => it.is_new) == 1
  })
}

test "the same address in another area is another household" {
  play_campaign((Campaign { office, .. }) => {
    rohini = office.send(Server.areas.add("Rohini"))
    expect office.send(Server.households.add(rohini, Place { address: "B-14" })).is_new
  })
}

test "a pasted list adds each door once, or nothing if a line is wrong" {
  play_campaign((Campaign { office, okhla, .. }) => {
    expect office.send(Server.households.add_many(okhla, "C-1\n\n---")) fails e
      and e.message == "Line 3 isn't an address of up to 120 characters."
    pasted = office.send(Server.households.add_many(okhla, "C-1\r\n\nb14\nC-2\nc 1"))
    expect pasted.added_count == 2
    expect pasted.left_out == [
      LeftOut { number: 3, text: "b14", taken_for: "B-14" },
      LeftOut { number: 5, text: "c 1", taken_for: "C-1" },
    ]
  })
}

test "of two volunteers who paste one list together, one adds it and the other is told each line" {
  play_campaign((Campaign { asha, ravi, okhla, .. }) => {
    (pair, pasting) = ([asha, ravi], Server.households.add_many(okhla, "C-1\nC-2"))
    pastes = tasks.map_index(2, i => pair[i].send(pasting))
    expect pastes.map(it => (it.added_count, it.left_out.size)).sorted() == [(0, 2), (2, 0)]
  })
}

test "someone who isn't on the team can't add to an area, or learn what's in it" {
  play_campaign((Campaign { okhla, .. }) => {
    (stranger, _) = invited("Mal")
    expect stranger.send(Server.households.add(okhla, Place { address: "B-14" })) fails e
      and e.kind is :not_found
    expect stranger.send(Server.households.add_many(okhla, "B-14")) fails e and e.kind is :not_found
  })
}

test "an address can be corrected before any visit, but not to a neighbour's" with test_tabs {
  play_campaign((Campaign { asha, okhla, b14, .. }) => {
    _ = add_household(asha, okhla, "B-15")
    tab = asha.open_tab("/households/{b14}")
    tab.click("Edit")
    tab.type("House, lane and floor", "b15")
    tab.click("Save")
    expect tab.is_visible("That door is already on the list.")
    tab.type("House, lane and floor", "B-41")
    tab.type("How to find it", "Blue gate")
    tab.click("Save")
    expect tab.texts(css("main > header hgroup")) == ["B-41 Okhla · Blue gate"]

    tab.click("Edit")
    tab.click("Remove")
    tab.click("Remove it")
    expect tab.address() == "/households"
    expect tab.texts(css(".row-link")) == ["B-15"]
  })
}

test "a door that has a draw can't be freed for a second one, but its directions can change" {
  play_campaign((Campaign { office, b14, .. }) => {
    (person, was) = (draw(office, b14), Place { address: "B-14" })
    expect office.send(Server.households.remove(b14, Seen.of(was))) fails e
      and e.message.ends_with("it can't be removed.")
    moving = Server.households.correct(b14, Seen.of(was), Place { address: "B-14 old" })
    expect office.send(moving) fails e and e.message.starts_with("This door has been visited")
    _ = office.send(Server.households.correct(b14, Seen.of(was), Place {
      ..was,
      directions: "Upstairs",
    }))

    expect look(office, b14).place.directions == "Upstairs"
      and look(office, b14).drawn?.person == person
  })
}

test "a teammate who spells a door another way opens its household, and gets no second draw"
    with test_tabs {
  play_empty_area((Campaign { asha, ravi, okhla, .. }) => {
    first = add_household(asha, okhla, "RZ-14")
    person = draw(asha, first)
    for address in ["R.Z.-14", "r z 14"] {
      again = add_household(ravi, okhla, address)
      expect draw(ravi, again) fails e and e.message.starts_with("Asha has already drawn {person}")
      expect again == first
    }

    expect listed_addresses(ravi) == ["RZ-14"]
  })
}

test "a pasted list keeps each door under the spelling that came first" with test_tabs {
  play_empty_area((Campaign { asha, okhla, .. }) => {
    lines = "5 JJ Colony\n5 J.J. Colony\n4 Ram Nagar\n4 Ramnagar\nH.No. 27\nHNo 27"
    _ = asha.send(Server.households.add_many(okhla, lines))
    expect listed_addresses(asha) == ["4 Ram Nagar", "5 JJ Colony", "H.No. 27"]
  })
}

test "each floor of a house is one household, however it's written" with test_tabs {
  play_empty_area((Campaign { asha, okhla, .. }) => {
    floors: List<List<Text>> = [
      ["C-9, ground floor", "C-9 GF", "C-9, G.F."],
      ["C-9 FF", "C-9 Ist floor"],
      ["C-9, 2nd floor", "C-9 IInd floor", "C-9 SF"],
      ["C-9, 5th floor", "C-9, fifth floor"],
      ["C-9"],
    ]
    for spellings in floors {
      expect Set.of(spellings.map(address => add_household(asha, okhla, address))).size == 1
    }

    expect listed_addresses(asha).size == 5
  })
}

test "a third floor is one door with no space in it, whether it's added, pasted or corrected" {
  play_campaign((Campaign { asha, okhla, b14, .. }) => {
    third = add_household(asha, okhla, "B-14, Third floor")
    _ = draw(asha, third)
    expect add_household(asha, okhla, "B-14 Thirdfloor") == third

    lines = "B14thirdfloor\nB-14 Thirdflr\nB-14, 3rd floor\nB-14 Fourthfloor"
    pasted = asha.send(Server.households.add_many(okhla, lines))
    expect pasted.added_count == 1 and pasted.left_out.map(line => line.number) == [1, 2, 3]
    expect pasted.left_out.all(line => line.taken_for == "B-14, Third floor")

    expect readdress(asha, b14, "B-14 Thirdfloor") fails e
      and e.message == "That door is already on the list."
  })
}

test "the H of Block H is its name, even when a No. follows it" {
  play_empty_area((Campaign { asha, okhla, .. }) => {
    addresses = ["Block H, No. 14", "Block H, 14", "Block H, H.No. 14", "Block 14"]
    ids = addresses.map(it => add_household(asha, okhla, it))
    expect ids[0] == ids[1] and ids[0] == ids[2] and ids[0] != ids[3]
  })
}

test "doors whose addresses only look alike are different households" with test_tabs {
  play_empty_area((Campaign { asha, okhla, .. }) => {
    for address in ["B-14/2", "B-142", "B-1/42", "B-14", "B-14A", "H-27", "27", "I-14", "1-14"] {
      _ = add_household(asha, okhla, address)
    }

    expect listed_addresses(asha).size == 9
  })
}

test "a door can be respelled and keep its draw, but no other door can take that spelling" {
  play_empty_area((Campaign { asha, okhla, .. }) => {
    (rz14, rz15) = (add_household(asha, okhla, "RZ-14"), add_household(asha, okhla, "RZ-15"))
    person = draw(asha, rz14)

    expect readdress(asha, rz15, "R.Z. 14") fails e
      and e.message == "That door is already on the list."

    expect readdress(asha, rz14, "R.Z.-14") == rz14
    expect look(asha, rz14).place.address == "R.Z.-14" and look(asha, rz14).drawn?.person == person
  })
}

test "a door whose block's name comes first gets one draw, with or without an H.No."
    with test_tabs {
  play_empty_area((Campaign { asha, ravi, okhla, .. }) => {
    first = add_household(asha, okhla, "C Block, H.No. 14")
    person = draw(asha, first)
    for address in ["C Block, 14", "C Block, House No. 14", "C-Block HNo 14", "c block h no 14"] {
      again = add_household(ravi, okhla, address)
      expect draw(ravi, again) fails e and e.message.starts_with("Asha has already drawn {person}")
      expect again == first
    }

    expect listed_addresses(ravi) == ["C Block, H.No. 14"]
  })
}

test "a pasted list has each door once, whatever name comes before its Block or Pocket"
    with test_tabs {
  play_empty_area((Campaign { asha, okhla, .. }) => {
    lines = """
      RZ Block, H.No. 3
      R.Z. Block, 3
      C-2 Block, H.No. 14
      C2 Block 14
      A Pocket, H.No. 7
      A Pocket, 7
      Jahangirpuri, H Block, H.No. 14
      Jahangirpuri H-Block 14
      """
    _ = asha.send(Server.households.add_many(okhla, lines))
    expect listed_addresses(asha) == [
      "A Pocket, H.No. 7",
      "C-2 Block, H.No. 14",
      "Jahangirpuri, H Block, H.No. 14",
      "RZ Block, H.No. 3",
    ]
  })
}

test "Pocket H keeps its name after a sector's number, or a name that a block has taken"
    with test_tabs {
  play_empty_area((Campaign { asha, okhla, .. }) => {
    ids = [
      "Sector 7, Pocket H, No. 14", "Sector 7, Pocket H, 14", "Sector 7, Pocket 14",
      "Block C, Pocket H, No. 14", "Block C, Pocket H, 14", "Block C, Pocket 14",
    ].map(it => add_household(asha, okhla, it))
    expect ids[1] == ids[0] and ids[4] == ids[3]
    expect listed_addresses(asha).size == 4
  })
}

test "the neighbours of a door whose block's name comes first are other households" with test_tabs {
  play_empty_area((Campaign { asha, okhla, .. }) => {
    for address in [
      "C Block, H.No. 14", "C Block, H-14", "D Block, H.No. 14", "C Block, H.No. 15",
    ] {
      _ = add_household(asha, okhla, address)
    }

    expect listed_addresses(asha).size == 4
  })
}

test "a door can gain an H.No. and keep its draw, but its neighbour can't take that spelling" {
  play_empty_area((Campaign { asha, okhla, .. }) => {
    c14 = add_household(asha, okhla, "C Block, 14")
    person = draw(asha, c14)
    c15 = add_household(asha, okhla, "C Block, 15")
    labelled = Place { address: "C Block, H.No. 14" }

    expect readdress(asha, c15, labelled.address) fails e
      and e.message == "That door is already on the list."

    expect readdress(asha, c14, labelled.address) == c14
    expect look(asha, c14).place == labelled and look(asha, c14).drawn?.person == person
  })
}

test "a list that's sent as its address is changed isn't drawn from for the other door"
    with test_tabs {
  play_campaign((Campaign { asha, ravi, b14, .. }) => {
    (at_the_door, at_the_desk) =
      (asha.open_tab("/households/{b14}"), ravi.open_tab("/households/{b14}"))
    at_the_door.type("Adult 1", "Dadi")
    at_the_door.click("Draw one")
    at_the_door.set_network(:late_request(10s))
    at_the_door.click("Yes, draw")

    at_the_desk.click("Edit")
    at_the_desk.type("House, lane and floor", "B-41")
    at_the_desk.click("Save")
    wait(20s)
    expect ravi.open_tab("/households").texts(css("tbody tr")) == ["B-41 Okhla Not visited 0"]
  })
}

test "a household that's changed to another door keeps its booking, and the date it was added" {
  play_campaign((Campaign { asha, ravi, b14, .. }) => {
    bookings.promise(asha, b14, 3, :evening)
    wait(24h, jumps: 10)
    was = look(ravi, b14)
    now = look(ravi, readdress(ravi, b14, "B-41"))
    expect (now.place.address, now.added, now.next) == ("B-41", was.added, was.next)
    expect look(ravi, b14) fails e and e.kind is :not_found
  })
}

test "a correction doesn't undo a teammate's that was saved while its form was open"
    with test_tabs {
  play_campaign((Campaign { asha, ravi, b14, .. }) => {
    (tab, was) = (asha.open_tab("/households/{b14}"), Place { address: "B-14" })
    tab.click("Edit")
    tab.type("House, lane and floor", "B-41")
    _ = ravi.send(Server.households.correct(b14, Seen.of(was), Place {
      ..was,
      directions: "Upstairs",
    }))

    expect asha.send(Server.households.correct(b14, Seen.of(was), was)) fails e
      and e.code == "changed_elsewhere"

    wait(5s)
    tab.click("Save")
    expect look(asha, b14).place.address == "B-14"
    wait(1s)
    tab.click("Save")
    expect tab.texts(css("main > header hgroup")) == ["B-41 Okhla · Upstairs"]
  })
}

test "whoever changes a household to another door is taken to it, even on a bad network"
    with test_tabs {
  play_campaign((Campaign { asha, b14, .. }) => {
    tab = asha.open_tab("/households/{b14}")
    tab.click("Edit")
    tab.type("House, lane and floor", "B-41")
    tab.set_network(each(:ok, :lost_reply(1), :repeat(5s)))
    tab.click("Save")
    wait(45s)
    expect tab.texts(css("h1")) == ["B-41"] and not tab.is_visible("Dismiss")
    expect listed_addresses(asha) == ["B-41"]
  })
}
