import tasks
import test_tabs { css }
import server/scenarios { TestClient }
import ./campaign { Campaign, add_household, draw, look, play_campaign }
import ./people { invited }
import ./areas

with scenarios

test "two volunteers who add one door together get one household" {
  play_campaign((Campaign { asha, ravi, okhla, .. }) => {
    adds = [
      (asha, Server.households.add(okhla, Place { address: "C-7" })),
      (ravi, Server.households.add(okhla, Place { address: "H.No. c 7" })),
    ]
    added = tasks.map_index(2, i => adds[i].0.send(adds[i].1))
    expect added[0].id == added[1].id and added.count(it => it.is_new) == 1
  })
}

test "the same address in another area is another household" {
  play_campaign((Campaign { office, .. }) => {
    rohini = office.send(Server.areas.add("Rohini"))
    expect office.send(Server.households.add(rohini, Place { address: "B-14" })).is_new
  })
}

test "a pasted list adds each door once, or nothing if a line is wrong" {
  play_campaign((Campaign { office, okhla, .. }) => {
    expect office.send(Server.households.add_many(okhla, "C-1\n\n---")) fails e
      and e.message == "Line 3 isn't an address of up to 120 characters."
    added = office.send(Server.households.add_many(okhla, "C-1\r\n\nb14\nC-2\nc 1"))
    expect added.map(it => it.is_new) == [true, false, true, false]
  })
}

test "someone who isn't on the team can't add to an area, or learn what's in it" {
  play_campaign((Campaign { okhla, .. }) => {
    (stranger, _) = invited("Mal")
    expect stranger.send(Server.households.add(okhla, Place { address: "B-14" })) fails e
      and e.kind is :not_found
    expect stranger.send(Server.households.add_many(okhla, "B-14")) fails e and e.kind is :not_found
  })
}

test "an address can be corrected before any visit, but not to a neighbour's" with test_tabs {
  play_campaign((Campaign { asha, okhla, b14, .. }) => {
    _ = add_household(asha, okhla, "B-15")
    tab = asha.open_tab("/households/{b14}")
    tab.click("Edit")
    tab.type("House, lane and floor", "b15")
    tab.click("Save")
    expect tab.is_visible("That door is already on the list.")
    tab.type("House, lane and floor", "B-41")
    tab.type("How to find it", "Blue gate")
    tab.click("Save")
    expect tab.texts(css("main > header hgroup")) == ["B-41 Okhla · Blue gate"]

    tab.click("Edit")
    tab.click("Remove")
    tab.click("Remove it")
    expect tab.address() == "/households"
    expect look(asha, b14) fails e and e.kind is :not_found
  })
}

test "a door that has a draw can't be freed for a second one, but its directions can change" {
  play_campaign((Campaign { office, b14, .. }) => {
    (person, was) = (draw(office, b14), Place { address: "B-14" })
    expect office.send(Server.households.remove(b14, Seen.of(was))) fails e
      and e.message.ends_with("it can't be removed.")
    moving = Server.households.correct(b14, Edit.of(was, Place { address: "B-14 old" }))
    expect office.send(moving) fails e and e.message.starts_with("This door has been visited")
    _ = office.send(Server.households.correct(b14, Edit.of(was, Place {
      ..was,
      directions: "Upstairs",
    })))

    expect look(office, b14).place.directions == "Upstairs"
      and look(office, b14).drawn?.person == person
  })
}

// Plays the campaign with no household in Okhla.
fn play_empty_area(scene: fn(Campaign)) {
  play_campaign(started => {
    started.asha.send(Server.households.remove(started.b14, Seen.of(Place { address: "B-14" })))
    scene(started)
  })
}

fn listed_addresses(who: TestClient) -> List<Text> {
  who.open_tab("/households").texts(css(".row-link"))
}

test "a teammate who spells a door another way opens its household, and gets no second draw"
    with test_tabs {
  play_empty_area((Campaign { asha, ravi, okhla, .. }) => {
    first = add_household(asha, okhla, "RZ-14")
    person = draw(asha, first)
    for address in ["R.Z.-14", "r z 14"] {
      again = add_household(ravi, okhla, address)
      expect draw(ravi, again) fails e and e.message.starts_with("Asha has already drawn {person}")
      expect again == first
    }

    expect listed_addresses(ravi) == ["RZ-14"]
  })
}

test "a pasted list keeps each door under the spelling that came first" with test_tabs {
  play_empty_area((Campaign { asha, okhla, .. }) => {
    lines = "5 JJ Colony\n5 J.J. Colony\n4 Ram Nagar\n4 Ramnagar\nH.No. 27\nHNo 27"
    _ = asha.send(Server.households.add_many(okhla, lines))
    expect listed_addresses(asha) == ["4 Ram Nagar", "5 JJ Colony", "H.No. 27"]
  })
}

test "each floor of a house is one household, however it's written" with test_tabs {
  play_empty_area((Campaign { asha, okhla, .. }) => {
    floors: List<List<Text>> = [
      ["C-9, ground floor", "C-9 GF", "C-9, G.F."],
      ["C-9 FF", "C-9 Ist floor"],
      ["C-9, 2nd floor", "C-9 IInd floor", "C-9 SF"],
      ["C-9, 5th floor", "C-9, fifth floor"],
      ["C-9"],
    ]
    for spellings in floors {
      expect Set.of(spellings.map(address => add_household(asha, okhla, address))).size == 1
    }

    expect listed_addresses(asha).size == 5
  })
}

test "the H of Block H is its name, even when a No. follows it" {
  play_empty_area((Campaign { asha, okhla, .. }) => {
    ids = ["Block H, No. 14", "Block H, 14", "Block 14"].map(it => add_household(asha, okhla, it))
    expect ids[0] == ids[1] and ids[0] != ids[2]
  })
}

test "doors whose addresses only look alike are different households" with test_tabs {
  play_empty_area((Campaign { asha, okhla, .. }) => {
    for address in ["B-14/2", "B-142", "B-1/42", "B-14", "B-14A", "H-27", "27", "I-14", "1-14"] {
      _ = add_household(asha, okhla, address)
    }

    expect listed_addresses(asha).size == 9
  })
}

test "a door can be respelled and keep its draw, but no other door can take that spelling" {
  play_empty_area((Campaign { asha, okhla, .. }) => {
    (rz14, rz15) = (add_household(asha, okhla, "RZ-14"), add_household(asha, okhla, "RZ-15"))
    person = draw(asha, rz14)

    taking = Edit.of(Place { address: "RZ-15" }, Place { address: "R.Z. 14" })
    expect asha.send(Server.households.correct(rz15, taking)) fails e
      and e.message == "That door is already on the list."

    respelling = Edit.of(Place { address: "RZ-14" }, Place { address: "R.Z.-14" })
    _ = asha.send(Server.households.correct(rz14, respelling))
    expect look(asha, rz14).place.address == "R.Z.-14" and look(asha, rz14).drawn?.person == person
  })
}
