import tasks
import test_tabs { css }
import server/scenarios { TestClient, wait }
import ./campaign { Campaign, add_household, draw, look, play_campaign, play_empty_area }
import ./directory { listed_addresses }
import ./people { invited }
import ./areas
import ./bookings

with scenarios

// Returns the household's id.
fn readdress(who: TestClient, id: Str, address: Address) -> Text {
  who.send(Server.households.correct(id, Seen.of(look(who, id).place), Place { address }))
}

test "two volunteers who add one door together get one household" {
  play_campaign((Campaign { asha, ravi, okhla, .. }) => {
    adds = [
      (asha, Server.households.add(okhla, Place { address: "C-7" })),
      (ravi, Server.households.add(okhla, Place { address: "H.No. c 7" })),
    ]
    added = tasks.map_index(2, i => adds[i].0.send(adds[i].1))
    expect added[0].id == added[1].id and added.count(it => it.is_new) == 1
  })
}

test "adding a door that's already there opens the household that has it" with test_tabs {
  play_campaign((Campaign { ravi, b14, .. }) => {
    tab = ravi.open_tab("/households")
    tab.click("Add household")
    tab.type("House, lane and floor", "#")
    tab.click("Add and open")
    expect tab.is_visible("An address needs a number or a name.")
    tab.type("House, lane and floor", "b 14")
    tab.click("Add and open")
    expect tab.address() == "/households/{b14}"
    expect tab.is_visible("That door was already on the list. Here it is.")
  })
}

test "the same address in another area is another household" {
  play_campaign((Campaign { office, .. }) => {
    rohini = office.send(Server.areas.add("Rohini"))
    expect office.send(Server.households.add(rohini, Place { address: "B-14" })).is_new
  })
}

test "someone who isn't on the team can't add to an area, or learn what's in it" {
  play_campaign((Campaign { okhla, .. }) => {
    (stranger, _) = invited("Mal")
    expect stranger.send(Server.households.add(okhla, Place { address: "B-14" })) fails e
      and e.kind is :not_found
  })
}

test "an address can be corrected before any visit, but not to a neighbour's" with test_tabs {
  play_campaign((Campaign { asha, okhla, b14, .. }) => {
    _ = add_household(asha, okhla, "B-15")
    tab = asha.open_tab("/households/{b14}")
    tab.click("Edit")
    tab.type("House, lane and floor", "b15")
    tab.click("Save")
    expect tab.is_visible("That door is already on the list.")
    tab.type("House, lane and floor", "B-41")
    tab.type("How to find it", "Blue gate")
    tab.click("Save")
    expect tab.texts(css("main > header hgroup")) == ["B-41 Okhla · Blue gate"]

    tab.click("Edit")
    tab.click("Remove")
    tab.click("Remove it")
    expect tab.address() == "/households"
    expect tab.texts(css(".row-link")) == ["B-15"]
  })
}

test "a door that has a draw can't be freed for a second one, but its directions can change" {
  play_campaign((Campaign { office, b14, .. }) => {
    (person, was) = (draw(office, b14), Place { address: "B-14" })
    expect office.send(Server.households.remove(b14, Seen.of(was))) fails e
      and e.message.ends_with("it can't be removed.")
    moving = Server.households.correct(b14, Seen.of(was), Place { address: "B-14 old" })
    expect office.send(moving) fails e and e.message.starts_with("This door has been visited")
    _ = office.send(Server.households.correct(b14, Seen.of(was), Place {
      ..was,
      directions: "Upstairs",
    }))

    expect look(office, b14).place.directions == "Upstairs"
      and look(office, b14).drawn?.person == person
  })
}

test "a teammate who spells a door another way opens its household, and gets no second draw"
    with test_tabs {
  examples: List<List<Text>> = [
    ["RZ-14", "R.Z.-14", "r z 14"],
    [
      "C Block, H.No. 14",
      "C Block, 14",
      "C Block, House No. 14",
      "C-Block HNo 14",
      "c block h no 14",
    ],
  ]
  spellings = each(examples)
  play_empty_area((Campaign { asha, ravi, okhla, .. }) => {
    first = add_household(asha, okhla, spellings[0])
    person = draw(asha, first)
    for address in spellings[1..] {
      again = add_household(ravi, okhla, address)
      expect draw(ravi, again) fails e and e.message.starts_with("Asha has already drawn {person}")
      expect again == first
    }

    expect listed_addresses(ravi) == [spellings[0]]
  })
}

test "each floor of a house is one household, however it's written" with test_tabs {
  play_empty_area((Campaign { asha, okhla, .. }) => {
    floors: List<List<Text>> = [
      ["C-9, ground floor", "C-9 GF", "C-9, G.F."],
      ["C-9 FF", "C-9 Ist floor"],
      ["C-9, 2nd floor", "C-9 IInd floor", "C-9 SF"],
      ["C-9, 5th floor", "C-9, fifth floor"],
      ["C-9"],
    ]
    for spellings in floors {
      expect Set.of(spellings.map(address => add_household(asha, okhla, address))).size == 1
    }

    expect listed_addresses(asha).size == 5
  })
}

test "a third floor is one door with no space in it, whether it's added or corrected" {
  play_campaign((Campaign { asha, okhla, b14, .. }) => {
    third = add_household(asha, okhla, "B-14, Third floor")
    _ = draw(asha, third)
    expect add_household(asha, okhla, "B-14 Thirdfloor") == third

    expect readdress(asha, b14, "B-14 Thirdfloor") fails e
      and e.message == "That door is already on the list."
  })
}

test "the H of Block H is its name, even when a No. follows it" {
  play_empty_area((Campaign { asha, okhla, .. }) => {
    addresses = ["Block H, No. 14", "Block H, 14", "Block H, H.No. 14", "Block 14"]
    ids = addresses.map(it => add_household(asha, okhla, it))
    expect ids[0] == ids[1] and ids[0] == ids[2] and ids[0] != ids[3]
  })
}

test "doors whose addresses only look alike are different households" with test_tabs {
  examples: List<List<Text>> = [
    ["B-14/2", "B-142", "B-1/42", "B-14", "B-14A", "H-27", "27", "I-14", "1-14"],
    ["C Block, H.No. 14", "C Block, H-14", "D Block, H.No. 14", "C Block, H.No. 15"],
  ]
  neighbours = each(examples)
  play_empty_area((Campaign { asha, okhla, .. }) => {
    for address in neighbours { _ = add_household(asha, okhla, address) }
    expect listed_addresses(asha).sorted() == neighbours.sorted()
  })
}

test "a door can be respelled and keep its draw, but no other door can take that spelling" {
  examples: List<(Address, Address, Address)> = [
    ("RZ-14", "R.Z.-14", "RZ-15"),
    ("RZ-14", "R.Z. 14", "RZ-15"),
    ("C Block, 14", "C Block, H.No. 14", "C Block, 15"),
  ]
  (address, respelled, next_door) = each(examples)
  play_empty_area((Campaign { asha, okhla, .. }) => {
    (id, neighbour) = (add_household(asha, okhla, address), add_household(asha, okhla, next_door))
    person = draw(asha, id)

    expect readdress(asha, neighbour, respelled) fails e
      and e.message == "That door is already on the list."

    expect readdress(asha, id, respelled) == id
    home = look(asha, id)
    expect home.place == Place { address: respelled } and home.drawn?.person == person
  })
}

test "Pocket H keeps its name after a sector's number, or a name that a block has taken"
    with test_tabs {
  play_empty_area((Campaign { asha, okhla, .. }) => {
    ids = [
      "Sector 7, Pocket H, No. 14", "Sector 7, Pocket H, 14", "Sector 7, Pocket 14",
      "Block C, Pocket H, No. 14", "Block C, Pocket H, 14", "Block C, Pocket 14",
    ].map(it => add_household(asha, okhla, it))
    expect ids[1] == ids[0] and ids[4] == ids[3]
    expect listed_addresses(asha).size == 4
  })
}

test "a list that's sent as its address is changed isn't drawn from for the other door"
    with test_tabs {
  play_campaign((Campaign { asha, ravi, b14, .. }) => {
    (at_the_door, at_the_desk) =
      (asha.open_tab("/households/{b14}"), ravi.open_tab("/households/{b14}"))
    at_the_door.type("Adult 1", "Dadi")
    at_the_door.click("Draw one")
    at_the_door.set_network(:late_request(10s))
    at_the_door.click("Yes, draw")

    at_the_desk.click("Edit")
    at_the_desk.type("House, lane and floor", "B-41")
    at_the_desk.click("Save")
    wait(20s)
    expect ravi.open_tab("/households").texts(css("tbody tr")) == ["B-41 Okhla Not visited 0"]
  })
}

test "a household that's changed to another door keeps its booking, and the date it was added" {
  play_campaign((Campaign { asha, ravi, b14, .. }) => {
    bookings.promise(asha, b14, 3, :evening)
    wait(24h, jumps: 10)
    was = look(ravi, b14)
    now = look(ravi, readdress(ravi, b14, "B-41"))
    expect (now.place.address, now.added, now.next) == ("B-41", was.added, was.next)
    expect look(ravi, b14) fails e and e.kind is :not_found
  })
}

test "a correction doesn't undo a teammate's that was saved while its form was open"
    with test_tabs {
  play_campaign((Campaign { asha, ravi, b14, .. }) => {
    (tab, was) = (asha.open_tab("/households/{b14}"), Place { address: "B-14" })
    tab.click("Edit")
    tab.type("House, lane and floor", "B-41")
    _ = ravi.send(Server.households.correct(b14, Seen.of(was), Place {
      ..was,
      directions: "Upstairs",
    }))

    expect asha.send(Server.households.correct(b14, Seen.of(was), was)) fails e
      and e.code == "changed_elsewhere"

    wait(5s)
    tab.click("Save")
    expect look(asha, b14).place.address == "B-14"
    wait(1s)
    tab.click("Save")
    expect tab.texts(css("main > header hgroup")) == ["B-41 Okhla · Upstairs"]
  })
}

test "whoever changes a household to another door is taken to it, even on a bad network"
    with test_tabs {
  play_campaign((Campaign { asha, b14, .. }) => {
    tab = asha.open_tab("/households/{b14}")
    tab.click("Edit")
    tab.type("House, lane and floor", "B-41")
    tab.set_network(each(:ok, :lost_reply(1), :repeat(5s)))
    tab.click("Save")
    wait(45s)
    expect tab.texts(css("h1")) == ["B-41"] and not tab.is_visible("Dismiss")
    expect listed_addresses(asha) == ["B-41"]
  })
}
