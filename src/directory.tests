import test_tabs { css }
import server/scenarios { TestClient }
import ./campaign { Campaign, add_household, add_every_stage, play_campaign }
import ./areas { AreaName }
import ./draws

with scenarios

pub fn stage_of(who: TestClient, address: Str) -> Text {
  copy who.send(Server.directory.list(Query { search: address })).rows[0].stage.label
}

pub fn listed_addresses(who: TestClient) -> List<Text> {
  who.open_tab("/households").texts(css(".row-link"))
}

test "a volunteer's list has their areas' households in walking order, with how far each has got"
    with test_tabs {
  play_campaign(started => {
    add_every_stage(started)
    tab = started.asha.open_tab("/households")
    expect tab.texts(css("tbody tr")) == [
      "A-1 Okhla Interviewed Amma 0",
      "A-2 Okhla Interviewed Bunty 1",
      "A-3 Okhla Declined 0",
      "A-4 Okhla Unreachable 3",
      "A-5 Okhla Can be closed 3",
      "B-8 Okhla No draw yet 1",
      "B-9 Okhla Drawn Chachi 2",
      "B-14 Okhla Not visited 0",
    ]
  })
}

test "the list can be searched, filtered and sorted" with test_tabs {
  play_campaign(started => {
    add_every_stage(started)
    tab = started.office.open_tab("/households")
    for (query, addresses) in [
      ("search=b14", "B-14"),
      ("search=chachi", "B-9"),
      ("filter=area:Rohini", "9 Z-1"),
      ("filter=stage:interviewed,area:Okhla&sort=-missed", "A-2 A-1"),
      ("filter=stage:not_visited&sort=address", "9 B-14"),
    ] {
      tab.visit("/households?{query}")
      expect tab.texts(css(".row-link")).join(" ") == addresses
    }
  })
}

test "searching and sorting go by an address's words, and not by its door's key" with test_tabs {
  play_campaign((Campaign { asha, okhla, .. }) => {
    addresses = [
      "C-9, 3rd floor", "C-9 IInd floor", "C-9, first floor", "4 Okhla Road", "4 Noor Nagar",
    ]
    for address in addresses { _ = add_household(asha, okhla, address) }
    tab = asha.open_tab("/households")
    expect tab.texts(css(".row-link")) == [
      "4 Noor Nagar", "4 Okhla Road", "B-14", "C-9, first floor", "C-9 IInd floor",
      "C-9, 3rd floor",
    ]

    for (word, address) in [("noor", "4 Noor Nagar"), ("second", "C-9 IInd floor")] {
      tab.visit("/households?search={word}")
      expect tab.texts(css(".row-link")) == [address]
    }
  })
}

test "a search can hold all that a row shows, and only a longer one is refused" {
  play_campaign((Campaign { office, .. }) => {
    (address, area, person) = ("क".repeat(120), "ख".repeat(60), "ग".repeat(40))
    area_id = office.send(Server.areas.add(AreaName.of(area) else never))
    _ = office.send(Server.draws.draw(add_household(office, area_id, address), [person]))
    search = "{address} {area} {person}".pad_end(250)
    expect office.send(Server.directory.list(Query { search })).total == 1
    expect office.send(Server.directory.list(Query { search: "{search} " })) fails e
      and e.message == "Keep a search to 250 characters."
  })
}

test "a list can be filtered by a thousand areas, and no more" {
  play_campaign((Campaign { office, .. }) => {
    filter = (List.filled_by(999, i => "area:Ward {i}") + ["area:Okhla"]).join(",")
    expect office.send(Server.directory.list(Query { filter })).total == 1
    expect office.send(Server.directory.list(Query { filter: "{filter},area:Rohini" })) fails e
      and e.kind is :invalid
  })
}
