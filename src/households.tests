import tasks
import server/scenarios
import ./campaign { Campaign, play_campaign }
import ./people { invited }
import ./areas

with scenarios

test "two volunteers who add one door together get one household" {
  play_campaign((Campaign { asha, ravi, okhla, .. }) => {
    adds = [
      (asha, Server.households.add(okhla, Place { address: "C-7" })),
      (ravi, Server.households.add(okhla, Place { address: "H.No. c 7" })),
    ]
    added = tasks.map_index(2, i => adds[i].0.send(adds[i].1))
    expect added[0].id == added[1].id and added.count(it => it.is_new) == 1
  })
}

test "the same address in another area is another household" {
  play_campaign((Campaign { office, .. }) => {
    rohini = office.send(Server.areas.add("Rohini"))
    expect office.send(Server.households.add(rohini, Place { address: "B-14" })).is_new
  })
}

test "a pasted list adds each door once, or nothing if a line is wrong" {
  play_campaign((Campaign { office, okhla, .. }) => {
    expect office.send(Server.households.add_many(okhla, "C-1\n\n---")) fails e
      and e.message == "Line 3 isn't an address of up to 120 characters."
    added = office.send(Server.households.add_many(okhla, "C-1\r\n\nb14\nC-2\nc 1"))
    expect added.map(it => it.is_new) == [true, false, true, false]
  })
}

test "someone who isn't on the team can't add to an area, or learn what's in it" {
  play_campaign((Campaign { okhla, .. }) => {
    (stranger, _) = invited("Mal")
    expect stranger.send(Server.households.add(okhla, Place { address: "B-14" })) fails e
      and e.kind is :not_found
    expect stranger.send(Server.households.add_many(okhla, "B-14")) fails e and e.kind is :not_found
  })
}
