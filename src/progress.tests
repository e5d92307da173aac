import test_tabs { css }
import server/scenarios { becomes_true }
import ./account { coordinator }
import ./campaign { Campaign, add_every_stage, add_some_that_are_not_homes, miss, play_campaign }
import ./interviews { interview }
import ./main { play }
import ./outcomes { as_seen, decline }
import ./reports { confirm_latest, report, rule_out }

with scenarios

test "the coordinator sees how many households remain open, and sees that fall" with test_tabs {
  play_campaign(started => {
    add_every_stage(started)
    tab = started.office.open_tab("/")
    expect tab.texts(css(".stats > div")) == [
      "Still open 5 of 10 households",
      "Interviewed 3 30% of households",
      "Declined 1 10% of households",
      "Unreachable 1 10% of households",
      "Not a home 0 left out of the totals",
    ]
    expect tab.texts(css(".legend a")) == [
      "Not visited 2", "No draw yet 1", "Drawn 1", "Can be closed 1", "To be checked 0",
      "Interviewed 3", "Declined 1", "Unreachable 1", "Not a home 0",
    ]
    expect tab.count(css(".door")) == 10 and tab.count(css(".door.interviewed")) == 3
    expect tab.name_of(css(".area:last-child .street")) == "Interviewed: 1, Not visited: 1"

    interview(started.asha, started.b14)
    expect becomes_true(
      5s,
      () => tab.texts(css(".stats > div"))[0] == "Still open 4 of 10 households",
    )
    expect tab.texts(css(".area .row")) == ["Okhla 3 of 8 open", "Rohini 1 of 2 open"]
    expect tab.texts(css("tbody tr")) == [
      "Asha Asha@example.com 3 1.7 7 0 0 2",
      "Coordinator admin@example.com 1 3.0 0 0 0 1",
      "Ravi Ravi@example.com 1 1.0 3 1 0 1",
    ]
  })
}

test "a reopened household is open again, and only its latest outcome is counted" {
  play_campaign((Campaign { office, asha, ravi, b14, .. }) => {
    decline(ravi, b14)
    office.send(Server.outcomes.reopen(as_seen(office, b14)))
    reopened = office.send(Server.progress.show())
    expect reopened.overall.open == 1 and reopened.people.is_empty()

    interview(asha, b14)
    done = office.send(Server.progress.show())
    expect done.overall.open == 0
    expect done.people.map(work => (work.name, work.interviewed, work.declined)) == [("Asha", 1, 0)]
  })
}

test "doors that aren't homes have their own count, and are left out of the others" with test_tabs {
  play_campaign(started => {
    shop = add_some_that_are_not_homes(started)
    tab = started.office.open_tab("/progress")
    expect tab.texts(css(".stats > div")) == [
      "Still open 3 of 8 households",
      "Interviewed 3 38% of households",
      "Declined 1 13% of households",
      "Unreachable 1 13% of households",
      "Not a home 3 left out of the totals",
    ]
    expect tab.texts(css(".area .row")) == ["Okhla 3 of 8 open", "Rohini 0 of 0 open"]
    expect tab.texts(css("tbody tr")) == [
      "Asha Asha@example.com 3 3.0 3 0 2 3",
      "Coordinator admin@example.com 0 0 0 1 0",
      "Ravi Ravi@example.com 0 0 1 0 0",
    ]

    started.office.send(Server.outcomes.reopen(as_seen(started.office, shop)))
    tab.reload()
    expect tab.texts(css(".area .row"))[0] == "Okhla 4 of 9 open"
    expect tab.texts(css("tbody tr"))[0] == "Asha Asha@example.com 3 3.0 3 0 1 3"
  })
}

test "a door that isn't a home counts for whoever's report was confirmed, and not an earlier one" {
  play_campaign((Campaign { office, asha, ravi, b14, .. }) => {
    miss(ravi, b14, 1, :morning)
    report(ravi, b14)
    reports.dismiss_latest(asha, b14)
    report(asha, b14)
    confirm_latest(office, b14)
    expect office.send(Server.progress.show()).people.map(it => (it.name, it.missed, it.not_homes))
      == [("Ravi", 1, 0), ("Asha", 0, 1)]
  })
}

test "a campaign whose only door isn't a home still shows its progress" with test_tabs {
  play_campaign((Campaign { office, asha, ravi, b14, .. }) => {
    rule_out(b14, reporter: asha, checker: ravi)
    stats = office.open_tab("/progress").texts(css(".stats > div"))
    expect stats[..2] == ["Still open 0 of 0 households", "Interviewed 0 0% of households"]
    expect stats[4] == "Not a home 1 left out of the totals"
  })
}

test "a new campaign starts with the steps to set it up" with test_tabs {
  play(() => {
    expect coordinator().open_tab("/").is_visible("Set up your survey")
  })
}

test "a volunteer starts at their visits, and can't see the campaign's progress" with test_tabs {
  play_campaign((Campaign { asha, .. }) => {
    expect asha.open_tab("/").address() == "/visits"
    expect asha.send(Server.progress.show()) fails e and e.kind is :forbidden
  })
}
