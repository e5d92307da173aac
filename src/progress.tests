import test_tabs { css }
import server/scenarios { becomes_true }
import ./account { coordinator }
import ./campaign { Campaign, fill_in, play_campaign }
import ./interviews { interview }
import ./main { play }
import ./outcomes { as_seen, decline }

with scenarios

test "the coordinator sees how many households remain open, and sees that fall" with test_tabs {
  play_campaign(started => {
    fill_in(started)
    tab = started.office.open_tab("/")
    expect tab.texts(css(".stats > div")) == [
      "Still open 5 of 10 households",
      "Interviewed 3 30% of households",
      "Declined 1 10% of households",
      "Unreachable 1 10% of households",
    ]
    expect tab.texts(css(".legend a")) == [
      "Not visited 2", "No draw yet 1", "Drawn 1", "Can be closed 1", "To be checked 0",
      "Interviewed 3", "Declined 1", "Unreachable 1",
    ]
    expect tab.count(css(".door")) == 10 and tab.count(css(".door.interviewed")) == 3
    expect tab.name_of(css(".area:last-child .street")) == "Interviewed: 1, Not visited: 1"

    interview(started.asha, started.b14)
    expect becomes_true(
      5s,
      () => tab.texts(css(".stats > div"))[0] == "Still open 4 of 10 households",
    )
    expect tab.texts(css(".area .row")) == ["Okhla 3 of 8 open", "Rohini 1 of 2 open"]
    expect tab.texts(css("tbody tr")) == [
      "Asha Asha@example.com 3 1.7 7 0 2",
      "Coordinator admin@example.com 1 3.0 0 0 1",
      "Ravi Ravi@example.com 1 1.0 3 1 1",
    ]
  })
}

test "a reopened household is open again, and only its latest outcome is counted" {
  play_campaign((Campaign { office, asha, ravi, b14, .. }) => {
    decline(ravi, b14)
    office.send(Server.outcomes.reopen(as_seen(office, b14)))
    reopened = office.send(Server.progress.show())
    expect reopened.overall.open == 1 and reopened.people.is_empty()

    interview(asha, b14)
    done = office.send(Server.progress.show())
    expect done.overall.open == 0
    expect done.people.map(work => (work.name, work.interviewed, work.declined)) == [("Asha", 1, 0)]
  })
}

test "a new campaign starts with the steps to set it up" with test_tabs {
  play(() => {
    expect coordinator().open_tab("/").is_visible("Set up your survey")
  })
}

test "a volunteer starts at their visits, and can't see the campaign's progress" with test_tabs {
  play_campaign((Campaign { asha, .. }) => {
    expect asha.open_tab("/").address() == "/visits"
    expect asha.send(Server.progress.show()) fails e and e.kind is :forbidden
  })
}
