import test_tabs { css }
import server/scenarios { TestClient, becomes_true }
import ../share/slots { march }
import ./bookings { promise }
import ./campaign {
  Campaign, add_household, draw, add_every_stage, look, miss, play_campaign, try_enough, wait_until,
}
import ./outcomes { give_up }
import ./interviews { interview }
import ./people { invited }
import ./reports { confirm_latest, report }
import ./visits

with scenarios

test "each open household that has been visited is planned once, at an untried time"
    with test_tabs {
  play_campaign(started => {
    add_every_stage(started)
    tab = started.asha.open_tab("/visits")
    expect tab.texts(css(".days button")) == [
      "Today 2", "Tomorrow 1", "Mon 8 Mar 0", "Tue 9 Mar 0", "Wed 10 Mar 0", "Thu 11 Mar 0",
      "Fri 12 Mar 0", "Sat 13 Mar 0",
    ]
    expect tab.texts(css(".evening .stop")) == ["B-9 Ask for Chachi Okhla · 2 missed"]
    expect tab.texts(css(".afternoon .stop")) == ["B-8 List the adults Okhla · 1 missed"]
    tab.click("Tomorrow 1")
    expect tab.texts(css(".morning .stop")) == ["A-5 List the adults Okhla · 3 missed"]
    tab.click("1 can be closed")
    expect tab.texts(css(".row-link")) == ["A-5"]
  })
}

// The household's screen and Visits have to agree.
fn expect_suggested(who: TestClient, id: Str, day: Str, part: Str) {
  tab = who.open_tab("/households/{id}")
  expect tab.texts(css(".next-visit h2")) == ["Try next {day}, {part}"]
  tab.click("Visits")
  expect tab.texts(css(".days [aria-pressed=true]")) == ["{day} 1"]
  expect tab.texts(css(".{part} .stop strong")) == ["B-14"]
}

test "when closing needs only a visit on a later date than the draw, that's what's suggested"
    with test_tabs {
  play_campaign((Campaign { asha, b14, .. }) => {
    try_enough(asha, b14)
    wait_until(8, "10:00")
    _ = draw(asha, b14)
    expect_suggested(asha, b14, "Tomorrow", "afternoon")

    wait_until(9, "15:00")
    miss(asha, b14, 9, :afternoon)
    give_up(asha, b14)
    expect look(asha, b14).standing.status is :unreachable
  })
}

test "one suggested visit can be both the weekend and the one after the draw" with test_tabs {
  play_campaign((Campaign { asha, b14, .. }) => {
    wait_until(6, "10:00")
    miss(asha, b14, 1, :morning)
    miss(asha, b14, 2, :evening)
    _ = draw(asha, b14)
    expect_suggested(asha, b14, "Tomorrow", "afternoon")
  })
}

test "the draw's own date is suggested when no later one would leave fewer visits" with test_tabs {
  play_campaign((Campaign { asha, b14, .. }) => {
    _ = draw(asha, b14)
    expect_suggested(asha, b14, "Today", "evening")
  })
}

test "the plan can be narrowed to one area" with test_tabs {
  play_campaign(started => {
    add_every_stage(started)
    tab = started.office.open_tab("/visits")
    expect tab.is_visible("2 not visited")
    tab.type("Area", "Rohini")
    expect tab.count(css(".stop")) == 0
    tab.click("1 not visited")
    expect tab.texts(css(".row-link")) == ["9"]
  })
}

test "doors to be checked are counted, linked to, and planned like any that was visited"
    with test_tabs {
  play_campaign(started => {
    Campaign { office, asha, ravi, okhla, b14, .. } = started
    add_every_stage(started)
    promise(ravi, b14, 7, :evening)
    report(asha, b14, :business)
    report(asha, add_household(asha, okhla, "A-5"))
    c1 = add_household(asha, okhla, "C-1")
    report(asha, c1)

    tab = office.open_tab("/visits")
    expect tab.is_visible("1 not visited") and tab.is_visible("0 can be closed")
    expect tab.texts(css(".afternoon .stop"))
      == ["B-8 List the adults Okhla · 1 missed", "C-1 Check whether it's a home Okhla · 0 missed"]
    tab.click("Tomorrow 2")
    expect tab.texts(css(".stop strong")) == ["A-5", "B-14"] and tab.is_visible("Ravi is going")
    tab.type("Area", "Rohini")
    expect tab.is_visible("0 to be checked")
    tab.type("Area", "Okhla")
    tab.click("3 to be checked")
    expect tab.texts(css(".row-link")) == ["A-5", "B-14", "C-1"]

    confirm_latest(ravi, c1)
    confirm_latest(ravi, b14)
    later = ravi.send(Server.plan.show("", none))
    expect later.to_be_checked_count == 1 and later.mine.is_empty()
    expect later.stops.map(stop => stop.home.address) == ["B-8", "B-9"]
  })
}

test "a booking shows as its volunteer's own, and teammates see who is going" with test_tabs {
  play_campaign((Campaign { asha, ravi, b14, .. }) => {
    wait_until(1, "18:00")
    asha.send(Server.visits.log_miss(b14, march(1, :morning), :out, "Try after lunch"))
    asha.send(Server.visits.log_miss(b14, march(1, :afternoon), :out, "Back on the 19th"))
    miss(asha, b14, 1, :evening)
    (hers, his) = (asha.open_tab("/visits"), ravi.open_tab("/visits"))
    promise(asha, b14, 20, :evening)
    expect becomes_true(
      5s,
      () => hers.is_visible("You're going") and his.is_visible("Asha is going"),
    )
    expect hers.texts(css(".mine li")) == ["B-14, Okhla List the adults Sat 20 Mar, evening"]
    expect his.texts(css(".stop q")) == ["Back on the 19th"]
    expect his.is_visible("Sat 20 Mar 1") and his.count(css(".mine")) == 0
  })
}

test "a household stays in the plan, however long it's left, until it's reached" {
  play_campaign((Campaign { asha, b14, .. }) => {
    miss(asha, b14, 1, :afternoon)
    promise(asha, b14, 2, :evening)
    wait_until(17, "22:00")
    later = asha.send(Server.plan.show("", march(2, :evening).date))
    expect later.stops.map(stop => stop.next) == [NextVisit { slot: march(18, :morning) }]
    interview(asha, b14)
    expect asha.send(Server.plan.show("", none)).days.all(day => day.stop_count == 0)
  })
}

test "a volunteer who is on no team is told what to wait for" with test_tabs {
  play_campaign(_ => {
    expect invited("Zoya").0.open_tab("/visits").has_text(css(".empty"), "You have no area yet.")
  })
}
