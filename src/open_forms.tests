// The page follows the clock and other people's changes. These tests leave each form that suggests
// a choice open while those change, and expect it to save what it showed at first.
import test_tabs { BrowserTab, css }
import extra/data_table { Query }
import server/scenarios { wait }
import ../share/slots { Slot, march }
import ./areas
import ./campaign { Campaign, look, miss, play_campaign, wait_until }
import ./directory

with scenarios, test_tabs

// Each of these is a minute before the suggested time changes, or the date does.
const last_minutes: [Str] = ["05:59", "11:59", "16:59", "20:59", "23:59"]

type News = nothing_else | teammate_visits | new_area

fn let_things_change(started: Campaign, news: News) {
  Campaign { office, ravi, b14, .. } = started
  match news {
    :nothing_else => {}
    :teammate_visits => miss(ravi, b14, 1, :morning)
    :new_area => _ = office.send(Server.areas.add("Anand Vihar"))
  }

  wait(2m)
}

fn shown_time(tab: BrowserTab) -> Text {
  part = tab.attribute(css("input[name=part]:checked"), "value") else panic("no time is chosen")
  "{tab.value("Day")} {part}"
}

fn as_shown(slot: Slot) -> Text { "{slot.date} {slot.part.name}" }

test "a missed visit is logged for the time that its form showed" {
  (clock, news) = (each(last_minutes), each(News.all))
  play_campaign(started => {
    wait_until(3, clock)
    tab = started.office.open_tab("/households/{started.b14}")
    tab.click("Log a missed visit")
    shown = shown_time(tab)
    let_things_change(started, news)
    tab.click("Log visit")
    expect look(started.office, started.b14).misses.last().map(it => as_shown(it.slot)) == shown
  })
}

test "a visit is booked for the time that its form showed" {
  (clock, news) = (each(last_minutes), each(News.all))
  play_campaign(started => {
    wait_until(3, clock)
    tab = started.office.open_tab("/households/{started.b14}")
    tab.click("Pick another time")
    tab.type("Day", "Tue 9 Mar")
    shown = shown_time(tab)
    let_things_change(started, news)
    tab.click("Book it")
    expect look(started.office, started.b14).next.map(it => as_shown(it.slot)) == shown
  })
}

test "a household is added to the area that its form showed" {
  (way, field, button) = each(
    ("One door", "House, lane and floor", "Add and open"),
    ("Paste a list", "Addresses, one to a line", "Add them all"),
  )
  news = each(News.all)
  play_campaign(started => {
    tab = started.office.open_tab("/households")
    tab.click("Add household")
    tab.click(way)
    tab.type(field, "C-1")
    expect tab.value("In which area?") == started.okhla
    let_things_change(started, news)
    tab.click(button)
    listed = started.office.send(Server.directory.list(Query { search: "C-1" }))
    expect listed.rows.map(row => row.area) == ["Okhla"]
  })
}

test "a screen that's out of date still starts a missed visit at the present time" {
  play_campaign((Campaign { asha, b14, .. }) => {
    tab = asha.open_tab("/households/{b14}")
    tab.hide()
    wait_until(2, "18:00")
    tab.set_network(:offline)
    tab.show()
    tab.click("Log a missed visit")
    tab.set_network(:ok)
    wait(1m)
    tab.click("Log visit")
    expect look(asha, b14).misses.map(it => it.slot) == [march(2, :evening)]
  })
}

test "a choice that's no longer on offer is refused, and not swapped for another" {
  play_campaign((Campaign { office, ravi, ravi_id, b14, .. }) => {
    rohini = office.send(Server.areas.add("Rohini"))
    office.send(Server.areas.set_member(rohini, ravi_id, true))
    wait_until(8, "23:59")
    (logging, adding) = (ravi.open_tab("/households/{b14}"), ravi.open_tab("/households"))
    logging.click("Log a missed visit")
    logging.type("Day", "Mon 1 Mar")
    adding.click("Add household")
    adding.type("In which area?", "Rohini")
    adding.type("House, lane and floor", "C-1")

    office.send(Server.areas.set_member(rohini, ravi_id, false))
    wait(2m)
    logging.click("Log visit")
    adding.click("Add and open")
    expect look(ravi, b14).misses.is_empty()
    expect office.send(Server.directory.list(Query {})).total == 1
  })
}

test "the next door starts in the area that was chosen for the last" {
  play_campaign((Campaign { office, .. }) => {
    rohini = office.send(Server.areas.add("Rohini"))
    tab = office.open_tab("/households")
    tab.click("Add household")
    tab.type("In which area?", "Rohini")
    tab.click("Cancel")
    tab.click("Add household")
    expect tab.value("In which area?") == rohini
  })
}
