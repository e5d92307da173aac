import test_tabs { css }
import server/scenarios { TestClient, wait }
import ./bookings { promise }
import ./campaign { Campaign, add_household, draw, fill_in, miss, play_campaign, wait_until }
import ./interviews { interview }
import ./outcomes { as_seen }

with scenarios

test "each choice shows its share of everyone, and of those who took a return visit"
    with test_tabs {
  play_campaign(started => {
    fill_in(started)
    tab = started.office.open_tab("/answers")
    expect tab.is_visible("3 interviews, of which 1 took a return visit.")
    expect tab.texts(css(".source dl > div"))[..3]
      == ["Traffic 33% (1)", "Building work or road dust 0% (0)", "Burning garbage 67% (2)"]
    expect tab.attribute(css(".source dl > :first-child .bar"), "style")?.contains("33.3%") == true
    expect tab.texts(css("blockquote")) == ["The lorries never stop.", "It burns all night."]

    tab.click("What going back changed")
    expect tab.texts(css(".source .at-once"))[..3] == ["0% (0)", "0% (0)", "100% (2)"]
    expect tab.texts(css(".source .on-return"))[..3] == ["100% (1)", "0% (0)", "0% (0)"]

    tab.type("Area", "Rohini")
    expect tab.texts(css(".key")) == ["Reached at the first visit (1)", "Reached by going back (0)"]
    expect tab.texts(css("blockquote")) == ["It burns all night."]
  })
}

test "a missed visit from before the draw makes an interview one that took a return visit" {
  play_campaign((Campaign { office, asha, b14, .. }) => {
    miss(asha, b14, 1, :morning)
    interview(asha, b14)
    expect office.send(Server.results.show("")).people == Split { at_once: 0, on_return: 1 }
  })
}

// Returns one column of the spreadsheet, whose first few have no commas in them.
fn sheet_column(office: TestClient, heading: Str) -> List<Text> {
  rows = office.get("/answers.csv").body
    .replace(`"`, "")
    .lines()
    .map(line => line.split(',').list().map(cell => Text(cell)))
  column = rows[0].find(Text(heading)) else panic("the spreadsheet has no such column")
  rows[1..].map(row => copy row[column])
}

test "drawing, booking and coming back is a return visit, with no missed one" with test_tabs {
  play_campaign((Campaign { office, asha, b14, .. }) => {
    _ = draw(asha, b14)
    promise(asha, b14, 3, :evening)
    wait_until(3, "18:00")
    interview(asha, b14)

    tab = office.open_tab("/answers")
    expect tab.is_visible("1 interview, of which 1 took a return visit.")
    tab.click("What going back changed")
    expect tab.texts(css(".key")) == ["Reached at the first visit (0)", "Reached by going back (1)"]
    expect tab.texts(css(".source .at-once"))[0] == "0% (0)"
    expect tab.texts(css(".source .on-return"))[0] == "100% (1)"
    expect sheet_column(office, "Missed visits") == ["0"]
    expect sheet_column(office, "Return visit") == ["Yes"]
  })
}

test "an interview an hour after its draw took a return visit, as did one that's given afresh" {
  play_campaign((Campaign { office, asha, okhla, .. }) => {
    homes = ["A-1", "A-2", "A-3"].map(address => add_household(asha, okhla, address))
    [a1, a2, a3] = homes else never
    wait_until(2, "11:50")
    miss(asha, a3, 1, :evening)
    for home in homes { _ = draw(asha, home) }
    wait(5m)
    interview(asha, a3)
    wait(54m)
    interview(asha, a1)
    wait(1m)
    interview(asha, a2)
    expect office.send(Server.results.show("")).people == Split { at_once: 1, on_return: 2 }
    expect sheet_column(office, "Return visit") == ["No", "Yes", "Yes"]

    wait_until(3, "10:00")
    office.send(Server.interviews.erase(as_seen(office, a1)))
    office.send(Server.outcomes.reopen(as_seen(office, a1)))
    interview(asha, a1)
    expect office.send(Server.results.show("")).people == Split { at_once: 0, on_return: 3 }
    expect sheet_column(office, "Return visit") == ["Yes", "Yes", "Yes"]
  })
}

test "answers that are erased are no longer counted" with test_tabs {
  play_campaign((Campaign { office, asha, b14, .. }) => {
    interview(asha, b14)
    office.send(Server.interviews.erase(as_seen(office, b14)))
    expect office.open_tab("/answers").has_text(css(".empty"), "Answers will show here")
  })
}

test "a volunteer can't see the answers" {
  play_campaign((Campaign { asha, .. }) => {
    expect asha.send(Server.results.show("")) fails e and e.kind is :forbidden
  })
}
