import test_tabs { BrowserTab, css }
import server/scenarios { TestClient, wait }
import ../share/questions { Answer, Answers, Choice }
import ./areas
import ./bookings { promise }
import ./campaign {
  Campaign, add_every_stage, add_household, add_some_that_are_not_homes, draw, miss, play_campaign,
  play_empty_area, wait_until,
}
import ./draws
import ./interviews { Response, interview, saying }
import ./outcomes { as_seen }
import ./reports { report }
import ./sheet { sheet_column }

with scenarios

test "each choice shows its share of everyone, and of those who took a return visit"
    with test_tabs {
  play_campaign(started => {
    add_every_stage(started)
    tab = started.office.open_tab("/answers")
    expect tab.is_visible("3 interviews, of which 1 took a return visit.")
    expect tab.texts(css(".source dl > div"))[..3]
      == ["Traffic 20% (1)", "Building work or road dust 0% (0)", "Burning garbage 80% (2)"]
    expect tab.attribute(css(".source dl > :first-child .bar"), "style")?.contains("20%") == true
    expect tab.texts(css("blockquote")) == ["The lorries never stop.", "It burns all night."]

    tab.click("What going back changed")
    expect tab.texts(css(".source dd.at-once"))[..3] == ["0% (0)", "0% (0)", "100% (2)"]
    expect tab.texts(css(".source dd.on-return"))[..3] == ["100% (1)", "0% (0)", "0% (0)"]

    tab.type("Area", "Rohini")
    expect tab.texts(css(".key")) == ["Reached at the first visit (1)", "Reached by going back (0)"]
    expect tab.texts(css("blockquote")) == ["It burns all night."]
  })
}

// Adds a household with this many adults, and interviews it at once. Returns its id.
fn add_and_interview(
  who: TestClient,
  area_id: Str,
  address: Str,
  adults: Int,
  given: Response,
) -> Text {
  id = add_household(who, area_id, address)
  _ = who.send(Server.draws.draw(id, List.filled_by(adults, i => "Adult {i}")))
  interview(who, id, given)
  id
}

fn cooking_with(fuel: Choice, source: Choice) -> Response {
  answers = saying(source).answers
    .map(it => if it.question is :fuel { Answer { question: :fuel, choice: fuel } } else { it })

  Response { answers: Answers.of(answers) else never }
}

// Returns the first and third bars. Those are traffic and garbage, or else gas and wood.
fn two_bars(tab: BrowserTab, selector: Str = ".source dd") -> List<Text> {
  bars = tab.texts(css(selector))
  [bars[0], bars[2]]
}

fn on_every_chart(text: Str) -> List<Text> { List.filled(6, Text(text)) }

test "an interview weighs as much as its list of adults, except in the cooking question"
    with test_tabs {
  play_empty_area((Campaign { office, asha, okhla, .. }) => {
    _ = add_and_interview(asha, okhla, "A-1", 1, cooking_with(:solid_fuel, :traffic))
    _ = add_and_interview(asha, okhla, "A-2", 3, cooking_with(:gas, :garbage))
    a3 = add_and_interview(asha, okhla, "A-3", 4, cooking_with(:gas, :garbage))
    tab = office.open_tab("/answers")
    expect two_bars(tab) == ["13% (1)", "88% (2)"]
    expect tab.attribute(css(".source dl > :first-child .bar"), "style")?.contains("12.5%") == true
    expect two_bars(tab, ".fuel dd") == ["67% (2)", "33% (1)"]
    expect tab.texts(css(".fuel .basis")) == ["Counts households"]
    expect tab.texts(css(".chart:not(.fuel) .basis")) == List.filled(5, Text("Counts adults"))
    expect tab.texts(css(".margin")) == on_every_chart("Too few to quote")

    office.send(Server.interviews.erase(as_seen(office, a3)))
    tab.reload()
    expect two_bars(tab) == ["25% (1)", "75% (1)"]
    expect two_bars(tab, ".fuel dd") == ["50% (1)", "50% (1)"]
    expect tab.is_visible("2 of 3 homes answered (67%)")
  })
}

test "those who can't say have their share too" with test_tabs {
  play_campaign((Campaign { office, asha, okhla, .. }) => {
    _ = add_and_interview(asha, okhla, "A-1", 5, saying(:traffic))
    _ = add_and_interview(asha, okhla, "A-2", 20, saying(:unsaid))
    expect office.open_tab("/answers").texts(css(".source dd"))
      == ["20% (1)", "0% (0)", "0% (0)", "0% (0)", "0% (0)", "80% (1)"]
  })
}

test "each area, and each side of going back, has its own shares" with test_tabs {
  play_campaign((Campaign { office, asha, okhla, .. }) => {
    _ = add_and_interview(asha, okhla, "A-1", 1, saying(:traffic))
    _ = add_and_interview(asha, okhla, "A-2", 3, saying(:garbage))
    miss(asha, add_household(asha, okhla, "A-3"), 1, :morning)
    _ = add_and_interview(asha, okhla, "A-3", 4, saying(:traffic))
    miss(asha, add_household(asha, okhla, "A-4"), 1, :morning)
    _ = add_and_interview(asha, okhla, "A-4", 1, saying(:garbage))
    _ = add_and_interview(
      office,
      office.send(Server.areas.add("Rohini")),
      "Z-1",
      11,
      saying(:garbage),
    )

    tab = office.open_tab("/answers")
    expect two_bars(tab) == ["25% (2)", "75% (3)"]
    tab.type("Area", "Okhla")
    expect two_bars(tab) == ["56% (2)", "44% (2)"]
    tab.click("What going back changed")
    expect two_bars(tab, ".source dd.at-once") == ["25% (1)", "75% (1)"]
    expect two_bars(tab, ".source dd.on-return") == ["80% (1)", "20% (1)"]

    tab.type("Area", "Rohini")
    expect two_bars(tab, ".source dd.at-once") == ["0% (0)", "100% (1)"]
    expect tab.texts(css("dd.on-return")) == List.filled(29, Text("0% (0)"))
    expect tab.texts(css(".margin.at-once")) == on_every_chart("First visit: Too few to quote")
    expect tab.texts(css(".margin.on-return")) == on_every_chart("Going back: Too few to quote")
  })
}

test "uneven weights take more interviews before a chart can be quoted" with test_tabs {
  play_campaign((Campaign { office, asha, okhla, .. }) => {
    for i in 0..20 {
      _ = add_and_interview(asha, okhla, "A-{i}", 1, saying(:traffic))
      _ = add_and_interview(asha, okhla, "C-{i}", 4, saying(:garbage))
    }

    tab = office.open_tab("/answers")
    expect two_bars(tab) == ["20% (20)", "80% (20)"]
    expect tab.texts(css(".source .margin, .fuel .margin")) == ["Too few to quote", "±16 points"]

    _ = add_and_interview(asha, okhla, "D-1", 2, saying(:traffic))
    tab.reload()
    expect two_bars(tab) == ["22% (21)", "78% (20)"]
    expect tab.texts(css(".source .margin, .fuel .margin")) == ["±18 points", "±16 points"]
  })
}

test "the margin narrows as interviews come in" with test_tabs {
  (count, expected) =
    each((29, "Too few to quote"), (30, "±18 points"), (48, "±15 points"), (49, "±14 points"))
  play_campaign((Campaign { office, asha, okhla, .. }) => {
    for i in 0..count {
      _ = add_and_interview(asha, okhla, "A-{i}", 3, saying(:traffic))
    }

    expect office.open_tab("/answers").texts(css(".margin")) == on_every_chart(expected)
  })
}

test "each area, and each side of going back, has its own margin" with test_tabs {
  play_campaign((Campaign { office, asha, okhla, .. }) => {
    rohini = office.send(Server.areas.add("Rohini"))
    for i in 0..30 {
      _ = add_and_interview(asha, okhla, "A-{i}", 3, saying(:traffic))
    }

    for i in 0..49 {
      miss(office, add_household(office, rohini, "Z-{i}"), 1, :morning)
      _ = add_and_interview(office, rohini, "Z-{i}", 3, saying(:garbage))
    }

    tab = office.open_tab("/answers")
    expect tab.texts(css(".source .margin")) == ["±12 points"]
    tab.click("What going back changed")
    expect tab.texts(css(".source .margin"))
      == ["First visit: ±18 points", "Going back: ±14 points"]
    tab.type("Area", "Okhla")
    expect tab.texts(css(".source .margin"))
      == ["First visit: ±18 points", "Going back: Too few to quote"]
  })
}

test "the response rate is of every household in the area that may be a home" with test_tabs {
  play_campaign(started => {
    shop = add_some_that_are_not_homes(started)
    tab = started.office.open_tab("/answers")
    expect tab.texts(css(".response-rate")) == ["3 of 8 homes answered (38%)"]
    tab.type("Area", "Rohini")
    expect tab.texts(css(".response-rate")) == ["No homes to count"]
    tab.type("Area", "Okhla")
    expect tab.texts(css(".response-rate")) == ["3 of 8 homes answered (38%)"]

    started.office.send(Server.outcomes.reopen(as_seen(started.office, shop)))
    tab.reload()
    expect tab.texts(css(".response-rate")) == ["3 of 9 homes answered (33%)"]
  })
}

test "there's a response rate before anyone has answered" with test_tabs {
  play_campaign((Campaign { office, .. }) => {
    expect office.open_tab("/answers").is_visible("0 of 1 home answered (0%)")
  })
}

test "a missed visit from before the draw makes an interview one that took a return visit" {
  play_campaign((Campaign { office, asha, b14, .. }) => {
    miss(asha, b14, 1, :morning)
    interview(asha, b14)
    expect office.send(Server.results.show("")).people == Split { at_once: 0, on_return: 1 }
  })
}

test "drawing, booking and coming back is a return visit, with no missed one" with test_tabs {
  play_campaign((Campaign { office, asha, b14, .. }) => {
    _ = draw(asha, b14)
    promise(asha, b14, 3, :evening)
    wait_until(3, "18:00")
    interview(asha, b14)

    tab = office.open_tab("/answers")
    expect tab.is_visible("1 interview, of which 1 took a return visit.")
    tab.click("What going back changed")
    expect tab.texts(css(".key")) == ["Reached at the first visit (0)", "Reached by going back (1)"]
    expect tab.texts(css(".source dd.at-once"))[0] == "0% (0)"
    expect tab.texts(css(".source dd.on-return"))[0] == "100% (1)"
    expect sheet_column(office, "Missed visits") == ["0"]
    expect sheet_column(office, "Return visit") == ["Yes"]
  })
}

test "an interview an hour after its draw took a return visit, as did one that's given afresh" {
  play_campaign((Campaign { office, asha, okhla, .. }) => {
    homes = ["A-1", "A-2", "A-3"].map(address => add_household(asha, okhla, address))
    [a1, a2, a3] = homes else never
    wait_until(2, "11:50")
    miss(asha, a3, 1, :evening)
    for home in homes { _ = draw(asha, home) }
    wait(5m)
    interview(asha, a3)
    wait(54m)
    interview(asha, a1)
    wait(1m)
    interview(asha, a2)
    expect office.send(Server.results.show("")).people == Split { at_once: 1, on_return: 2 }
    expect sheet_column(office, "Return visit") == ["No", "Yes", "Yes"]

    wait_until(3, "10:00")
    office.send(Server.interviews.erase(as_seen(office, a1)))
    office.send(Server.outcomes.reopen(as_seen(office, a1)))
    interview(asha, a1)
    expect office.send(Server.results.show("")).people == Split { at_once: 0, on_return: 3 }
    expect sheet_column(office, "Return visit") == ["Yes", "Yes", "Yes"]
  })
}

test "going back to check a report isn't a return visit, and erasing changes the table of work"
    with test_tabs {
  play_campaign((Campaign { office, asha, ravi, b14, .. }) => {
    report(asha, b14, :empty)
    wait_until(3, "10:00")
    interview(ravi, b14)
    tab = office.open_tab("/answers")
    expect tab.is_visible("1 interview, of which 0 took a return visit.")
    expect sheet_column(office, "Return visit") == ["No"]

    // The figures are draws, adults per list, missed visits, declined, not a home and interviews.
    tab.click("Progress")
    expect tab.texts(css("tbody tr")) == ["Ravi Ravi@example.com 1 3.0 0 0 0 1"]
    office.send(Server.interviews.erase(as_seen(office, b14)))
    tab.reload()
    expect tab.texts(css("tbody tr"))
      == ["Coordinator admin@example.com 0 0 1 0 0", "Ravi Ravi@example.com 1 3.0 0 0 0 0"]
  })
}

test "answers that are erased are no longer counted" with test_tabs {
  play_campaign((Campaign { office, asha, b14, .. }) => {
    interview(asha, b14)
    office.send(Server.interviews.erase(as_seen(office, b14)))
    expect office.open_tab("/answers").has_text(css(".empty"), "Answers will show here")
  })
}

test "a volunteer can't see the answers" {
  play_campaign((Campaign { asha, .. }) => {
    expect asha.send(Server.results.show("")) fails e and e.kind is :forbidden
  })
}
