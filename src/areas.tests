import test_tabs { BrowserTab, css, role }
import server/scenarios
import ./account { UserName, coordinator }
import ./campaign { Campaign, add_household, miss, play_campaign }
import ./main { play }
import ./people { invited }

with scenarios

test "a coordinator adds areas, which are listed by name, and none twice" with test_tabs {
  play(() => {
    tab = coordinator().open_tab("/areas")
    for name in ["Okhla", "Anand Vihar", " okhla"] {
      tab.type("New area", name)
      tab.click("Add area")
    }

    expect tab.is_visible("There's already an area called Okhla.")
    expect tab.texts(css(".area h2")) == ["Anand Vihar", "Okhla"]
  })
}

test "an area can be renamed, but not to another's name" with test_tabs {
  play(() => {
    office = coordinator()
    for name in ["Okla", "Rohini"] {
      _ = office.send(Server.areas.add(AreaName.of(name) else never))
    }

    tab = office.open_tab("/areas")
    tab.click("Rename Okla")
    tab.type("Area's name", "ROHINI")
    tab.click("Save")
    expect tab.is_visible("There's already an area called Rohini.")
    tab.type("Area's name", "Okhla")
    tab.click("Save")
    expect tab.texts(css(".area h2")) == ["Okhla", "Rohini"]
  })
}

test "a volunteer has an area only while they're on its team" with test_tabs {
  play(() => {
    (office, (asha, _)) = (coordinator(), invited("Asha"))
    _ = office.send(Server.areas.add("Okhla"))
    _ = office.send(Server.areas.add("Rohini"))
    tab = office.open_tab("/areas")
    tab.type("Team for Okhla", "as")
    tab.click(role(:option, "Asha Asha@example.com"))
    expect asha.send(Server.areas.mine()).map(area => area.name) == ["Okhla"]
    tab.click(css(".chip-remove"))
    expect asha.send(Server.areas.mine()).is_empty()
  })
}

test "a coordinator can tell namesakes apart, and a volunteer isn't sent their addresses"
    with test_tabs {
  play(() => {
    (office, (asha, asha_id)) = (coordinator(), invited("Asha"))
    ((ravi, _), (mal, _)) = (invited("ravi"), invited("mal"))
    _ = ravi.send(Server.account.rename(Edit.of("ravi", "Ravi")))
    _ = mal.send(Server.account.rename(Edit.of("mal", "Ravi")))
    okhla = office.send(Server.areas.add("Okhla"))
    both: List<Text> = ["Ravi mal@example.com", "Ravi ravi@example.com"]

    tab = office.open_tab("/areas")
    tab.type("Team for Okhla", "Ravi")
    expect tab.texts(role(:option)).sorted() == both
    tab.type("Team for Okhla", "mal@")
    expect tab.texts(role(:option)) == ["Ravi mal@example.com"]
    tab.click(role(:option))
    tab.type("Team for Okhla", "Ravi")
    tab.click(role(:option))
    expect tab.texts(css(".chip .person")).sorted() == both

    office.send(Server.areas.set_member(okhla, asha_id, true))
    b14 = add_household(asha, okhla, "B-14")
    miss(ravi, b14, 1, :morning)
    miss(mal, b14, 1, :afternoon)
    tab.visit("/progress")
    expect tab.texts(css("tbody tr")).sorted() == both.map(person => "{person} 0 1 0 0 0")

    hers = asha.open_tab("/households/{b14}")
    expect hers.texts(css(".history li > div"))[1..] == [
      "Nobody answered Mon 1 Mar, morning · Ravi",
      "Nobody answered Mon 1 Mar, afternoon · Ravi",
    ]
    for screen in ["/visits", "/households", "/areas", "/people", "/progress"] {
      hers.visit(screen)
    }

    for address in ["ravi@example.com", "mal@example.com"] {
      expect tab.received_text().contains(address) and not hers.received_text().contains(address)
    }
  })
}

// The address has to be whole, within its place, and on a phone's screen.
fn expect_readable(tab: BrowserTab, place: Str, address: Str) {
  expect tab.texts(css("{place} .email")) == [Text(address)]
  (outer, inner) = (tab.bounding_box(css(place)), tab.bounding_box(css("{place} .email")))
  expect outer.x <= inner.x and inner.x + inner.width <= min(outer.x + outer.width, 360.0)
  expect not tab.overflows_horizontally(css("{place} .email"))
}

test "no name that a volunteer takes can hide their own address from a coordinator" with test_tabs {
  set_time_limit(2m)
  name: UserName = each(
    "Ravi",
    "ravi@example.com",
    "Ravi (ravi@example.com)                                                            .",
    "Ravi ravi@example.com WWWWWWWWWWWWWWWWWWWWWWWWWWWWWWWWWWWWWWWWWWWWWWWWWWWWWWWWWWWW",
    "Ravi \u{202e}",
  )
  play(() => {
    account_name = "a.volunteer.whose.address.is.wider.than.a.phone"
    (office, (mal, _)) = (coordinator(), invited(account_name))
    _ = mal.send(Server.account.rename(Edit.of(account_name, name)))
    okhla = office.send(Server.areas.add("Okhla"))
    address = "{account_name}@example.com"

    tab = office.open_tab("/areas")
    tab.resize(360, 640)
    tab.type("Team for Okhla", address.upper_ascii())
    expect_readable(tab, "[role=option]", address)
    tab.click(role(:option))
    expect_readable(tab, ".chip", address)
    expect tab.name_of(css(".chip-remove")).contains(address)

    miss(mal, add_household(mal, okhla, "B-14"), 1, :morning)
    tab.visit("/progress")
    expect_readable(tab, "tbody tr", address)
  })
}

test "taking one volunteer off a team leaves the others on it" {
  play_campaign((Campaign { office, asha, ravi, ravi_id, okhla, .. }) => {
    office.send(Server.areas.set_member(okhla, ravi_id, false))
    expect [asha, ravi].map(who => who.send(Server.areas.mine()).size) == [1, 0]
  })
}

test "a volunteer can't add or rename an area, or join a team" {
  play(() => {
    ((asha, asha_id), okhla) = (invited("Asha"), coordinator().send(Server.areas.add("Okhla")))
    expect asha.send(Server.areas.add("Rohini")) fails e and e.kind is :forbidden
    expect asha.send(Server.areas.rename(okhla, Edit.of("Okhla", "Mine"))) fails e
      and e.kind is :forbidden
    expect asha.send(Server.areas.set_member(okhla, asha_id, true)) fails e and e.kind is :forbidden
  })
}
