import test_tabs { css }
import server/scenarios
import ./account { coordinator }
import ./main { play }
import ./people { invited }

with scenarios

test "a coordinator adds areas, which are listed by name, and none twice" with test_tabs {
  play(() => {
    tab = coordinator().open_tab("/areas")
    for name in ["Okhla", "Anand Vihar", " okhla"] {
      tab.type("New area", name)
      tab.click("Add area")
    }

    expect tab.is_visible("There's already an area called Okhla.")
    expect tab.texts(css(".area h2")) == ["Anand Vihar", "Okhla"]
  })
}

test "a volunteer can't add an area" {
  play(() => {
    expect invited("Asha").0.send(Server.areas.add("Okhla")) fails e and e.kind is :forbidden
  })
}
