import test_tabs { css }
import server/scenarios
import ./campaign { Campaign, fill_in, miss, play_campaign }
import ./interviews { interview }
import ./outcomes { as_seen }

with scenarios

test "each choice shows its share of everyone, and of those who took a return visit"
    with test_tabs {
  play_campaign(started => {
    fill_in(started)
    tab = started.office.open_tab("/answers")
    expect tab.is_visible("3 interviews, of which 1 took a return visit.")
    expect tab.texts(css(".source dl > div"))[..3]
      == ["Traffic 33% (1)", "Building work or road dust 0% (0)", "Burning garbage 67% (2)"]
    expect tab.attribute(css(".source dl > :first-child .bar"), "style")?.contains("33.3%") == true
    expect tab.texts(css("blockquote")) == ["The lorries never stop.", "It burns all night."]

    tab.click("What going back changed")
    expect tab.texts(css(".source .at-once"))[..3] == ["0% (0)", "0% (0)", "100% (2)"]
    expect tab.texts(css(".source .on-return"))[..3] == ["100% (1)", "0% (0)", "0% (0)"]

    tab.type("Area", "Rohini")
    expect tab.texts(css(".key")) == ["Reached at the first visit (1)", "Reached by going back (0)"]
    expect tab.texts(css("blockquote")) == ["It burns all night."]
  })
}

test "a missed visit from before the draw makes an interview one that took a return visit" {
  play_campaign((Campaign { office, asha, b14, .. }) => {
    miss(asha, b14, 1, :morning)
    interview(asha, b14)
    expect office.send(Server.results.show("")).people == Split { at_once: 0, on_return: 1 }
  })
}

test "answers that are erased are no longer counted" with test_tabs {
  play_campaign((Campaign { office, asha, b14, .. }) => {
    interview(asha, b14)
    office.send(Server.interviews.erase(as_seen(office, b14)))
    expect office.open_tab("/answers").has_text(css(".empty"), "Answers will show here")
  })
}

test "a volunteer can't see the answers" {
  play_campaign((Campaign { asha, .. }) => {
    expect asha.send(Server.results.show("")) fails e and e.kind is :forbidden
  })
}
