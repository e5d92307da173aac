// What a volunteer is told after pasting a list of addresses.
import test_tabs { BrowserTab, css }
import server/scenarios { wait }
import ./campaign { Campaign, add_household, play_campaign }

with scenarios, test_tabs

fn paste(tab: BrowserTab, lines: Str) {
  tab.click("Add household")
  tab.click("Paste a list")
  tab.type("Addresses, one to a line", lines)
  tab.click("Add them all")
}

fn lines_left_out(tab: BrowserTab) -> List<Text> { tab.texts(css(".paste-report li")) }

test "each line that's left out is named, with the address that it was taken for" {
  play_campaign((Campaign { asha, okhla, .. }) => {
    _ = add_household(asha, okhla, "B-21/4")
    tab = asha.open_tab(each("/households", "/visits"))
    paste(tab, "C-1\nB-21, St. No. 4\n\nC-2\nc 1")
    wait(5m)
    expect lines_left_out(tab)
      == ["Line 2 “B-21, St. No. 4” was taken for “B-21/4”", "Line 5 “c 1” was taken for “C-1”"]
    expect tab.is_visible("Added 2 households")

    tab.click("Close")
    expect lines_left_out(tab).is_empty()
    tab.visit("/households")
    expect tab.texts(css(".row-link")) == ["B-14", "B-21/4", "C-1", "C-2"]
  })
}
