// What a volunteer is told after pasting a list of addresses.
import test_tabs { BrowserTab, css }
import extra/data_table { Query }
import server/scenarios { wait }
import ./campaign { Campaign, add_household, play_campaign }
import ./directory

with scenarios, test_tabs

fn paste(tab: BrowserTab, lines: Str) {
  tab.click("Add household")
  tab.click("Paste a list")
  tab.type("Addresses, one to a line", lines)
  tab.click("Add them all")
}

fn lines_left_out(tab: BrowserTab) -> List<Text> { tab.texts(css(".paste-report li")) }

test "each line that's left out is named, with the address that it was taken for" {
  play_campaign((Campaign { asha, okhla, .. }) => {
    _ = add_household(asha, okhla, "B-21/4")
    tab = asha.open_tab(each("/households", "/visits"))
    paste(tab, "C-1\nB-21, St. No. 4\n\nC-2\nc 1")
    wait(5m)
    expect lines_left_out(tab)
      == ["Line 2 “B-21, St. No. 4” was taken for “B-21/4”", "Line 5 “c 1” was taken for “C-1”"]
    expect tab.is_visible("Added 2 households")

    tab.click("Close")
    expect lines_left_out(tab).is_empty()
    tab.visit("/households")
    expect tab.texts(css(".row-link")) == ["B-14", "B-21/4", "C-1", "C-2"]
  })
}

// There are few doors, so that lines often repeat one. The campaign starts with B-14.
type Door = Int where 12 <= it <= 16
type Spelling = usual | run_together | labelled | padded
type Line = empty | spaces | door(Door, Spelling)
type Lines = List<Line> where it.size <= 12

table text_of(line: Line) -> Text {
  :empty                  => ""
  :spaces                 => " \t"
  :door(n, :usual)        => "B-{n}"
  :door(n, :run_together) => "b{n}"
  :door(n, :labelled)     => "H.No. B {n}"
  :door(n, :padded)       => "  B/{n} "
}

test "every line that isn't blank either becomes a household or is reported" (
  first: Lines,
  second: Lines,
) {
  play_campaign((Campaign { asha, .. }) => {
    tab = asha.open_tab("/households")
    var saved = Map<Int, Text>()
    saved[14] = "B-14"
    for lines in [first, second] {
      if not lines.any(line => line is :door(_, _)) { continue }
      var added_count = 0, left_out = List<Text>()
      for i, line in lines {
        :door(door, _) = line else continue
        typed = Text(text_of(line).trim())
        if saved.get(door) is some(address) {
          left_out.push("Line {i + 1} “{typed}” was taken for “{address}”")
        } else {
          saved[door] = typed
          added_count += 1
        }
      }

      paste(tab, lines.map(text_of).join("\n"))
      expect lines_left_out(tab) == left_out
      expect tab.is_visible("Added {added_count.with_noun("household", "households")}")
      tab.click("Close")
      listed = asha.send(Server.directory.list(Query {})).rows.map(row => row.address)
      expect listed.sorted() == saved.values().sorted()
    }
  })
}
