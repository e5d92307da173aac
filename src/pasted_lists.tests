// Pasting a list of addresses.
import tasks
import test_tabs { BrowserTab, css }
import extra/data_table { Query }
import server/scenarios { wait }
import ./campaign { Campaign, add_household, draw, play_campaign, play_empty_area }
import ./directory { listed_addresses }
import ./households { LeftOut }
import ./people { invited }
import ./areas

with scenarios, test_tabs

fn paste(tab: BrowserTab, lines: Str) {
  tab.click("Add household")
  tab.click("Paste a list")
  tab.paste("Addresses, one to a line", lines)
  tab.click("Add them all")
}

fn lines_left_out(tab: BrowserTab) -> List<Text> { tab.texts(css(".paste-result li")) }

// ## What's added

test "a pasted list adds each door once, or nothing if a line is wrong" {
  play_campaign((Campaign { office, okhla, .. }) => {
    expect office.send(Server.households.add_many(okhla, "C-1\n\n---")) fails e
      and e.message == "Line 3 isn't an address of up to 120 characters."
    pasted = office.send(Server.households.add_many(okhla, "C-1\r\n\nb14\nC-2\nc 1"))
    expect pasted.added_count == 2
    expect pasted.left_out == [
      LeftOut { number: 3, text: "b14", taken_for: "B-14" },
      LeftOut { number: 5, text: "c 1", taken_for: "C-1" },
    ]
  })
}

test "of two volunteers who paste one list together, one adds it and the other is told each line" {
  play_campaign((Campaign { asha, ravi, okhla, .. }) => {
    (pair, pasting) = ([asha, ravi], Server.households.add_many(okhla, "C-1\nC-2"))
    pastes = tasks.map_index(2, i => pair[i].send(pasting))
    expect pastes.map(it => (it.added_count, it.left_out.size)).sorted() == [(0, 2), (2, 0)]
  })
}

test "a pasted list goes into the area that's chosen" {
  play_campaign((Campaign { office, .. }) => {
    _ = office.send(Server.areas.add("Rohini"))
    tab = office.open_tab("/households?filter=area:Rohini")
    tab.click("Add household")
    tab.type("In which area?", "Rohini")
    tab.click("Paste a list")
    tab.type("Addresses, one to a line", "C-1\nC-2\nc1")
    tab.click("Add them all")
    expect tab.is_visible("Added 2 households")
    expect lines_left_out(tab) == ["Line 3 “c1” was taken for “C-1”"]
    tab.click("Close")
    expect tab.texts(css(".row-link")) == ["C-1", "C-2"]
  })
}

test "someone who isn't on the team can't paste into an area, or learn what's in it" {
  play_campaign((Campaign { okhla, .. }) => {
    (stranger, _) = invited("Mal")
    expect stranger.send(Server.households.add_many(okhla, "B-14")) fails e and e.kind is :not_found
  })
}

test "a pasted list has each door once, under the spelling that came first" {
  // Each pair is one door.
  examples: List<List<(Text, Text)>> = [
    [("5 JJ Colony", "5 J.J. Colony"), ("4 Ram Nagar", "4 Ramnagar"), ("H.No. 27", "HNo 27")],
    [
      ("RZ Block, H.No. 3", "R.Z. Block, 3"),
      ("C-2 Block, H.No. 14", "C2 Block 14"),
      ("A Pocket, H.No. 7", "A Pocket, 7"),
      ("Jahangirpuri, H Block, H.No. 14", "Jahangirpuri H-Block 14"),
    ],
  ]
  pairs = each(examples)
  play_empty_area((Campaign { asha, .. }) => {
    lines = pairs.map(((first, second)) => Text("{first}\n{second}")).join("\n")
    tab = asha.open_tab("/households")
    paste(tab, lines)
    expect listed_addresses(asha) == pairs.map(((first, _)) => first).sorted()
  })
}

test "a third floor that's pasted with no space in it is the same door" {
  play_campaign((Campaign { asha, okhla, .. }) => {
    _ = draw(asha, add_household(asha, okhla, "B-14, Third floor"))
    lines = "B14thirdfloor\nB-14 Thirdflr\nB-14, 3rd floor\nB-14 Fourthfloor"
    pasted = asha.send(Server.households.add_many(okhla, lines))
    expect pasted.added_count == 1 and pasted.left_out.map(line => line.number) == [1, 2, 3]
    expect pasted.left_out.all(line => line.taken_for == "B-14, Third floor")
  })
}

test "lines that only their text can tell apart go by the limits in README.md" {
  play_campaign((Campaign { asha, .. }) => {
    lines = """
      B-14, 2nd floor
      B-14, floor 2
      House 3, Flat 2
      Flat 3, House 2
      Gali 2, ND-14
      Gali 2nd, 14
      B-14H, No. 3
      B-14, H.No. 3
      """
    tab = asha.open_tab("/households")
    paste(tab, lines)
    expect tab.is_visible("Added 5 households")
    expect lines_left_out(tab) == [
      "Line 4 “Flat 3, House 2” was taken for “House 3, Flat 2”",
      "Line 6 “Gali 2nd, 14” was taken for “Gali 2, ND-14”",
      "Line 8 “B-14, H.No. 3” was taken for “B-14H, No. 3”",
    ]
  })
}

test "blank lines count toward a paste's 500" {
  play_campaign((Campaign { asha, .. }) => {
    addresses = List.filled_by(251, i => "L-{i + 1}")
    tab = asha.open_tab("/households")
    paste(tab, addresses.join("\n\n"))
    expect tab.is_visible("Enter from 1 to 500 addresses.")
    expect asha.send(Server.directory.list(Query {})).total == 1

    tab.click("Cancel")
    paste(tab, addresses[..250].join("\n\n"))
    expect tab.is_visible("Added 250 households")
  })
}

// ## What the volunteer is told

test "each line that's left out is named, with the address that it was taken for" {
  play_campaign((Campaign { asha, okhla, .. }) => {
    _ = add_household(asha, okhla, "B-21/4")
    tab = asha.open_tab(each("/households", "/visits"))
    paste(tab, "C-1\nB-21, St. No. 4\n\nC-2\nc 1")
    wait(5m)
    expect lines_left_out(tab)
      == ["Line 2 “B-21, St. No. 4” was taken for “B-21/4”", "Line 5 “c 1” was taken for “C-1”"]
    expect tab.is_visible("Added 2 households")

    tab.click("Close")
    expect lines_left_out(tab).is_empty()
    tab.visit("/households")
    expect tab.texts(css(".row-link")) == ["B-14", "B-21/4", "C-1", "C-2"]
  })
}

test "500 lines are all added, and then all listed as left out, on a phone" {
  set_time_limit(2m)
  play_campaign((Campaign { asha, .. }) => {
    addresses = List.filled_by(500, i => "C-{i + 1}, {"Krishnapuri".repeat(10)}")
    tab = asha.open_tab("/households")
    tab.resize(360, 640)
    paste(tab, addresses.join("\n") + "\n")
    expect tab.texts(css(".paste-result hgroup")) == ["Added 500 households No line was left out."]
    tab.click("Close")

    paste(tab, addresses.join("\n"))
    expect tab.is_visible("Added 0 households")
    expect lines_left_out(tab)
      == List.filled_by(500, i => "Line {i + 1} “{addresses[i]}” was taken for “{addresses[i]}”")
    for part in ["ol", "li:last-child div", "li:last-child div small"] {
      expect not tab.overflows_horizontally(css(".paste-result {part}"))
    }

    tab.scroll_by(css(".paste-result ol"), 0.0, 1_000_000.0)
    (last, close) =
      (tab.bounding_box(css(".paste-result li:last-child")), tab.bounding_box("Close"))
    expect 0.0 <= last.y and last.y + last.height <= close.y and close.y + close.height <= 640.0
    tab.click("Close")
    expect tab.count(css("dialog")) == 0
  })
}

test "a paste's result stays through a reload, or the loss of its area, until it's closed" {
  play_campaign((Campaign { office, ravi, ravi_id, okhla, .. }) => {
    tab = ravi.open_tab("/households")
    paste(tab, "b14")
    office.send(Server.areas.set_member(okhla, ravi_id, false))
    wait(1m)
    tab.reload()
    expect lines_left_out(tab) == ["Line 1 “b14” was taken for “B-14”"]
    tab.click("Close")
    tab.reload()
    expect tab.count(css("dialog")) == 0
  })
}

test "a paste's result isn't left on a phone after signing out" {
  play_campaign((Campaign { asha, .. }) => {
    tab = asha.open_tab("/households")
    paste(tab, "b14")
    expect tab.stored_keys(:session).has("paste-reports")
    asha.open_tab("/visits").click("Sign out")
    wait(1m)
    expect lines_left_out(tab).is_empty() and not tab.stored_keys(:session).has("paste-reports")
  })
}

test "a paste whose reply is lost shows the result of its first try" {
  play_campaign((Campaign { asha, .. }) => {
    tab = asha.open_tab("/households")
    tab.set_network(:lost_reply(1), only: "add_many")
    paste(tab, "C-1\nb14")
    wait(1m)
    expect tab.is_visible("Added 1 household")
    expect lines_left_out(tab) == ["Line 2 “b14” was taken for “B-14”"]
  })
}

test "even the longest result is sent again in full" {
  set_time_limit(2m)
  play_campaign((Campaign { asha, .. }) => {
    lines = List.filled_by(500, i => "{i.zero_pad(3)}{"𑀓".repeat(117)}").join("\n")
    tab = asha.open_tab("/households")
    paste(tab, lines)
    tab.click("Close")
    tab.set_network(:lost_reply(1), only: "add_many")
    paste(tab, lines)
    wait(1m)
    expect lines_left_out(tab).size == 500
  })
}

test "a phone whose storage is full still shows the result, and closes it" {
  play_campaign((Campaign { asha, .. }) => {
    tab = asha.open_tab("/households")
    tab.set_storage_full(true)
    paste(tab, "b14")
    wait(1m)
    expect lines_left_out(tab) == ["Line 1 “b14” was taken for “B-14”"]
    tab.click("Close")
    expect tab.count(css("dialog")) == 0
  })
}

test "two pastes whose replies come after their forms have gone both show their results" {
  play_campaign((Campaign { asha, .. }) => {
    tab = asha.open_tab("/households")
    tab.set_network(:offline)
    paste(tab, "b14")
    wait(1s)
    tab.click("One door")
    tab.click("Paste a list")
    tab.type("Addresses, one to a line", "C-1\nc1")
    tab.click("Add them all")
    tab.set_network(:ok)
    wait(1m)
    expect lines_left_out(tab) == ["Line 1 “b14” was taken for “B-14”"]
    tab.click("Close")
    expect lines_left_out(tab) == ["Line 2 “c1” was taken for “C-1”"]
  })
}

// There are few doors, so that lines often repeat one. The campaign starts with B-14.
type Door = Int where 12 <= it <= 16
type Spelling = usual | run_together | labelled | padded
type Line = empty | spaces | door(Door, Spelling)
type Lines = List<Line> where it.size <= 12

table text_of(line: Line) -> Text {
  :empty                  => ""
  :spaces                 => " \t"
  :door(n, :usual)        => "B-{n}"
  :door(n, :run_together) => "b{n}"
  :door(n, :labelled)     => "H.No. B {n}"
  :door(n, :padded)       => "  B/{n} "
}

test "every line that isn't blank either becomes a household or is listed as left out" (
  first: Lines,
  second: Lines,
) {
  set_time_limit(2m)
  play_campaign((Campaign { asha, .. }) => {
    tab = asha.open_tab("/households")
    var saved = Map<Int, Text>()
    saved[14] = "B-14"
    for lines in [first, second] {
      if not lines.any(line => line is :door(_, _)) { continue }
      var added_count = 0, left_out = List<Text>()
      for i, line in lines {
        :door(door, _) = line else continue
        typed = Text(text_of(line).trim())
        if saved.get(door) is some(address) {
          left_out.push("Line {i + 1} “{typed}” was taken for “{address}”")
        } else {
          saved[door] = typed
          added_count += 1
        }
      }

      paste(tab, lines.map(text_of).join("\n"))
      expect lines_left_out(tab) == left_out
      expect tab.is_visible("Added {added_count.with_noun("household", "households")}")
      tab.click("Close")
      listed = asha.send(Server.directory.list(Query {})).rows.map(row => row.address)
      expect listed.sorted() == saved.values().sorted()
    }
  })
}
