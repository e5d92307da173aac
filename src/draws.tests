import tasks
import test_tabs { BrowserTab, css }
import server/scenarios { anonymous, kill, start, wait }
import ./campaign { Campaign, add_household, family, look, play_campaign }
import ./people { invited }

with scenarios

fn list_adults(tab: BrowserTab, nicknames: [Str]) {
  for i, nickname in nicknames {
    if i >= 4 { tab.click("Another adult") }
    tab.type("Adult {i + 1}", nickname)
  }

  tab.click("Draw one")
}

test "a volunteer lists the adults, and is shown who to ask for" with test_tabs {
  play_campaign((Campaign { asha, b14, .. }) => {
    tab = asha.open_tab("/households/{b14}")
    list_adults(tab, ["Dadi", " Pinky ", "", "Chhotu", "Bhabhi"])
    tab.click("Go back")
    expect look(asha, b14).drawn is none
    tab.click("Draw one")
    tab.click("Yes, draw")
    person = look(asha, b14).drawn?.person else panic("nobody was drawn")
    expect tab.texts(css(".slips li")) == ["Dadi", "Pinky", "Chhotu", "Bhabhi"]
    expect tab.texts(css(".drawn strong")) == [person] and tab.texts(css(".chosen")) == [person]
    expect not tab.is_visible("Draw one")
  })
}

test "a list that's empty, too long or has someone twice isn't drawn from" {
  play_campaign((Campaign { asha, b14, .. }) => {
    expect asha.send(Server.draws.draw(b14, [" "])) fails e
      and e.message == "List from 1 to 20 adults."
    expect asha.send(Server.draws.draw(b14, List.filled_by(21, i => "Lodger {i}"))) fails e
      and e.message == "List from 1 to 20 adults."
    expect asha.send(Server.draws.draw(b14, ["Dadi", "Pinky", "dadi "])) fails e
      and e.message.starts_with("dadi is listed twice.")
    expect look(asha, b14).drawn is none
  })
}

test "a nickname has up to 40 characters, without the spaces around it" {
  play_campaign((Campaign { asha, b14, .. }) => {
    expect asha.send(Server.draws.draw(b14, ["क".repeat(41)])) fails e
      and e.message == "Keep each nickname to 40 characters."
    expect look(asha, b14).drawn is none

    longest = "क".repeat(40)
    expect asha.send(Server.draws.draw(b14, ["  {longest} "])) == longest
    expect look(asha, b14).drawn?.person == longest
  })
}

test "of three people who submit together, one draws and the others are told who it is" {
  play_campaign((Campaign { office, asha, ravi, b14, .. }) => {
    simulate(only: [], () => {
      people = [asha, ravi, office]
      replies = tasks.map_index(3, i => people[i].post_call(Server.draws.draw(b14, [
        "Elder {i}",
        "Lodger {i}",
      ])))
      expect replies.count(reply => reply.status() == 200) == 1
      person = look(asha, b14).drawn?.person else panic("nobody was drawn")
      expect replies.all(reply => reply.contains(person))
    })
  })
}

test "a volunteer whose list arrives second sees the first draw, and why" with test_tabs {
  play_campaign((Campaign { asha, ravi, b14, .. }) => {
    tab = ravi.open_tab("/households/{b14}")
    list_adults(tab, ["Uncle"])
    tab.set_network(:late_request(2s))
    tab.click("Yes, draw")
    _ = asha.send(Server.draws.draw(b14, ["Dadi"]))
    wait(5s)
    expect tab.texts(css(".drawn strong")) == ["Dadi"]
    expect tab.has_text(css("body"), "Asha has already drawn Dadi here.")
  })
}

test "a lost or repeated request doesn't look like a second draw" with test_tabs {
  play_campaign((Campaign { asha, b14, .. }) => {
    tab = asha.open_tab("/households/{b14}")
    list_adults(tab, ["Dadi", "Pinky"])
    tab.set_network(each(:lost_request(1), :lost_reply(1), :repeat(5s)))
    tab.click("Yes, draw")
    wait(45s)
    expect tab.texts(css(".chosen")).first() == look(asha, b14).drawn?.person
    expect tab.count(css(".chosen")) == 1 and not tab.has_text(css("body"), "already drawn")
  })
}

test "whoever a volunteer was told to ask for stays drawn, through crashes and disk failures" {
  play_campaign((Campaign { asha, b14, .. }) => {
    (same_call, drawing) =
      (asha.with_header("idempotency-key", "first-draw"), Server.draws.draw(b14, family))
    first = simulate(() => same_call.post_call(drawing))
    kill()
    start([])
    person = same_call.send(drawing)

    // After a crash, the first call may have had no reply at all.
    expect family.all(nickname => nickname == person or not first.body.contains(nickname))
    expect look(asha, b14).drawn?.person == person
  })
}

test "each place on the list is drawn about as often as the others" {
  play_campaign((Campaign { asha, okhla, .. }) => {
    drawn = List.filled_by(150, i => campaign.draw(asha, add_household(asha, okhla, "C-{i}")))

    // A fair draw misses this range less than once in a million runs.
    expect family.all(nickname => 20 <= drawn.count(it => it == nickname) <= 80)
  })
}

test "in a list of any size, each adult is drawn about as often as the others" {
  size = each(1..=20)
  play_campaign((Campaign { asha, okhla, .. }) => {
    adults = List.filled_by(size, i => "Adult {i}")
    drawn = List.filled_by(size * 20, i => {
      asha.send(Server.draws.draw(add_household(asha, okhla, "C-{i}"), adults))
    })

    // A fair draw misses this range, at any size, less than once in a million runs.
    expect adults.all(nickname => 1 <= drawn.count(it => it == nickname) <= 50)
  })
}

test "someone who isn't on the team can't see a household or draw for it" {
  play_campaign((Campaign { b14, .. }) => {
    (stranger, _) = invited("Mal")
    expect look(stranger, b14) fails e and e.kind is :not_found
    expect campaign.draw(stranger, b14) fails e and e.kind is :not_found
    expect campaign.draw(anonymous(), b14) fails e and e.kind is :signed_out
  })
}
