import tasks
import test_tabs { css }
import server/scenarios { TestClient, wait }
import ./campaign {
  Campaign, add_household, draw, look, miss, play_campaign, try_enough, wait_until,
}
import ./directory { stage_of }
import ./visits

with scenarios

pub fn as_seen(who: TestClient, id: Str) -> Seen<Standing> { Seen.of(look(who, id).standing) }

pub fn give_up(who: TestClient, id: Str) {
  who.send(Server.outcomes.close_unreachable(as_seen(who, id)))
}

pub fn decline(who: TestClient, id: Str) {
  who.send(Server.outcomes.close_declined(as_seen(who, id)))
}

test "closing is offered and accepted only once the checklist is full" with test_tabs {
  play_campaign((Campaign { office, asha, b14, .. }) => {
    person = draw(asha, b14)
    wait_until(7, "13:00")
    miss(asha, b14, 2, :evening)
    miss(asha, b14, 6, :morning)
    miss(asha, b14, 6, :afternoon)
    tab = asha.open_tab("/households/{b14}")
    expect tab.texts(css(".checklist li"))
      == ["A morning Sat 6 Mar, morning", "An evening Tue 2 Mar, evening", "A weekend Still to do"]
    expect tab.is_disabled("Close as unreachable")
    expect give_up(office, b14) fails e and e.message.ends_with("all on different dates.")

    tab.click("Log a missed visit")
    tab.click("Log visit")
    tab.click("Close as unreachable")
    tab.click("Close it")
    expect tab.has_text(css(".outcome"), "{person} couldn't be reached")
    expect not tab.is_visible("Reopen") and tab.count(css(".history button")) == 4
    expect asha.send(Server.outcomes.reopen(as_seen(asha, b14))) fails e and e.kind is :forbidden
  })
}

test "a door that never opens can be closed with no draw, and then has nobody to interview"
    with test_tabs {
  play_campaign((Campaign { asha, b14, .. }) => {
    try_enough(asha, b14)
    give_up(asha, b14)
    expect look(asha, b14).standing.status is :unreachable

    tab = asha.open_tab("/households/{b14}")
    expect tab.texts(css(".outcome p"))
      == ["This household couldn't be reached on a morning, an evening or a weekend."]
    expect not tab.is_visible("Interview them after all")
    tab.visit("/households/{b14}/interview")
    expect tab.is_visible("List the adults and draw one first.")
    expect not tab.is_visible("Save answers")
    expect draw(asha, b14) fails e
      and e.message == "This household has already been closed as unreachable."
  })
}

test "someone who is drawn after three missed visits still has to be asked for" with test_tabs {
  play_campaign((Campaign { asha, b14, .. }) => {
    try_enough(asha, b14)
    _ = draw(asha, b14)
    expect give_up(asha, b14) fails e and e.message.contains("a later date than the draw")
    tab = asha.open_tab("/households/{b14}")
    expect tab.texts(css(".checklist li:not(.done)"))
      == ["A visit on a later date than the draw Still to do"]
    expect tab.is_disabled("Close as unreachable")
    tab.close()
    miss(asha, b14, 6, :afternoon)
    expect give_up(asha, b14) fails e and e.message.contains("a later date than the draw")
    wait_until(7, "15:00")
    miss(asha, b14, 7, :afternoon)
    give_up(asha, b14)
  })
}

test "an evening that was over before a draw at night isn't a visit since that draw" {
  (day, clock) = each((6, "21:00"), (6, "23:30"), (7, "05:55"))
  play_campaign((Campaign { asha, b14, .. }) => {
    try_enough(asha, b14)
    wait_until(day, clock)
    _ = draw(asha, b14)
    miss(asha, b14, 6, :evening)
    expect give_up(asha, b14) fails e and e.message.contains("a later date than the draw")
    expect look(asha, b14).misses.all(it => not it.is_after_draw)

    wait_until(day + 1, "06:01")
    miss(asha, b14, day + 1, :morning)
    give_up(asha, b14)
  })
}

test "nobody is given up on at the visit that drew them, or later that day" with test_tabs {
  play_campaign((Campaign { office, asha, b14, .. }) => {
    wait_until(8, "11:00")
    miss(asha, b14, 2, :evening)
    miss(asha, b14, 6, :afternoon)
    _ = draw(asha, b14)
    miss(asha, b14, 8, :morning)
    expect stage_of(asha, "B-14") == "Drawn"
    tab = asha.open_tab("/households/{b14}")
    expect tab.texts(css(".checklist li")) == [
      "A morning Mon 8 Mar, morning",
      "An evening Tue 2 Mar, evening",
      "A weekend Sat 6 Mar, afternoon",
      "A visit on a later date than the draw Still to do",
    ]
    expect tab.is_disabled("Close as unreachable")
    tab.close()
    refusal = "It needs a missed visit on a later date than the draw first."
    for who in [asha, office] { expect give_up(who, b14) fails e and e.message == refusal }

    wait_until(8, "18:00")
    miss(asha, b14, 8, :evening)
    expect give_up(asha, b14) fails e and e.message == refusal

    wait_until(9, "09:00")
    miss(asha, b14, 9, :morning)
    expect stage_of(asha, "B-14") == "Can be closed"
    asha.send(Server.visits.take_back(b14, look(asha, b14).misses.last()?.id else never))
    expect stage_of(asha, "B-14") == "Drawn"
  })
}

test "a later date than the draw begins at midnight in Delhi" {
  play_campaign((Campaign { asha, okhla, .. }) => {
    homes = ["A-1", "A-2", "A-3"].map(address => add_household(asha, okhla, address))
    [undrawn, before_midnight, after_midnight] = homes else never
    wait_until(6, "22:00")
    for home in homes {
      miss(asha, home, 2, :evening)
      miss(asha, home, 3, :morning)
      miss(asha, home, 6, :afternoon)
    }

    give_up(asha, undrawn)
    _ = draw(asha, before_midnight)
    wait_until(7, "00:30")
    _ = draw(asha, after_midnight)

    wait_until(7, "18:00")
    expect stage_of(asha, "A-2") == "Drawn"
    miss(asha, before_midnight, 7, :morning)
    give_up(asha, before_midnight)
    miss(asha, after_midnight, 7, :evening)
    expect give_up(asha, after_midnight) fails e and e.message.contains("a later date")

    wait_until(8, "09:00")
    miss(asha, after_midnight, 8, :morning)
    give_up(asha, after_midnight)
  })
}

test "if one person closes while another takes back a visit, just one of them succeeds" {
  play_campaign((Campaign { asha, ravi, b14, .. }) => {
    try_enough(asha, b14)
    closing_it = Server.outcomes.close_unreachable(as_seen(ravi, b14))
    taking_back = Server.visits.take_back(b14, look(asha, b14).misses[0].id)
    closer = each(0, 1)
    replies = tasks.map_index(2, i => if i == closer {
      ravi.post_call(closing_it)
    } else {
      asha.post_call(taking_back)
    })

    expect replies.map(reply => reply.status()).sorted() == [200, 400]
    home = look(asha, b14)
    expect (home.standing.status, home.misses.size) is (:unreachable, 3) | (:open, 2)
  })
}

test "a household that has declined takes no draw and no visit" with test_tabs {
  play_campaign((Campaign { asha, ravi, b14, .. }) => {
    tab = asha.open_tab("/households/{b14}")
    tab.click("They declined")
    tab.click("Close it")
    refusal = "This household has already been closed as declined."
    expect draw(ravi, b14) fails e and e.message == refusal
    expect miss(ravi, b14, 1, :afternoon) fails e and e.message == refusal
  })
}

test "a reopened household keeps its draw, and a late request doesn't close it again"
    with test_tabs {
  play_campaign((Campaign { office, asha, ravi, b14, .. }) => {
    person = draw(asha, b14)
    late = Server.outcomes.close_declined(as_seen(ravi, b14))
    decline(asha, b14)
    tab = office.open_tab("/households/{b14}")
    tab.click("Reopen")
    expect ravi.send(late) fails e and e.code == "changed_elsewhere"
    expect draw(ravi, b14) fails e and e.message.contains("already drawn {person}")

    wait(1m)
    miss(ravi, b14, 1, :afternoon)
    tab.reload()
    expect tab.texts(css(".history li > div"))[2..] == [
      "Closed as declined Mon 1 Mar · Asha",
      "Reopened Mon 1 Mar · Coordinator",
      "Nobody answered Mon 1 Mar, afternoon · Ravi",
    ]
  })
}
