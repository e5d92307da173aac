import calls { Seen }
import tasks
import test_tabs { css, role }
import server/scenarios { TestClient, wait }
import ../share/slots { march }
import ./campaign { Campaign, draw, look, miss, play_campaign, try_enough, wait_until }
import ./directory { stage_of }
import ./interviews { interview, saying }
import ./outcomes { as_seen, decline, give_up }
import ./people { id_of }
import ./reports { rule_out }
import ./sheet { sheet_row }
import ./areas
import ./plan
import ./progress

with scenarios

test "a missed visit changes what's suggested, and taking it back undoes that" {
  play_campaign((Campaign { asha, b14, .. }) => {
    wait_until(1, "18:00")
    miss(asha, b14, 1, :evening)
    expect look(asha, b14).next?.slot == march(2, :morning)
    asha.send(Server.visits.take_back(b14, look(asha, b14).misses[0].id))
    expect look(asha, b14).next?.slot == march(1, :evening)
  })
}

test "a visit can't be logged early, too late, or from before the household was added" {
  play_campaign((Campaign { asha, b14, .. }) => {
    expect miss(asha, b14, 1, :evening) fails e
      and e.message.starts_with("That evening hasn't begun yet.")
    sunday = Slot { date: Date.of(2027, 2, 28) else never, part: :evening }
    expect asha.send(Server.visits.log_miss(b14, sunday, :out, "")) fails e
      and e.message == "That's before this household was added."

    wait_until(9, "00:10")
    expect miss(asha, b14, 1, :evening) fails e
      and e.message == "A visit has to be logged within 7 days."
    miss(asha, b14, 2, :morning)
  })
}

test "the form offers just the dates that a visit can be logged for" {
  play_campaign((Campaign { asha, b14, .. }) => {
    for (today, first) in [(3, 1), (8, 1), (9, 2)] {
      wait_until(today, "00:10")
      expect look(asha, b14).loggable_dates
        == march(first, :morning).date.through(march(today, :morning).date)
    }
  })
}

test "two volunteers who log the same visit together log it once" {
  play_campaign((Campaign { asha, ravi, b14, .. }) => {
    (pair, logging) = ([asha, ravi], Server.visits.log_miss(b14, march(1, :afternoon), :out, ""))
    replies = tasks.map_index(2, i => pair[i].post_call(logging))
    expect replies.count(
      reply => reply.contains("has already logged a visit for Mon 1 Mar, afternoon.")
    ) == 1
    expect look(asha, b14).misses.size == 1
  })
}

test "a visit comes after the draw by when it was made, and not by when it was logged" {
  play_campaign((Campaign { asha, b14, .. }) => {
    wait_until(3, "09:00")
    miss(asha, b14, 3, :morning)
    _ = draw(asha, b14)
    miss(asha, b14, 3, :morning)
    miss(asha, b14, 2, :evening)
    expect look(asha, b14).misses.map(it => (Int(it.slot.date.day), it.is_after_draw))
      == [(2, false), (3, false), (3, true)]
  })
}

test "only whoever logged a visit, or a coordinator, can take it back" {
  play_campaign((Campaign { office, asha, ravi, b14, .. }) => {
    miss(asha, b14, 1, :afternoon)
    expect [asha, ravi, office].map(who => look(who, b14).misses[0].may_take_back)
      == [true, false, true]
    taking_back = Server.visits.take_back(b14, look(asha, b14).misses[0].id)
    expect ravi.send(taking_back) fails e and e.kind is :forbidden
    office.send(taking_back)
    expect asha.send(taking_back) fails e and e.message == "That visit has already been taken back."
  })
}

// ## Taking back a closed household's visit

// The visit is at this position in the history.
fn take_back_at(who: TestClient, id: Str, position: Int) {
  who.send(Server.visits.take_back(id, look(who, id).misses[position].id))
}

test "a slip that's taken back after the interview counts nowhere" with test_tabs {
  play_campaign((Campaign { office, asha, b14, .. }) => {
    miss(asha, b14, 1, :afternoon)
    interview(asha, b14, saying(:garbage))
    drawn = look(asha, b14).drawn else never
    answers = office.open_tab("/answers")
    expect answers.is_visible("1 interview, of which 1 took a return visit.")

    tab = asha.open_tab("/households/{b14}")
    tab.click("Take back Mon 1 Mar, afternoon")
    expect tab.is_visible("Take back this visit?") and look(asha, b14).misses.size == 1
    tab.click("Take it back")
    expect tab.texts(css(".outcome h2")) == ["Interviewed"]
    expect tab.texts(css(".history li > div")) == [
      "Added Mon 1 Mar · Asha",
      "{drawn.person} was drawn Mon 1 Mar · Asha",
      "Closed as interviewed Mon 1 Mar · Asha",
    ]
    expect look(asha, b14).drawn == drawn
    expect office.send(Server.interviews.response(b14)) == saying(:garbage)

    answers.reload()
    expect answers.is_visible("1 interview, of which 0 took a return visit.")
    expect answers.is_visible("1 of 1 home answered (100%)")
    answers.click("What going back changed")
    expect answers.texts(css(".source dd.at-once"))[2] == "100% (1)"
    expect answers.texts(css(".source dd.on-return"))[2] == "0% (0)"
    expect sheet_row(office) == ["3", "0", "No"]
    expect office.open_tab("/progress").texts(css("tbody tr"))
      == ["Asha Asha@example.com 1 3.0 0 0 0 1"]
  })
}

test "an interview two hours after its draw took a return visit, even with no missed one left"
    with test_tabs {
  play_campaign((Campaign { office, asha, b14, .. }) => {
    miss(asha, b14, 1, :afternoon)
    _ = draw(asha, b14)
    wait(2h)
    interview(asha, b14, saying(:garbage))
    take_back_at(asha, b14, 0)
    expect sheet_row(office) == ["3", "0", "Yes"]
    expect office.open_tab("/answers").is_visible("1 interview, of which 1 took a return visit.")
  })
}

test "ten days after the interview, a volunteer takes back only her own visit" with test_tabs {
  play_campaign((Campaign { office, asha, ravi, b14, .. }) => {
    miss(asha, b14, 1, :afternoon)
    wait_until(2, "18:00")
    miss(ravi, b14, 2, :evening)
    wait_until(3, "10:00")
    interview(asha, b14)

    wait_until(13, "10:00")
    tab = asha.open_tab("/households/{b14}")
    expect tab.count(css(".history button")) == 1
    expect take_back_at(asha, b14, 1) fails e and e.kind is :forbidden
    tab.click("Take back Mon 1 Mar, afternoon")
    tab.click("Take it back")
    expect sheet_row(office) == ["3", "1", "Yes"]

    desk = office.open_tab("/households/{b14}")
    desk.click("Take back Tue 2 Mar, evening")
    desk.click("Take it back")
    expect sheet_row(office) == ["3", "0", "No"]
  })
}

test "a declined household's visit is taken back only from within its team, and it stays closed" {
  play_campaign((Campaign { office, asha, ravi, okhla, b14, .. }) => {
    miss(asha, b14, 1, :afternoon)
    decline(ravi, b14)
    (home, asha_id) = (look(asha, b14), id_of(office, "Asha"))
    taking_back = Server.visits.take_back(b14, home.misses[0].id)
    office.send(Server.areas.set_member(okhla, asha_id, false))
    expect asha.send(taking_back) fails e and e.kind is :not_found
    office.send(Server.areas.set_member(okhla, asha_id, true))
    asha.send(taking_back)

    expect stage_of(asha, "B-14") == "Declined"
    planned = asha.send(Server.plan.show("", none))
    expect planned.days.all(day => day.stop_count == 0) and planned.not_visited_count == 0
    refusal = "This household has already been closed as declined."
    expect miss(asha, b14, 1, :afternoon) fails e and e.message == refusal
    expect draw(asha, b14) fails e and e.message == refusal
    expect asha.send(Server.households.remove(b14, Seen.of(home.place))) fails e
      and e.message.contains("can't be removed")

    office.send(Server.outcomes.reopen(as_seen(office, b14)))
    expect stage_of(asha, "B-14") == "Not visited"
  })
}

test "a door that isn't a home keeps its report when its visit is taken back" with test_tabs {
  play_campaign((Campaign { office, asha, ravi, b14, .. }) => {
    miss(asha, b14, 1, :afternoon)
    rule_out(b14, reporter: asha, checker: ravi)
    tab = asha.open_tab("/households/{b14}")
    tab.click("Take back Mon 1 Mar, afternoon")
    tab.click("Take it back")
    expect tab.texts(css(".outcome h2")) == ["Not a home"]
    expect tab.texts(css(".history li > div")) == [
      "Added Mon 1 Mar · Asha",
      "Reported as “Empty” Mon 1 Mar · Asha",
      "Confirmed as not a home Mon 1 Mar · Ravi",
    ]
    expect office.send(Server.progress.show()).people.map(it => (it.name, it.missed, it.not_homes))
      == [("Asha", 0, 1)]
    expect office.open_tab("/answers").is_visible("No homes to count")
  })
}

test "of two people who take back one visit together, the second is told that it's gone" {
  play_campaign((Campaign { office, asha, b14, .. }) => {
    miss(asha, b14, 1, :afternoon)
    wait_until(2, "09:00")
    miss(asha, b14, 2, :morning)
    decline(asha, b14)
    simulate(only: [], () => {
      [monday, tuesday] = look(asha, b14).misses else never
      (pair, taking_back) = ([asha, office], Server.visits.take_back(b14, monday.id))
      replies = tasks.map_index(2, i => pair[i].post_call(taking_back))
      expect replies.map(reply => reply.status()).sorted() == [200, 404]
      expect replies.count(reply => reply.contains("That visit has already been taken back.")) == 1
      expect look(asha, b14).misses == [tuesday]
    })
  })
}

const reopen_first = "Without that visit, this household couldn't be closed as unreachable. A coordinator has to reopen it first."

test "a visit that giving up depended on is taken back only once the household is reopened"
    with test_tabs {
  (position, visit) =
    each((0, "Mon 1 Mar, morning"), (1, "Tue 2 Mar, evening"), (2, "Sat 6 Mar, afternoon"))
  play_campaign((Campaign { office, asha, b14, .. }) => {
    try_enough(asha, b14)
    give_up(asha, b14)
    tab = asha.open_tab("/households/{b14}")
    tab.click("Take back {visit}")
    tab.click("Take it back")
    expect tab.is_visible(reopen_first)
    expect take_back_at(office, b14, position) fails e and e.message == reopen_first
    expect stage_of(asha, "B-14") == "Unreachable" and look(asha, b14).misses.size == 3

    office.send(Server.outcomes.reopen(as_seen(office, b14)))
    take_back_at(asha, b14, position)
    expect stage_of(asha, "B-14") == "No draw yet" and look(asha, b14).misses.size == 2
  })
}

test "an unreachable household keeps its only visit on a later date than the draw" {
  play_campaign((Campaign { asha, b14, .. }) => {
    try_enough(asha, b14)
    _ = draw(asha, b14)
    wait_until(8, "15:00")
    miss(asha, b14, 8, :afternoon)
    give_up(asha, b14)
    expect take_back_at(asha, b14, 3) fails e and e.message == reopen_first

    // Nobody is being given up on once they've turned up.
    interview(asha, b14)
    for _ in 0..4 { take_back_at(asha, b14, 0) }
    expect stage_of(asha, "B-14") == "Interviewed"
  })
}

test "of an unreachable household's two mornings, taken back together, one is kept" {
  play_campaign((Campaign { office, asha, b14, .. }) => {
    try_enough(asha, b14)
    miss(asha, b14, 3, :morning)
    give_up(asha, b14)
    simulate(only: [], () => {
      [monday, _, wednesday, _] = look(asha, b14).misses else never
      (pair, mornings) = ([asha, office], [monday.id, wednesday.id])
      replies =
        tasks.map_index(2, i => pair[i].post_call(Server.visits.take_back(b14, mornings[i])))
      expect replies.map(reply => reply.status()).sorted() == [200, 400]
      home = look(asha, b14)
      expect home.standing.status is :unreachable and home.is_tried_enough
      expect home.misses.size == 3
    })
  })
}

// ## Through the page

test "the form starts at the present time, and the screen then suggests another" with test_tabs {
  play_campaign((Campaign { asha, b14, .. }) => {
    tab = asha.open_tab("/households/{b14}")
    tab.click("Log a missed visit")
    tab.click("Log visit")
    expect look(asha, b14).misses.map(it => it.slot) == [march(1, :afternoon)]
    expect tab.texts(css(".next-visit h2")) == ["Try next Tomorrow, morning"]
    expect tab.texts(role(:cell)) == ["Next", "Missed", "Untried", "Untried", "Untried", "Untried"]
  })
}

test "the history and the grid have every visit, and one that's logged late says so"
    with test_tabs {
  play_campaign((Campaign { asha, ravi, b14, .. }) => {
    miss(ravi, b14, 1, :morning)
    wait_until(6, "18:00")
    person = draw(ravi, b14)
    miss(ravi, b14, 6, :evening)

    tab = asha.open_tab("/households/{b14}")
    tab.click("Log a missed visit")
    tab.type("Day", "Yesterday")
    tab.click("Morning")
    tab.click("It was a bad time")
    tab.type("Note for the next volunteer", "A wedding")
    tab.click("Log visit")
    expect tab.texts(css(".history li > div")) == [
      "Added Mon 1 Mar · Asha",
      "Nobody answered Mon 1 Mar, morning · Ravi",
      "It was a bad time Fri 5 Mar, morning · Asha · logged late, on Sat 6 Mar A wedding",
      "{person} was drawn Sat 6 Mar · Ravi",
      "Nobody answered Sat 6 Mar, evening · Ravi",
    ]
    expect tab.count(css(".history button")) == 1
    expect tab.texts(role(:cell))
      == ["Missed ×2", "Untried", "Untried", "Untried", "Next", "Missed"]

    tab.click("Take back Fri 5 Mar, morning")
    tab.click("Take it back")
    expect look(asha, b14).misses.size == 2
  })
}

test "an afternoon's visit is logged as that, though the form is sent after 5" with test_tabs {
  play_campaign((Campaign { asha, b14, .. }) => {
    wait_until(1, "16:59")
    tab = asha.open_tab("/households/{b14}")
    tab.click("Log a missed visit")
    tab.type("Note for the next volunteer", "Home after 7")
    wait_until(1, "17:01")
    tab.click("Log visit")
    expect look(asha, b14).misses.map(it => it.slot) == [march(1, :afternoon)]
  })
}
