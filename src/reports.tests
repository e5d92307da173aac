import calls { Edit }
import tasks
import test_tabs { css }
import server/scenarios { TestClient, wait }
import ./bookings { promise }
import ./campaign { Campaign, draw, family, look, miss, play_campaign, try_enough }
import ./directory { stage_of }
import ./draws
import ./households { LeftOut, Place }
import ./interviews { saying }
import ./outcomes { as_seen, decline, give_up }
import ./progress
import ./people { invited }

with scenarios

pub fn report(who: TestClient, id: Str, finding: Finding = :empty) {
  who.send(Server.reports.add(id, finding))
}

// The household's latest report, whether or not it still stands.
pub fn seen_report(who: TestClient, id: Str) -> Seen<ReportId> {
  Seen.of(look(who, id).latest_report)
}

pub fn dismiss_latest(who: TestClient, id: Str) {
  who.send(Server.reports.dismiss(seen_report(who, id)))
}

pub fn confirm_latest(who: TestClient, id: Str) {
  who.send(Server.reports.confirm(seen_report(who, id)))
}

// Closes a household as not a home.
pub fn rule_out(id: Str, reporter: TestClient, checker: TestClient) {
  report(reporter, id)
  confirm_latest(checker, id)
}

test "a reported door is to be checked whatever its visits, until the report is dismissed" {
  play_campaign((Campaign { office, asha, ravi, b14, .. }) => {
    report(asha, b14)
    expect stage_of(asha, "B-14") == "To be checked"
    try_enough(ravi, b14)
    expect stage_of(asha, "B-14") == "To be checked"
    dismiss_latest([asha, ravi, office][each(0, 1, 2)], b14)
    expect stage_of(asha, "B-14") == "Can be closed"
    expect dismiss_latest(asha, b14) fails e and e.message == "That report no longer stands."
  })
}

test "of three people who report together, one is heard and the others are told who" {
  play_campaign((Campaign { office, asha, ravi, b14, .. }) => {
    simulate(only: [], () => {
      people = [asha, ravi, office]
      replies =
        tasks.map_index(3, i => people[i].post_call(Server.reports.add(b14, Finding.all[i])))
      expect replies.map(reply => reply.status()).sorted() == [200, 400, 400]
      [only] = look(asha, b14).reports else panic("there isn't just one report")
      refusal = "{only.made.name} has already reported this door"
      expect replies.count(reply => reply.contains(refusal)) == 2
      expect replies[Int(only.finding)].status() == 200
    })
  })
}

test "a door that has ever been reported can't be removed, or changed to another" {
  play_campaign((Campaign { asha, ravi, b14, .. }) => {
    report(asha, b14)
    if each(false, true) { dismiss_latest(ravi, b14) }
    seen = Seen.of(look(asha, b14).place)
    expect asha.send(Server.households.remove(b14, seen)) fails e
      and e.message.contains("can't be removed")
    expect asha.send(Server.households.correct(b14, seen, Place { address: "B-15" })) fails e
      and e.message.contains("can't be changed to another")
    expect asha.send(Server.households.correct(b14, seen, Place { address: "b 14" })) == b14
  })
}

test "a draw ends the report, and there can't be another" {
  play_campaign((Campaign { asha, ravi, b14, .. }) => {
    report(asha, b14)
    _ = draw(ravi, b14)
    expect stage_of(asha, "B-14") == "Drawn" and look(asha, b14).waiting is none
    expect report(asha, b14) fails e and e.message.starts_with("Someone has been drawn here")
  })
}

test "a door that declines takes no report, and its earlier one doesn't come back" {
  play_campaign((Campaign { office, asha, ravi, b14, .. }) => {
    report(asha, b14)
    decline(ravi, b14)
    expect report(asha, b14) fails e and e.message.ends_with("closed as declined.")
    office.send(Server.outcomes.reopen(as_seen(office, b14)))
    expect stage_of(asha, "B-14") == "Not visited" and look(asha, b14).waiting is none
  })
}

test "it takes two people to close a door as not a home, and a coordinator to reopen it"
    with test_tabs {
  play_campaign((Campaign { office, asha, ravi, okhla, b14, .. }) => {
    promise(ravi, b14, 3, :evening)
    report(asha, b14, :business)
    reported = look(office, b14)
    expect reported.standing.status is :open and reported.next?.booked?.name == "Ravi"
    expect confirm_latest(asha, b14) fails e and e.kind is :forbidden
    expect report(ravi, b14, :empty) fails e
      and e.message == "Asha has already reported this door as “Shop or office”."
    (stranger, seen) = (invited("Mal").0, seen_report(asha, b14))
    expect stranger.send(Server.reports.confirm(seen)) fails e and e.kind is :not_found
    expect stranger.send(Server.reports.dismiss(seen)) fails e and e.kind is :not_found
    expect look(office, b14) == reported

    confirm_latest(ravi, b14)
    expect stage_of(asha, "B-14") == "Not a home" and look(ravi, b14).next is none
    refusal = "This household has already been closed as not a home."
    expect draw(ravi, b14) fails e and e.message == refusal
    expect miss(ravi, b14, 1, :morning) fails e and e.message == refusal
    expect ravi.send(Server.interviews.save(b14, "Dadi", true, saying(:dust))) fails e
      and e.message.ends_with("closed as not a home.")
    expect ravi.send(Server.households.remove(b14, Seen.of(reported.place))) fails e
      and e.message.contains("can't be removed")
    expect asha.send(Server.households.add_many(okhla, "b 14")).left_out
      == [LeftOut { number: 1, text: "b 14", taken_for: "B-14" }]
    expect office.send(Server.progress.show()).people.map(it => (it.name, it.not_homes))
      == [("Asha", 1)]
    expect asha.open_tab("/households/{b14}/interview")
      .is_visible("This household has been closed as not a home.")

    expect asha.send(Server.outcomes.reopen(as_seen(asha, b14))) fails e and e.kind is :forbidden
    tab = office.open_tab("/households/{b14}")
    expect tab.texts(css(".outcome h2")) == ["Not a home"]
    tab.click("Reopen")
    expect look(ravi, b14).waiting is none and look(ravi, b14).next?.booked is none
    expect ravi.send(Server.reports.confirm(seen)) fails e
      and e.message == "That report no longer stands."

    report(office, b14, :no_such_door)
    expect confirm_latest(office, b14) fails e and e.kind is :forbidden
    confirm_latest(asha, b14)
    tab.reload()
    expect tab.texts(css(".history li > div"))[1..] == [
      "Reported as “Shop or office” Mon 1 Mar · Asha",
      "Confirmed as not a home Mon 1 Mar · Ravi",
      "Reopened Mon 1 Mar · Coordinator",
      "Reported as “No such door” Mon 1 Mar · Coordinator",
      "Confirmed as not a home Mon 1 Mar · Asha",
    ]
  })
}

test "the two people go by their accounts, and not by their names" {
  play_campaign((Campaign { asha, ravi, b14, .. }) => {
    report(asha, b14)
    _ = asha.send(Server.account.rename(Edit.of("Asha", "Pooja")))
    _ = ravi.send(Server.account.rename(Edit.of("Ravi", "Pooja")))
    expect confirm_latest(asha, b14) fails e and e.kind is :forbidden
    confirm_latest(ravi, b14)
  })
}

test "confirming and dismissing don't reach a later report, even one that says the same" {
  play_campaign((Campaign { asha, ravi, b14, .. }) => {
    report(asha, b14)
    first = seen_report(ravi, b14)
    dismiss_latest(asha, b14)
    report(asha, b14)
    second = look(ravi, b14)
    expect ravi.send(Server.reports.confirm(first)) fails e and e.code == "changed_elsewhere"
    expect ravi.send(Server.reports.dismiss(first)) fails e and e.code == "changed_elsewhere"
    expect look(ravi, b14) == second and second.waiting is not none
  })
}

test "of a draw and a confirmation that arrive together, exactly one is accepted" {
  drawer = each(0, 1)
  play_campaign((Campaign { asha, ravi, b14, .. }) => {
    report(asha, b14)
    confirming = Server.reports.confirm(seen_report(ravi, b14))
    simulate(only: [], () => {
      replies = tasks.map_index(2, i => if i == drawer {
        asha.post_call(Server.draws.draw(b14, family))
      } else {
        ravi.post_call(confirming)
      })

      expect replies.map(reply => reply.status()).sorted() == [200, 400]
      is_drawn = replies[drawer].status() == 200
      expect stage_of(asha, "B-14") == if is_drawn { "Drawn" } else { "Not a home" }
      expect (look(asha, b14).drawn is not none) == is_drawn
    })
  })
}

test "a reported door can still be closed as unreachable, which ends the report for good" {
  play_campaign((Campaign { office, asha, ravi, b14, .. }) => {
    try_enough(asha, b14)
    report(asha, b14)
    dismiss_latest(ravi, b14)
    report(asha, b14)
    confirming = Server.reports.confirm(seen_report(ravi, b14))
    give_up(asha, b14)
    expect ravi.send(confirming) fails e and e.message.ends_with("closed as unreachable.")
    office.send(Server.outcomes.reopen(as_seen(office, b14)))
    expect ravi.send(confirming) fails e and e.message == "That report no longer stands."
    expect stage_of(asha, "B-14") == "Can be closed"
  })
}

// ## The page

test "one volunteer reports a door, and another confirms it" with test_tabs {
  play_campaign((Campaign { asha, ravi, b14, .. }) => {
    (hers, his) = (asha.open_tab("/households/{b14}"), ravi.open_tab("/households/{b14}"))
    hers.click("It isn't a home")
    hers.click("Shop or office")
    hers.click("Report it")
    wait(5s)
    expect hers.texts(css(".report h2")) == ["To be checked Shop or office"]
    expect hers.texts(css(".report p"))
      == ["Reported by Asha on Mon 1 Mar. Someone else has to confirm it."]
    expect hers.texts(css(".report button")) == ["Dismiss the report"]
    expect his.is_visible("Draw one") and not his.is_visible("It isn't a home")

    his.click("Confirm the report")
    his.click("Close it")
    expect his.texts(css(".outcome h2")) == ["Not a home"] and not his.is_visible("Reopen")
  })
}

test "someone whose form is open when a teammate reports is told who did" with test_tabs {
  play_campaign((Campaign { asha, ravi, b14, .. }) => {
    tab = ravi.open_tab("/households/{b14}")
    tab.click("It isn't a home")
    tab.click("Empty")
    report(asha, b14, :business)
    wait(5s)
    tab.click("Report it")
    expect tab.has_text(css("dialog"), "Asha has already reported this door as “Shop or office”.")
    expect look(ravi, b14).reports.map(it => it.finding) == [Finding.business]
  })
}

test "a press that was meant for one report doesn't reach the next" with test_tabs {
  (pause, is_already_asking) = (each(0s, 5s), each(false, true))
  play_campaign((Campaign { asha, ravi, b14, .. }) => {
    report(asha, b14)
    tab = ravi.open_tab("/households/{b14}")
    if is_already_asking { tab.click("Confirm the report") }
    dismiss_latest(asha, b14)
    wait(pause)
    report(asha, b14)
    wait(pause)

    // If his screen has shown the dismissal, the question went with the button that asked it.
    expect tab.is_visible("Close it") == (is_already_asking and pause == 0s)
    if not tab.is_visible("Close it") { tab.click("Confirm the report") }
    tab.click("Close it")
    expect stage_of(asha, "B-14") == "To be checked"

    wait(5s)
    tab.click("Dismiss the report")
    expect tab.texts(css(".history li > div"))[1..] == [
      "Reported as “Empty” Mon 1 Mar · Asha",
      "Report dismissed Mon 1 Mar · Asha",
      "Reported as “Empty” Mon 1 Mar · Asha",
      "Report dismissed Mon 1 Mar · Ravi",
    ]
    tab.click("Edit")
    expect not tab.is_visible("Remove")
  })
}

test "a lost reply doesn't make a report look like a second one" with test_tabs {
  play_campaign((Campaign { asha, b14, .. }) => {
    tab = asha.open_tab("/households/{b14}")
    tab.click("It isn't a home")
    tab.click("No such door")
    tab.set_network(each(:lost_request(1), :lost_reply(1), :repeat(5s)))
    tab.click("Report it")
    wait(45s)
    expect look(asha, b14).reports.map(it => it.finding) == [Finding.no_such_door]
    expect not tab.has_text(css("body"), "already reported")
  })
}
