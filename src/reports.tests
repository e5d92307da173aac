import tasks
import extra/data_table { Query }
import server/scenarios { TestClient }
import ./campaign { Campaign, draw, look, miss, play_campaign, try_enough }
import ./directory
import ./households { Place }
import ./outcomes { as_seen, decline, stage_of }

with scenarios

pub fn report(who: TestClient, id: Str, finding: Finding = :empty) {
  who.send(Server.reports.add(id, finding))
}

// The household's latest report, whether or not it still stands.
pub fn seen_report(who: TestClient, id: Str) -> Seen<ReportId> {
  Seen.of(ReportId { household_id: id, number: look(who, id).reports.size })
}

pub fn dismiss_latest(who: TestClient, id: Str) {
  who.send(Server.reports.dismiss(seen_report(who, id)))
}

test "a reported door is to be checked whatever its visits, until the report is dismissed" {
  play_campaign((Campaign { office, asha, ravi, b14, .. }) => {
    report(asha, b14)
    expect stage_of(asha, "B-14") == "To be checked"
    try_enough(ravi, b14)
    expect stage_of(asha, "B-14") == "To be checked"
    dismiss_latest([asha, ravi, office][each(0, 1, 2)], b14)
    expect stage_of(asha, "B-14") == "Can be closed"
    expect dismiss_latest(asha, b14) fails e and e.message == "That report no longer stands."
  })
}

test "of three people who report together, one is heard and the others are told who" {
  play_campaign((Campaign { office, asha, ravi, b14, .. }) => {
    simulate(only: [], () => {
      people = [asha, ravi, office]
      replies =
        tasks.map_index(3, i => people[i].post_call(Server.reports.add(b14, Finding.all[i])))
      expect replies.map(reply => reply.status()).sorted() == [200, 400, 400]
      [only] = look(asha, b14).reports else panic("there isn't just one report")
      refusal = "{only.made.name} has already reported this door"
      expect replies.count(reply => reply.contains(refusal)) == 2
      expect replies[Int(only.finding)].status() == 200
    })
  })
}

test "a door that has ever been reported can't be removed, or changed to another" {
  play_campaign((Campaign { asha, ravi, b14, .. }) => {
    report(asha, b14)
    if each(false, true) { dismiss_latest(ravi, b14) }
    seen = Seen.of(look(asha, b14).place)
    expect asha.send(Server.households.remove(b14, seen)) fails e
      and e.message.contains("can't be removed")
    expect asha.send(Server.households.correct(b14, seen, Place { address: "B-15" })) fails e
      and e.message.contains("can't be changed to another")
    expect asha.send(Server.households.correct(b14, seen, Place { address: "b 14" })) == b14
  })
}

test "a draw ends the report, and there can't be another" {
  play_campaign((Campaign { asha, ravi, b14, .. }) => {
    report(asha, b14)
    _ = draw(ravi, b14)
    expect stage_of(asha, "B-14") == "Drawn" and look(asha, b14).waiting is none
    expect report(asha, b14) fails e and e.message.starts_with("Someone has been drawn here")
  })
}

test "a door that declines takes no report, and its earlier one doesn't come back" {
  play_campaign((Campaign { office, asha, ravi, b14, .. }) => {
    report(asha, b14)
    decline(ravi, b14)
    expect report(asha, b14) fails e and e.message.ends_with("closed as declined.")
    office.send(Server.outcomes.reopen(as_seen(office, b14)))
    expect stage_of(asha, "B-14") == "Not visited" and look(asha, b14).waiting is none
  })
}
