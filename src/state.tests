// These tests break each rule in `State.rules` on purpose. The mutations never do, so nothing else
// would notice if a rule were weakened or removed.

import ../share/slots { Part, march, march_at }
import ../share/terms { Status }
import ./interviews { saying }

fn b14() -> Household {
  Household {
    area_id: "okhla",
    address: "B-14",
    added: household.Stamp { user_id: "asha", at: Moment.epoch() },
  }
}

fn drawn(adults: household.Adults, position: Int) -> Household {
  Household { ..b14(), draw: household.Draw { adults, position, made: b14().added } }
}

fn with_misses(home: Household, visits: [(Int, Part)]) -> Household {
  misses = visits.map(((day, part)) => household.Miss {
    id: "{day}",
    slot: march(day, part),
    reason: :no_answer,
    note: "",
    is_after_draw: home.draw is not none,
    logged: home.added,
  })

  Household { ..home, misses }
}

fn closed(home: Household, status: Status) -> Household {
  Household { ..home, status_changes: [household.StatusChange { status, made: home.added }] }
}

// Asha and Ravi are the team for Okhla, which has one household.
fn sample_state(home: Household = b14()) -> State {
  var sample = State {}
  sample.areas.insert("okhla", Area { name: "Okhla", team: ["asha", "ravi"] })
  sample.put_household("1", home)
  sample
}

// Returns whether the rules let `user_id` make this edit. Meera is the coordinator.
fn is_allowed(before: State, user_id: Str, make_edit: fn(edit State)) -> Bool {
  role: Role = if user_id == "meera" { :coordinator } else { :volunteer }
  var after = copy before, tx = saved_state.fake_tx(user_id, march_at(8, "10:00"), role.rank())
  make_edit(edit after)
  saved_state.run_rules(before, after, edit tx)
  tx.broken_rule is none
}

fn may_change(user_id: Str, was: Household, now: Household) -> Bool {
  is_allowed(sample_state(was), user_id, db => db.put_household("1", now))
}

test "only a coordinator sets someone else's name" {
  expect is_allowed(sample_state(), each("meera", "ravi"), db => db.names.put("ravi", "Ravi"))
  expect not is_allowed(sample_state(), "asha", db => db.names.put("ravi", "Ravi"))
}

test "only a coordinator changes areas and teams" {
  alone = Area { name: "Okhla", team: ["asha"] }
  expect is_allowed(sample_state(), "meera", db => db.areas.put("okhla", alone))
  expect not is_allowed(sample_state(), "asha", db => db.areas.put("okhla", alone))
}

test "only its team or a coordinator changes a household" {
  (who, edited) = (each("asha", "meera", "mal"), Household { ..b14(), directions: "Blue gate" })
  expect is_allowed(sample_state(), who, db => db.put_household("1", edited)) == (who != "mal")
  expect is_allowed(sample_state(), who, db => db.households.remove("1")) == (who != "mal")

  elsewhere = Household { ..b14(), area_id: "rohini" }
  expect not is_allowed(sample_state(), "asha", db => db.put_household(each("1", "2"), elsewhere))
}

test "a draw is never changed or removed, even by a coordinator" {
  (who, first) = (each("asha", "meera"), drawn(["Dadi", "Pinky"], 0))
  expect may_change(who, b14(), first)
  expect not may_change(
    who,
    first,
    each(b14(), drawn(["Dadi", "Pinky"], 1), drawn(["Pinky", "Dadi"], 0)),
  )
  expect not is_allowed(sample_state(first), who, db => db.households.remove("1"))
}

test "nobody logs a visit ahead of time, or in someone else's name" {
  expect may_change("asha", b14(), with_misses(b14(), [(8, :morning)]))
  expect not may_change("asha", b14(), with_misses(b14(), [(8, :afternoon)]))
  expect not may_change("ravi", b14(), with_misses(b14(), [(8, :morning)]))
}

test "a household is unreachable only if it has been tried enough" {
  two = with_misses(b14(), [(1, :morning), (2, :evening)])
  three = with_misses(b14(), [(1, :morning), (2, :evening), (6, :afternoon)])
  who = each("asha", "meera")
  expect may_change(who, three, closed(three, :unreachable))
  expect not may_change(who, two, closed(two, :unreachable))
  expect not may_change(who, closed(three, :unreachable), closed(two, :unreachable))

  drawn_since = Household { ..three, draw: drawn(["Dadi"], 0).draw }
  expect not may_change(who, drawn_since, closed(drawn_since, :unreachable))
}

fn answers_from(respondent: Str, comment: Note = "") -> Private<Interview> {
  Private("okhla", Interview { respondent, answers: saying(:traffic).answers, comment })
}

test "answers are from the person who was drawn, and are never edited" {
  var before = sample_state(drawn(["Dadi", "Pinky"], 1))
  who = each("asha", "meera")
  expect is_allowed(before, who, db => db.interviews.put("1", answers_from("Pinky")))
  expect not is_allowed(before, who, db => db.interviews.put("1", answers_from("Dadi")))
  expect not is_allowed(sample_state(), who, db => db.interviews.put("1", answers_from("Pinky")))

  before.interviews.put("1", answers_from("Pinky"))
  expect not is_allowed(before, who, db => db.interviews.put("1", answers_from("Pinky", "More")))
}

test "a household that has been visited keeps its door" {
  expect may_change("meera", b14(), Household { ..b14(), address: "B-41" })

  visited = each(drawn(["Dadi"], 0), with_misses(b14(), [(1, :morning)]), closed(b14(), :declined))
  expect may_change("meera", visited, Household { ..visited, address: "House B 14" })
  expect not may_change("meera", visited, Household { ..visited, address: "B-41" })
  expect not may_change("meera", visited, Household { ..visited, area_id: "rohini" })
  expect not is_allowed(sample_state(visited), "meera", db => db.households.remove("1"))
}
