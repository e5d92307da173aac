// These tests break each rule in `State.rules` on purpose. The mutations never do, so nothing else
// would notice if a rule were weakened or removed.

import ../share/slots { Part, march, march_at }
import ../share/terms { Status }
import ./interviews { saying }

fn b14() -> Household {
  Household {
    area_id: "okhla",
    address: "B-14",
    added: household.Stamp { user_id: "asha", at: Moment.epoch() },
  }
}

fn drawn(adults: household.Adults, position: Int, at: Moment = Moment.epoch()) -> Household {
  made = household.Stamp { user_id: "asha", at }
  Household { ..b14(), draw: household.Draw { adults, position, made } }
}

fn with_misses(home: Household, visits: [(Int, Part)]) -> Household {
  misses = visits.map(((day, part)) => household.Miss {
    id: "{day}",
    slot: march(day, part),
    reason: :no_answer,
    note: "",
    is_after_draw: home.draw is not none,
    logged: home.added,
  })

  Household { ..home, misses }
}

fn closed(home: Household, status: Status) -> Household {
  Household { ..home, status_changes: [household.StatusChange { status, made: home.added }] }
}

// Asha and Ravi are the team for Okhla, which has one household.
fn sample_state(home: Household = b14()) -> State {
  var sample = State {}
  sample.areas.insert("okhla", Area { name: "Okhla", team: ["asha", "ravi"] })
  sample.put_household("1", home)
  sample
}

// Returns whether the rules let `user_id` make this edit. Meera is the coordinator.
fn is_allowed(before: State, user_id: Str, make_edit: fn(edit State)) -> Bool {
  role: Role = if user_id == "meera" { :coordinator } else { :volunteer }
  var after = copy before, tx = saved_state.fake_tx(user_id, march_at(8, "10:00"), role.rank())
  make_edit(edit after)
  saved_state.run_rules(before, after, edit tx)
  tx.broken_rule is none
}

fn may_change(user_id: Str, was: Household, now: Household) -> Bool {
  is_allowed(sample_state(was), user_id, db => db.put_household("1", now))
}

test "only a coordinator sets someone else's name" {
  expect is_allowed(sample_state(), each("meera", "ravi"), db => db.names.put("ravi", "Ravi"))
  expect not is_allowed(sample_state(), "asha", db => db.names.put("ravi", "Ravi"))
}

test "only a coordinator changes areas and teams" {
  alone = Area { name: "Okhla", team: ["asha"] }
  expect is_allowed(sample_state(), "meera", db => db.areas.put("okhla", alone))
  expect not is_allowed(sample_state(), "asha", db => db.areas.put("okhla", alone))
}

test "only its team or a coordinator changes a household" {
  (who, edited) = (each("asha", "meera", "mal"), Household { ..b14(), directions: "Blue gate" })
  expect is_allowed(sample_state(), who, db => db.put_household("1", edited)) == (who != "mal")
  expect is_allowed(sample_state(), who, db => db.households.remove("1")) == (who != "mal")

  elsewhere = Household { ..b14(), area_id: "rohini" }
  expect not is_allowed(sample_state(), "asha", db => db.put_household(each("1", "2"), elsewhere))
}

test "a household isn't saved where another area's team would see it" {
  expect not is_allowed(
    sample_state(),
    "meera",
    db => db.households.put(
      each("1", "2"),
      Private("rohini", Household { ..b14(), address: "C-1" }),
    ),
  )
}

test "a draw is never changed or removed, even by a coordinator" {
  (who, first) = (each("asha", "meera"), drawn(["Dadi", "Pinky"], 0))
  expect may_change(who, b14(), first)
  expect not may_change(
    who,
    first,
    each(b14(), drawn(["Dadi", "Pinky"], 1), drawn(["Pinky", "Dadi"], 0)),
  )
  expect not is_allowed(sample_state(first), who, db => db.households.remove("1"))
}

test "nobody logs a visit ahead of time, or in someone else's name" {
  expect may_change("asha", b14(), with_misses(b14(), [(8, :morning)]))
  expect not may_change("asha", b14(), with_misses(b14(), [(8, :afternoon)]))
  expect not may_change("ravi", b14(), with_misses(b14(), [(8, :morning)]))
}

test "a household is unreachable only if it was tried enough" {
  two = with_misses(b14(), [(1, :morning), (2, :evening)])
  three = with_misses(b14(), [(1, :morning), (2, :evening), (6, :afternoon)])
  who = each("asha", "meera")
  expect may_change(who, three, closed(three, :unreachable))
  expect not may_change(who, two, closed(two, :unreachable))
  expect not may_change(who, closed(three, :unreachable), closed(two, :unreachable))

  drawn_since = Household { ..three, draw: drawn(["Dadi"], 0).draw }
  expect not may_change(who, drawn_since, closed(drawn_since, :unreachable))

  // These visits are marked as made since the draw, but the last was over at 17:00.
  (clock, visits) = (each("16:59", "17:00"), [(1, Part.morning), (2, :evening), (6, :afternoon)])
  marked = with_misses(drawn(["Dadi"], 0, at: march_at(6, clock)), visits)
  expect may_change(who, marked, closed(marked, :unreachable)) == (clock == "16:59")
}

// Saves answers and closes the household, without any of the mutation's checks.
fn force_interview(edit db: State, home: Household, respondent: Str, comment: Note = "") {
  interview = Interview { respondent, answers: saying(:traffic).answers, comment }
  db.interviews.put("1", Private("okhla", interview))
  db.put_household("1", closed(home, :interviewed))
}

test "answers are from whoever was drawn, and aren't edited" {
  (who, home) = (each("asha", "meera"), drawn(["Dadi", "Pinky"], 1))
  var before = sample_state(home)
  expect is_allowed(before, who, db => force_interview(edit db, home, "Pinky"))
  expect not is_allowed(before, who, db => force_interview(edit db, home, "Dadi"))
  expect not is_allowed(sample_state(), who, db => force_interview(edit db, b14(), "Pinky"))

  force_interview(edit before, home, "Pinky")
  expect not is_allowed(before, who, db => force_interview(edit db, home, "Pinky", "And more"))
}

test "a household that has declined gives no answers, even to a coordinator" {
  (home, status) = (drawn(["Dadi"], 0), each(Status.open, :declined))
  before = sample_state(closed(home, status))
  expect is_allowed(before, "meera", db => force_interview(edit db, home, "Dadi"))
    == (status == :open)
}

test "only a coordinator reopens a household, or erases its answers" {
  (who, home) = (each("asha", "meera"), drawn(["Dadi"], 0))
  expect may_change(who, closed(home, :declined), closed(home, :open)) == (who == "meera")

  var before = sample_state(home)
  force_interview(edit before, home, "Dadi")
  is_erased = is_allowed(before, who, db => {
    db.interviews.remove("1")
    db.put_household("1", closed(home, :declined))
  })

  expect is_erased == (who == "meera")
}

test "a household counts as interviewed just when it has answers" {
  home = drawn(["Dadi"], 0)
  expect not may_change("meera", home, closed(home, :interviewed))

  var before = sample_state(home)
  force_interview(edit before, home, "Dadi")
  expect not is_allowed(before, "meera", db => db.interviews.remove("1"))
}
