// These tests break each rule in `State.rules` on purpose. The mutations never do, so nothing else
// would notice if a rule were weakened or removed. Each names the rule that has to refuse, so that
// another can't cover for it.

import ../share/slots { Part, march, march_at }
import ../share/terms { Status }
import ./interviews { saying }

// Every change here is made on the morning of Monday 8 March.
fn just_now(user_id: Str) -> Stamp { Stamp { user_id, at: march_at(8, "10:00") } }

fn b14() -> Household {
  Household { area_id: "okhla", address: "B-14", added: long_ago }
}

const long_ago = Stamp { user_id: "asha", at: Moment.epoch() }

fn drawn(adults: household.Adults, position: Int, made: Stamp = long_ago) -> Household {
  Household { ..b14(), draw: household.Draw { adults, position, made } }
}

// Asha has just logged these, and they're marked as since the draw if there is one.
fn with_misses(home: Household, visits: [(Int, Part)]) -> Household {
  misses = visits.map(((day, part)) => Miss {
    id: "{day}",
    slot: march(day, part),
    reason: :no_answer,
    note: "",
    is_after_draw: home.draw is not none,
    logged: just_now("asha"),
  })

  Household { ..home, misses }
}

fn closed(home: Household, status: Status) -> Household {
  Household { ..home, status_changes: [household.StatusChange { status, made: home.added }] }
}

// Asha and Ravi are the team for Okhla, which has one household.
fn sample_state(home: Household = b14()) -> State {
  var sample = State {}
  sample.areas.insert("okhla", Area { name: "Okhla", team: ["asha", "ravi"] })
  sample.put_household("1", home)
  sample
}

const allowed = "no rule is broken"

// Returns the name of the first rule that this edit breaks. Meera is the coordinator.
fn verdict(before: State, user_id: Str, make_edit: fn(edit State)) -> Text {
  role: Role = if user_id == "meera" { :coordinator } else { :volunteer }
  var after = copy before, tx = saved_state.fake_tx(user_id, just_now(user_id).at, role.rank())
  make_edit(edit after)
  saved_state.run_rules(before, after, edit tx)
  tx.broken_rule.map(rule => Text(rule.text())) else allowed
}

fn on_changing(user_id: Str, was: Household, now: Household) -> Text {
  verdict(sample_state(was), user_id, db => db.put_household("1", now))
}

// ## Who may change what

test "only a coordinator sets someone else's name" {
  expect verdict(sample_state(), each("meera", "ravi"), db => db.names.put("ravi", "Ravi"))
    == allowed
  expect verdict(sample_state(), "asha", db => db.names.put("ravi", "Ravi"))
    == "only a coordinator sets someone else's name"
}

test "only a coordinator changes areas and teams" {
  alone = Area { name: "Okhla West", team: ["asha"] }
  expect verdict(sample_state(), "meera", db => db.areas.put("okhla", alone)) == allowed
  expect verdict(sample_state(), "asha", db => db.areas.put(each("okhla", "new"), alone))
    == "only a coordinator changes areas and teams"
}

test "only its team or a coordinator changes a household" {
  rule = "only its team or a coordinator changes a household"
  (who, expected) = each(("asha", allowed), ("meera", allowed), ("mal", rule))
  expect on_changing(who, b14(), Household { ..b14(), directions: "Blue gate" }) == expected
  expect verdict(sample_state(), who, db => db.households.remove("1")) == expected

  elsewhere = Household { ..b14(), area_id: "rohini" }
  expect verdict(sample_state(), "asha", db => db.put_household(each("1", "2"), elsewhere)) == rule
}

test "a household isn't saved where another area's team would see it" {
  misfiled = Private("rohini", Household { ..b14(), address: "C-1" })
  expect verdict(sample_state(), "meera", db => db.households.put(each("1", "2"), misfiled))
    == "a household is saved under its own area"
}

// ## Draws

test "a draw is never changed or removed, even by a coordinator" {
  rule = "a draw is never changed or removed"
  who = each("asha", "meera")
  first = drawn(["Dadi", "Pinky"], 0, just_now(who))
  expect on_changing(who, b14(), first) == allowed
  other = each(
    b14(),
    drawn(["Dadi", "Pinky"], 1, just_now(who)),
    drawn(["Pinky", "Dadi"], 0, just_now(who)),
    drawn(["Dadi", "Pinky"], 0, long_ago),
  )
  expect on_changing(who, first, other) == rule
  expect verdict(sample_state(first), who, db => db.households.remove("1")) == rule
}

test "a household keeps its door, whether or not it has been visited" {
  rule = "a household's id always stands for the same door"
  home =
    each(b14(), drawn(["Dadi"], 0), with_misses(b14(), [(1, :morning)]), closed(b14(), :declined))
  expect on_changing("meera", home, Household { ..home, address: "H.No. b 14" }) == allowed
  expect on_changing("meera", home, Household { ..home, address: "B-15" }) == rule
  expect on_changing("meera", home, Household { ..home, area_id: "rohini" }) == rule
}

test "a household can be removed only until it has a visit, a report or an outcome" {
  expect verdict(sample_state(), "meera", db => db.households.remove("1")) == allowed
  home = each(
    with_misses(b14(), [(1, :morning)]),
    closed(b14(), :declined),
    reported(long_ago, :dismissed(long_ago)),
  )
  expect verdict(sample_state(home), "meera", db => db.households.remove("1"))
    == "a household that has a history is never removed"
}

test "a draw isn't backdated, or made in someone else's name" {
  expect on_changing("asha", b14(), drawn(["Dadi"], 0, each(long_ago, just_now("ravi"))))
    == "a draw has the time and the name of whoever made it"
}

// ## Visits

test "nobody logs a visit ahead of time, or in someone else's name" {
  rule = "nobody logs a visit ahead of time, or in someone else's name"
  var tried = with_misses(b14(), [(8, :morning)])
  expect on_changing("asha", b14(), tried) == allowed
  expect on_changing("asha", b14(), with_misses(b14(), [(8, :afternoon)])) == rule
  expect on_changing(each("ravi", "meera"), b14(), tried) == rule

  // This would hide that it was logged late.
  tried.misses[0].logged.at = march_at(8, "09:00")
  expect on_changing("asha", b14(), tried) == rule
}

test "a visit is marked as since the draw just when its time wasn't over by the draw" {
  rule = "a visit is marked as since the draw just when it was"
  (home, is_since) = each(
    (b14(), false),
    (drawn(["Dadi"], 0, Stamp { user_id: "asha", at: march_at(6, "20:59") }), true),
    (drawn(["Dadi"], 0, Stamp { user_id: "asha", at: march_at(6, "21:00") }), false),
  )

  var tried = with_misses(home, [(6, :evening)])
  tried.misses[0].is_after_draw = is_since
  expect on_changing("asha", home, tried) == allowed
  tried.misses[0].is_after_draw = not is_since
  expect on_changing("asha", home, tried) == rule
}

test "only whoever logged a visit, or a coordinator, takes it back" {
  rule = "only whoever logged a visit, or a coordinator, takes it back"
  (who, expected) = each(("asha", allowed), ("meera", allowed), ("ravi", rule))
  two = with_misses(b14(), [(1, :morning), (2, :evening)])
  expect on_changing(who, two, with_misses(b14(), [(2, :evening)])) == expected

  var taken_over = copy two
  taken_over.misses[0].logged = just_now("ravi")
  expect on_changing("ravi", two, taken_over) == rule
}

test "a closed household gets no draw and no new visit" {
  rule = "a closed household gets no draw and no new visit"
  (home, tried) = (closed(b14(), :declined), closed(with_misses(b14(), [(1, :morning)]), :declined))
  expect on_changing("asha", home, tried) == rule
  expect on_changing("asha", home, closed(drawn(["Dadi"], 0, just_now("asha")), :declined)) == rule
  expect on_changing("asha", tried, Household { ..tried, directions: "Blue gate" }) == allowed
}

test "a closed household can lose one visit, and the others stay as they were" {
  rule = "a closed household gets no draw and no new visit"
  home = closed(with_misses(b14(), [(1, :morning), (2, :evening), (3, :morning)]), :declined)
  [a, b, c] = home.misses else never
  fewer = each<List<Miss>>([b, c], [a, c], [a, b])
  expect on_changing(each("asha", "meera"), home, Household { ..home, misses: fewer }) == allowed
  expect on_changing("ravi", home, Household { ..home, misses: fewer })
    == "only whoever logged a visit, or a coordinator, takes it back"

  other = each<List<Miss>>([a], [c, a], [a, a], [a, a, c], [a, Miss { ..b, note: "Reworded" }])
  expect on_changing("asha", home, Household { ..home, misses: other }) == rule
}

test "a household is unreachable only if it was tried enough" {
  rule = "a household is unreachable only if it was tried enough"
  visits = [(1, Part.morning), (2, :evening), (6, :afternoon)]
  (two, three) = (with_misses(b14(), visits[..2]), with_misses(b14(), visits))
  who = each("asha", "meera")
  expect on_changing(who, three, closed(three, :unreachable)) == allowed
  expect on_changing(who, two, closed(two, :unreachable)) == rule
  expect on_changing(who, closed(three, :unreachable), closed(two, :unreachable)) == rule

  drawn_since = Household { ..three, draw: drawn(["Dadi"], 0, just_now("asha")).draw }
  expect on_changing(who, drawn_since, closed(drawn_since, :unreachable)) == rule

  // These visits are all marked as made since the draw, and the last was on the 6th.
  (day, clock, expected) =
    each((5, "23:59", allowed), (6, "00:00", rule), (6, "16:59", rule), (6, "17:00", rule))
  marked =
    with_misses(drawn(["Dadi"], 0, Stamp { user_id: "asha", at: march_at(day, clock) }), visits)
  expect on_changing(who, marked, closed(marked, :unreachable)) == expected
}

test "an unreachable household keeps the visits that closing needs, whichever release closed it" {
  rule = "a household is unreachable only if it was tried enough"

  // The second is an earlier release's, since no visit has a later date than its draw.
  (drawn_on, without_last) = each((7, rule), (8, allowed))
  home = drawn(["Dadi"], 0, Stamp { user_id: "asha", at: march_at(drawn_on, "07:00") })
  visits = [(1, Part.morning), (2, :evening), (3, :afternoon), (6, :afternoon), (8, :morning)]
  given_up = closed(with_misses(home, visits), :unreachable)
  (gone, expected) = each((0, allowed), (1, rule), (2, allowed), (3, rule), (4, without_last))
  var fewer = copy given_up
  _ = fewer.misses.remove(gone)
  expect on_changing("meera", given_up, fewer) == expected
}

test "a household that an earlier release closed on the date of its draw can still be worked on" {
  home = with_misses(drawn(["Dadi"], 0, just_now("asha")), [
    (2, :evening), (6, :afternoon), (8, :morning),
  ])
  given_up = closed(home, :unreachable)
  expect on_changing("asha", given_up, Household { ..given_up, directions: "Blue gate" }) == allowed
  expect on_changing("meera", given_up, closed(home, :open)) == allowed
  expect verdict(sample_state(given_up), "asha", db => force_interview(edit db, home, "Dadi"))
    == allowed
}

// ## Doors that aren't homes

fn reported(made: Stamp, state: household.ReportState = :waiting) -> Household {
  Household { ..b14(), reports: [Report { finding: :empty, made, state }] }
}

fn ruled_out(home: Household, made: Stamp) -> Household {
  var changed = copy home
  changed.end_report(:settled)
  changed.status_changes.push(household.StatusChange { status: :not_a_home, made })
  changed
}

test "not a home takes two accounts' word, and no draw" {
  rule = "not a home takes two accounts' word, and no draw"
  who = each("asha", "meera")
  (ravis, own, stamp) = (reported(just_now("ravi")), reported(just_now(who)), just_now(who))
  expect on_changing(who, ravis, ruled_out(ravis, stamp)) == allowed
  expect on_changing(who, own, ruled_out(own, stamp)) == rule
  expect on_changing(who, ravis, ruled_out(ravis, just_now("ravi"))) == rule
  expect on_changing(who, b14(), ruled_out(each(b14(), ravis), stamp)) == rule

  ended = reported(just_now("ravi"), each(:settled, :dismissed(long_ago)))
  expect on_changing(who, ended, ruled_out(ended, stamp)) == rule

  with_draw = Household { ..ravis, draw: drawn(["Dadi"], 0, stamp).draw }
  expect on_changing(who, each(ravis, with_draw), ruled_out(with_draw, stamp)) == rule
}

test "a report or a dismissal isn't backdated, or made in someone else's name" {
  rule = "reports are signed, made one at a time, and kept"
  (stamp, expected) = each((just_now("asha"), allowed), (just_now("ravi"), rule), (long_ago, rule))
  expect on_changing("asha", b14(), reported(stamp)) == expected
  expect on_changing("asha", reported(long_ago), reported(long_ago, :dismissed(stamp))) == expected
}

test "a report isn't doubled, rewritten, erased or brought back, even by a coordinator" {
  rule = "reports are signed, made one at a time, and kept"
  (waiting, ended, fresh) =
    (reported(long_ago), reported(long_ago, :settled), reported(just_now("meera")))
  expect on_changing("meera", ended, Household { ..ended, reports: ended.reports + fresh.reports })
    == allowed
  doubled = Household { ..waiting, reports: waiting.reports + fresh.reports }
  expect on_changing("meera", waiting, doubled) == rule
  expect on_changing("meera", each(waiting, ended), each(b14(), fresh)) == rule
  expect on_changing("meera", ended, waiting) == rule
}

test "a draw, or closing, leaves no report waiting" {
  rule = "a report waits only at an open household with no draw"
  (state, expected) = each<(household.ReportState, Str)>((:settled, allowed), (:waiting, rule))
  (was, now) = (reported(long_ago), reported(long_ago, state))
  draw = drawn(["Dadi"], 0, just_now("asha")).draw
  expect on_changing("asha", was, each(closed(now, :declined), Household { ..now, draw }))
    == expected
}

// ## Answers

// Saves answers and closes the household, without any of the mutation's checks.
fn force_interview(edit db: State, home: Household, respondent: Str, comment: Note = "") {
  interview = Interview { respondent, answers: saying(:traffic).answers, comment }
  db.interviews.put("1", Private("okhla", interview))
  db.put_household("1", closed(home, :interviewed))
}

test "answers are from whoever was drawn, and aren't edited" {
  rule = "answers are from whoever was drawn, and aren't edited"
  (who, home) = (each("asha", "meera"), drawn(["Dadi", "Pinky"], 1))
  var before = sample_state(home)
  expect verdict(before, who, db => force_interview(edit db, home, "Pinky")) == allowed
  expect verdict(before, who, db => force_interview(edit db, home, "Dadi")) == rule
  expect verdict(sample_state(), who, db => force_interview(edit db, b14(), "Pinky")) == rule

  force_interview(edit before, home, "Pinky")
  expect verdict(before, who, db => force_interview(edit db, home, "Pinky", "And more")) == rule
}

test "a household that has declined gives no answers, even to a coordinator" {
  (home, (status, expected)) = (
    drawn(["Dadi"], 0),
    each((Status.open, allowed), (:declined, "a household that has declined gives no answers")),
  )
  before = sample_state(closed(home, status))
  expect verdict(before, "meera", db => force_interview(edit db, home, "Dadi")) == expected
}

test "only a coordinator reopens a household, or erases its answers" {
  rule = "only a coordinator reopens a household, or erases its answers"
  ((who, expected), home) = (each(("asha", rule), ("meera", allowed)), drawn(["Dadi"], 0))
  expect on_changing(who, closed(home, :declined), closed(home, :open)) == expected

  expect on_changing(who, closed(b14(), :not_a_home), closed(b14(), :open)) == expected

  tried = with_misses(home, [(1, :morning), (2, :evening), (6, :afternoon)])
  expect on_changing(who, closed(tried, :unreachable), closed(tried, :open)) == expected

  var before = sample_state(home)
  force_interview(edit before, home, "Dadi")
  on_erasing = verdict(before, who, db => {
    db.interviews.remove("1")
    db.put_household("1", closed(home, :declined))
  })

  expect on_erasing == expected

  // The answers are safe even if the household's status doesn't show that it has any.
  before.put_household("1", home)
  expect verdict(before, who, db => db.interviews.remove("1")) == expected
}

test "a household counts as interviewed just when it has answers" {
  rule = "answers come and go with the status of interviewed"
  home = drawn(["Dadi"], 0)
  expect on_changing("meera", home, closed(home, :interviewed)) == rule

  var before = sample_state(home)
  force_interview(edit before, home, "Dadi")
  expect verdict(before, "meera", db => db.interviews.remove("1")) == rule
}
