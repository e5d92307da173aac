// The rules that every change has to follow, whichever mutation made it. If one is broken, nothing
// is saved. Where a rule has a `proved require`, `stet prove` also shows that no mutation breaks
// it.
part of state

pub State is saved_state.Stored {
  keeps_members = true
  keeps_jobs = true
  staff_role = Role.coordinator.rank()

  fn rules(before: State, after: State, edit tx: saved_state.Tx) {
    // A new table won't compile until it's listed here.
    State { names: _, areas: _, households, interviews } = after

    same_draws = households.all_changes(before.households, (_, was, now) => keeps_draw(was, now))
    kept_draws = tx.keeps_rule("a draw is never changed or removed", same_draws)
    proved require kept_draws

    // Otherwise its door could be added again, for a second draw.
    same_doors = households.all_changes(before.households, (_, was, now) => keeps_door(was, now))
    kept_doors = tx.keeps_rule("a household that has been visited keeps its door", same_doors)
    proved require kept_doors

    is_tried = households.all_changes(before.households, (_, was, now) => keeps_trying(was, now))
    kept_trying = tx.keeps_rule("a household is unreachable only if it was tried enough", is_tried)
    proved require kept_trying

    right_resident = interviews.all_changes(before.interviews, (id, was, now) => {
      interview = inside(now) else return true
      was is none and inside(households.get(id))?.draw?.person() == interview.respondent
    })

    kept_resident =
      tx.keeps_rule("answers are from whoever was drawn, and aren't edited", right_resident)
    proved require kept_resident

    guard_records(before, after, edit tx)
    if not roles.is_coordinator(tx.role) { limit_volunteer(before, after, edit tx) }
  }

  // A release also tests these on the rows that it starts with, since the proofs rely on them.
  fn invariants(before: State, after: State, edit checks: saved_state.Checks) {
    State { households, interviews, .. } = after

    all_filed = households.all_changes(before.households, (_, _, now) => is_filed_by_area(now))
    checks.guard_rule("a household's row belongs to its area", all_filed)

    all_agree = households.all_changes(before.households, (id, _, _) => tables_agree(after, id))
      and interviews.all_changes(before.interviews, (id, _, _) => tables_agree(after, id))
    checks.guard_rule("a household counts as interviewed just when it has answers", all_agree)
  }
}

fn guard_records(before: State, after: State, edit tx: saved_state.Tx) {
  State { households, interviews, .. } = after

  is_true = households.all_changes(before.households, (_, was, now) => logs_truly(was, now, tx))
  tx.guard_rule("nobody logs a visit ahead of time, or in someone else's name", is_true)

  all_filed = households.all_changes(before.households, (_, _, now) => is_filed_by_area(now))
  kept_filing = tx.keeps_rule("a household is saved under its own area", all_filed)
  proved require kept_filing

  still_agree = households.all_changes(
    before.households,
    (id, _, _) => keeps_agreeing(before, after, id),
  ) and interviews.all_changes(before.interviews, (id, _, _) => keeps_agreeing(before, after, id))
  kept_agreeing = tx.keeps_rule("answers come and go with the status of interviewed", still_agree)
  proved require kept_agreeing

  is_willing = interviews.all_changes(before.interviews, (id, _, now) => {
    now is none or inside(before.households.get(id))?.status() != :declined
  })

  kept_refusals = tx.keeps_rule("a household that has declined gives no answers", is_willing)
  proved require kept_refusals
}

fn limit_volunteer(before: State, after: State, edit tx: saved_state.Tx) {
  State { names, areas, households, interviews } = after

  same_areas = areas.all_changes(before.areas, (_, _, _) => false)
  kept_areas = tx.keeps_rule("only a coordinator changes areas and teams", same_areas)
  proved require kept_areas

  only_own_name = names.all_changes(before.names, (id, _, _) => id == tx.user_id)
  kept_names = tx.keeps_rule("only a coordinator sets someone else's name", only_own_name)
  proved require kept_names

  only_team = households.all_changes(before.households, (_, was, now) => {
    [was?.owner, now?.owner].all(area => area is not some(id) or before.is_on_team(tx.user_id, id))
  })

  kept_teams = tx.keeps_rule("only its team or a coordinator changes a household", only_team)
  proved require kept_teams

  stays_shut = households.all_changes(before.households, (_, was, now) => keeps_outcome(was, now))
    and interviews.all_old_rows(before.interviews, _ => false)
  kept_shut =
    tx.keeps_rule("only a coordinator reopens a household, or erases its answers", stays_shut)
  proved require kept_shut
}

// A household's row is none before it's added, and after it's removed.
type Row = Private<Household>?

fn inside<T: Copy + Owned>(row: Private<T>?) -> T? {
  stored = try row
  stored.read(private_rows.read_as(stored.owner))
}

fn keeps_draw(was: Row, now: Row) -> Bool {
  draw = inside(was)?.draw else return true
  inside(now)?.draw == draw
}

fn keeps_door(was: Row, now: Row) -> Bool {
  home = inside(was) else return true
  not home.is_visited() or inside(now)?.door() == home.door()
}

// No household starts out given up on, and this lets none become so. It's put as a change because a
// proof begins from any rows at all, even ones that this program can't save.
fn keeps_trying(was: Row, now: Row) -> Bool { not is_given_up_early(now) or is_given_up_early(was) }

fn is_given_up_early(row: Row) -> Bool {
  inside(row) is some(home) and home.status() == :unreachable and not home.is_tried_enough()
}

fn logs_truly(was: Row, now: Row, tx: saved_state.Tx) -> Bool {
  (earlier, misses) = (inside(was)?.misses else [], inside(now)?.misses else [])
  added = misses.filter(miss => not earlier.has(miss))
  added.all(miss => miss.slot.has_begun(tx.now) and miss.logged.user_id == tx.user_id)
}

// Someone who was unreachable may still turn up and be interviewed.
fn keeps_outcome(was: Row, now: Row) -> Bool {
  match (inside(was)?.status(), inside(now)?.status()) {
    (none, _) | (some(:open), _) | (some(:unreachable), some(:interviewed)) => true
    (old_status, new_status) => old_status == new_status
  }
}

// A row's owner decides which team may see it.
fn is_filed_by_area(row: Row) -> Bool { inside(row)?.area_id == row?.owner }

fn keeps_agreeing(before: State, after: State, id: Str) -> Bool {
  tables_agree(after, id) or not tables_agree(before, id)
}

fn tables_agree(db: State, id: Str) -> Bool {
  db.interviews.has(id) == (inside(db.households.get(id))?.status() == :interviewed)
}
