// The rules that every change has to follow, whichever mutation made it. If one is broken, nothing
// is saved. The `proved require` after each has `stet prove` show that no mutation breaks it.
part of state

pub State is saved_state.Stored {
  keeps_members = true
  keeps_jobs = true
  staff_role = Role.coordinator.rank()

  fn rules(before: State, after: State, edit tx: saved_state.Tx) {
    // A new table won't compile until it's listed here.
    State { names: _, areas: _, households, interviews: _ } = after

    protect_draws(before, after, edit tx)
    limit_giving_up(before, after, edit tx)
    protect_visits(before, after, edit tx)
    protect_closed_households(before, after, edit tx)
    protect_answers(before, after, edit tx)

    all_filed = households.all_changes(before.households, (_, _, now) => is_filed_by_area(now))
    kept_filing = tx.keeps_rule("a household is saved under its own area", all_filed)
    proved require kept_filing

    if not roles.is_coordinator(tx.role) { limit_volunteer(before, after, edit tx) }
    protect_doors(before, after, edit tx)
    protect_reports(before, after, edit tx)
  }

  // A release also tests these on the rows that it starts with, since the proofs rely on them.
  fn invariants(before: State, after: State, edit checks: saved_state.Checks) {
    State { households, interviews, .. } = after

    all_filed = households.all_changes(before.households, (_, _, now) => is_filed_by_area(now))
    checks.guard_rule("a household's row belongs to its area", all_filed)

    all_agree = households.all_changes(before.households, (id, _, _) => tables_agree(after, id))
      and interviews.all_changes(before.interviews, (id, _, _) => tables_agree(after, id))
    checks.guard_rule("a household counts as interviewed just when it has answers", all_agree)
  }
}

fn protect_draws(before: State, after: State, edit tx: saved_state.Tx) {
  State { households, .. } = after

  same_draws = households.all_changes(before.households, (_, was, now) => keeps_draw(was, now))
  kept_draws = tx.keeps_rule("a draw is never changed or removed", same_draws)
  proved require kept_draws

  // Which visits came after a draw depends on its time.
  is_signed = households.all_changes(before.households, (_, was, now) => draws_truly(was, now, tx))
  kept_signing = tx.keeps_rule("a draw has the time and the name of whoever made it", is_signed)
  proved require kept_signing
}

fn protect_doors(before: State, after: State, edit tx: saved_state.Tx) {
  State { households, .. } = after

  // Requests name a household by its id, so one that's on its way could otherwise reach another
  // door.
  same_doors = households.all_changes(before.households, (_, was, now) => keeps_door(was, now))
  kept_doors = tx.keeps_rule("a household's id always stands for the same door", same_doors)
  proved require kept_doors

  // Otherwise its door could be added again, for a second draw.
  all_stay = households.all_changes(before.households, (_, was, now) => keeps_history(was, now))
  kept_history = tx.keeps_rule("a household that has a history is never removed", all_stay)
  proved require kept_history
}

fn limit_giving_up(before: State, after: State, edit tx: saved_state.Tx) {
  State { households, .. } = after

  is_tried = households.all_changes(before.households, (_, was, now) => keeps_trying(was, now))
  kept_trying = tx.keeps_rule("a household is unreachable only if it was tried enough", is_tried)
  proved require kept_trying
}

fn protect_visits(before: State, after: State, edit tx: saved_state.Tx) {
  State { households, .. } = after

  is_true = households.all_changes(before.households, (_, was, now) => logs_truly(was, now, tx))
  kept_truth =
    tx.keeps_rule("nobody logs a visit ahead of time, or in someone else's name", is_true)
  proved require kept_truth

  is_marked = households.all_changes(before.households, (_, was, now) => marks_truly(was, now))
  kept_marks = tx.keeps_rule("a visit is marked as since the draw just when it was", is_marked)
  proved require kept_marks
}

fn protect_closed_households(before: State, after: State, edit tx: saved_state.Tx) {
  State { households, .. } = after

  is_open = households.all_changes(before.households, (_, was, now) => works_while_open(was, now))
  kept_closed = tx.keeps_rule("a closed household gets no draw and no new visit", is_open)
  proved require kept_closed
}

fn protect_reports(before: State, after: State, edit tx: saved_state.Tx) {
  State { households, .. } = after

  is_agreed = households.all_changes(before.households, (_, was, now) => takes_two(was, now, tx))
  kept_agreement = tx.keeps_rule("not a home takes two accounts' word, and no draw", is_agreed)
  proved require kept_agreement

  // Otherwise one person could confirm a report that they'd made in another's name.
  is_true = households.all_changes(before.households, (_, was, now) => reports_truly(was, now, tx))
  kept_truth = tx.keeps_rule("reports are signed, made one at a time, and kept", is_true)
  proved require kept_truth

  is_ended = households.all_changes(before.households, (_, was, now) => ends_reports(was, now))
  kept_ending = tx.keeps_rule("a report waits only at an open household with no draw", is_ended)
  proved require kept_ending
}

fn protect_answers(before: State, after: State, edit tx: saved_state.Tx) {
  State { households, interviews, .. } = after

  right_resident = interviews.all_changes(before.interviews, (id, was, now) => {
    interview = inside(now) else return true
    was is none and inside(households.get(id))?.draw?.person() == interview.respondent
  })

  kept_resident =
    tx.keeps_rule("answers are from whoever was drawn, and aren't edited", right_resident)
  proved require kept_resident

  still_agree = households.all_changes(
    before.households,
    (id, _, _) => keeps_agreeing(before, after, id),
  ) and interviews.all_changes(before.interviews, (id, _, _) => keeps_agreeing(before, after, id))
  kept_agreeing = tx.keeps_rule("answers come and go with the status of interviewed", still_agree)
  proved require kept_agreeing

  is_willing = interviews.all_changes(before.interviews, (id, _, now) => {
    now is none or inside(before.households.get(id))?.status() != :declined
  })

  kept_refusals = tx.keeps_rule("a household that has declined gives no answers", is_willing)
  proved require kept_refusals
}

fn limit_volunteer(before: State, after: State, edit tx: saved_state.Tx) {
  State { names, areas, households, interviews } = after

  same_areas = areas.all_changes(before.areas, (_, _, _) => false)
  kept_areas = tx.keeps_rule("only a coordinator changes areas and teams", same_areas)
  proved require kept_areas

  only_own_name = names.all_changes(before.names, (id, _, _) => id == tx.user_id)
  kept_names = tx.keeps_rule("only a coordinator sets someone else's name", only_own_name)
  proved require kept_names

  only_team = households.all_changes(before.households, (_, was, now) => {
    [was?.owner, now?.owner].all(area => area is not some(id) or before.is_on_team(tx.user_id, id))
  })

  kept_teams = tx.keeps_rule("only its team or a coordinator changes a household", only_team)
  proved require kept_teams

  stays_shut = households.all_changes(before.households, (_, was, now) => keeps_outcome(was, now))
    and interviews.all_old_rows(before.interviews, _ => false)
  kept_shut =
    tx.keeps_rule("only a coordinator reopens a household, or erases its answers", stays_shut)
  proved require kept_shut

  // With the rows the other way round, the new visits are those that were taken back.
  only_own_visits = households.all_changes(before.households, (_, was, now) => {
    all_new_misses(now, was, miss => miss.logged.user_id == tx.user_id)
  })

  kept_visits =
    tx.keeps_rule("only whoever logged a visit, or a coordinator, takes it back", only_own_visits)
  proved require kept_visits
}

// A household's row is none before it's added, and after it's removed.
type Row = Private<Household>?

fn inside<T: Copy + Owned>(row: Private<T>?) -> T? {
  stored = try row
  stored.read(private_rows.read_as(stored.owner))
}

fn keeps_draw(was: Row, now: Row) -> Bool {
  draw = inside(was)?.draw else return true
  inside(now)?.draw == draw
}

fn keeps_door(was: Row, now: Row) -> Bool {
  home = inside(was) else return true
  now is none or inside(now)?.door() == home.door()
}

fn keeps_history(was: Row, now: Row) -> Bool {
  home = inside(was) else return true
  not home.has_history() or now is not none
}

// No household starts out given up on, and this lets none become so. It's put as a change because a
// proof begins from any rows at all, even ones that this program can't save. Those that an earlier
// release closed without the later visit still have to keep the other three.
fn keeps_trying(was: Row, now: Row) -> Bool {
  (not is_given_up_early(now) or is_given_up_early(was))
    and (not lacks_three_visits(now) or lacks_three_visits(was))
}

fn is_given_up_early(row: Row) -> Bool {
  inside(row) is some(home) and home.status() == :unreachable and not home.is_tried_enough()
}

fn lacks_three_visits(row: Row) -> Bool {
  inside(row) is some(home) and home.status() == :unreachable and not home.has_three_visits()
}

fn draws_truly(was: Row, now: Row, tx: saved_state.Tx) -> Bool {
  draw = inside(now)?.draw else return true
  inside(was)?.draw is not none or draw.made == Stamp { user_id: tx.user_id, at: tx.now }
}

fn misses_in(row: Row) -> List<Miss> { inside(row)?.misses else [] }

// A visit that's edited counts as one that's taken back, and another that's logged.
fn all_new_misses(was: Row, now: Row, is_right: fn(Miss) -> Bool) -> Bool {
  (earlier, misses) = (misses_in(was), misses_in(now))
  misses == earlier or misses.all(miss => earlier.has(miss) or is_right(miss))
}

fn logs_truly(was: Row, now: Row, tx: saved_state.Tx) -> Bool {
  stamp = Stamp { user_id: tx.user_id, at: tx.now }
  all_new_misses(was, now, miss => miss.slot.start() <= stamp.at and miss.logged == stamp)
}

// The draw has to be there as the visit is logged, and the visit's time can't have ended before it.
fn marks_truly(was: Row, now: Row) -> Bool {
  drawn_at = inside(now)?.draw?.made.at
  all_new_misses(was, now, miss => {
    miss.is_after_draw == (drawn_at is some(at) and at < miss.slot.end())
  })
}

fn works_while_open(was: Row, now: Row) -> Bool {
  home = inside(was) else return true
  home.status() == :open
    or (inside(now)?.draw == home.draw and loses_one_at_most(home.misses, misses_in(now)))
}

fn loses_one_at_most(earlier: [Miss], misses: [Miss]) -> Bool {
  if misses == earlier { return true }
  if misses.size != earlier.size - 1 { return false }
  for gone in 0..earlier.size {
    if misses[gone..] == earlier[gone + 1..] and misses[..gone] == earlier[..gone] { return true }
  }

  false
}

// One word is the report that was waiting, and the other is this change.
fn takes_two(was: Row, now: Row, tx: saved_state.Tx) -> Bool {
  home = inside(now) else return true
  if home.status() != :not_a_home or inside(was)?.status() == :not_a_home { return true }
  report = inside(was)?.waiting_report() else return false
  report.made.user_id != tx.user_id
    and home.status_changes.last()?.made == Stamp { user_id: tx.user_id, at: tx.now }
    and home.draw is none
}

fn reports_in(row: Row) -> List<Report> { inside(row)?.reports else [] }

// A change can end the report that's waiting, or add one if none is.
fn reports_truly(was: Row, now: Row, tx: saved_state.Tx) -> Bool {
  (earlier, reports) = (reports_in(was), reports_in(now))
  if reports == earlier { return true }
  latest = reports.last() else return false
  (others, stamp) = (reports[..reports.size - 1], Stamp { user_id: tx.user_id, at: tx.now })
  waiting = inside(was)?.waiting_report()
    else return others == earlier and latest == Report { finding: latest.finding, made: stamp }
  others == earlier[..earlier.size - 1]
    and (latest == Report { ..waiting, state: :settled }
      or latest == Report { ..waiting, state: :dismissed(stamp) })
}

// This is put as a change for the same reason as `keeps_trying`.
fn ends_reports(was: Row, now: Row) -> Bool { not has_stale_report(now) or has_stale_report(was) }

fn has_stale_report(row: Row) -> Bool {
  inside(row) is some(home)
    and home.waiting_report() is not none
    and (home.status() != :open or home.draw is not none)
}

// Someone who was unreachable may still turn up and be interviewed.
fn keeps_outcome(was: Row, now: Row) -> Bool {
  match (inside(was)?.status(), inside(now)?.status()) {
    (none, _) | (some(:open), _) | (some(:unreachable), some(:interviewed)) => true
    (old_status, new_status) => old_status == new_status
  }
}

// A row's owner decides which team may see it.
fn is_filed_by_area(row: Row) -> Bool { inside(row)?.area_id == row?.owner }

fn keeps_agreeing(before: State, after: State, id: Str) -> Bool {
  tables_agree(after, id) or not tables_agree(before, id)
}

fn tables_agree(db: State, id: Str) -> Bool {
  db.interviews.has(id) == (inside(db.households.get(id))?.status() == :interviewed)
}
