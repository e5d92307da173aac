// Logging the visits that were missed.
import calls
import time { Date }
import server/backend { Tx, User }
import ../share/slots { Slot }
import ../share/terms { Reason }
import ./access
import ./account
import ./household { Household, Miss, Stamp }
import ./households { Note }
import ./state { State }

// A lane may have no signal, so a visit can be logged later.
const max_days_late = 7

pub fn loggable_dates(home: Household, now: Moment) -> List<Date> {
  slots.today(max(home.added.at, now - 24h * max_days_late)).through(slots.today(now))
}

export mutation log_miss(
  user: User,
  edit db: State,
  edit tx: Tx,
  id: Text,
  slot: Slot,
  reason: Reason,
  note: Note,
) {
  var home = access.open_household(db, user, id)
  check_time(home, slot, tx.now)
  miss = Miss {
    id: tx.new_id(),
    slot,
    reason,
    note,
    is_after_draw: is_after_draw(home, slot),
    logged: Stamp.of(tx),
  }

  check_is_new(db, home, miss)
  spec earlier = home.misses
  spec added = miss
  home.misses = in_order(home.misses + [miss])

  // The rules' proofs need this, to see that only one visit is new.
  prove every it in home.misses { earlier.has(it) or it == added }
  if home.booking?.slot == slot { home.booking = none }
  db.put_household(id, home)
}

fn in_order(misses: [Miss]) -> List<Miss> { misses.sorted_by(miss => miss.slot.start()) }

// A visit that's logged late may have come before a draw that has been made since.
fn is_after_draw(home: Household, slot: Slot) -> Bool {
  home.draw is some(draw) and not slot.is_over(draw.made.at)
}

fn check_is_new(db: State, home: Household, miss: Miss) {
  same = home.misses.first_where(
    it => it.slot == miss.slot and it.is_after_draw == miss.is_after_draw
  ) else return
  name = account.name_of(db, same.logged.user_id)
  fail calls.invalid("{name} has already logged a visit for {miss.slot.text()}.")
}

fn check_time(home: Household, slot: Slot, now: Moment) {
  if not slot.has_begun(now) {
    fail calls.invalid("That {slot.part.name} hasn't begun yet. Log a visit after you've made it.")
  }

  if slot.date < slots.today(home.added.at) {
    fail calls.invalid("That's before this household was added.")
  }

  if slot.date < slots.today(now - 24h * max_days_late) {
    fail calls.invalid("A visit has to be logged within {max_days_late} days.")
  }
}

export mutation take_back(user: User, edit db: State, id: Text, miss_id: Text) {
  was = access.household(db, user, id)
  position = was.misses.find_where(miss => miss.id == miss_id)
    else fail calls.not_found("That visit has already been taken back.")
  if not access.may_take_back(user, was.misses[position]) {
    fail calls.forbidden("Only whoever logged a visit, or a coordinator, can take it back.")
  }

  var home = copy was
  _ = home.misses.remove(position)
  if was.status() == :unreachable { check_still_tried_enough(was, home) }
  db.put_household(id, home)
}

// An unreachable household keeps the visits that closing it needs. One that an earlier release
// closed, with none on a later date than its draw, has only the other three to keep.
fn check_still_tried_enough(was: Household, home: Household) {
  claim succeeds
    == (home.has_three_visits() and (home.is_tried_enough() or not was.is_tried_enough()))

  if home.is_tried_enough() { return }
  if home.has_three_visits() and not was.is_tried_enough() { return }
  fail calls.invalid(
    "Without that visit, this household couldn't be closed as unreachable. A coordinator has to reopen it first."
  )
}
