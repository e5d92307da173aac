// Closing a household without an interview, and opening it again.
import calls { Seen }
import server/backend { Staff, Tx, User }
import ../share/terms { Status }
import ./access
import ./household { Household, Stamp, StatusChange }
import ./state { State }

// What someone saw when they chose to close or reopen a household. `revision` stops a request that
// arrives late from closing one that has since been closed and reopened.
pub data Standing { id: Text, status: Status, revision: Int }

pub fn standing(id: Str, home: Household) -> Standing {
  Standing { id, status: home.status(), revision: home.status_changes.size }
}

pub fn set_status(edit db: State, tx: Tx, id: Str, take home: Household, status: Status) {
  home.status_changes.push(StatusChange { status, made: Stamp.of(tx) })
  home.booking = none
  home.end_report(:settled)

  // The rules' proofs need this, to see which changes can't be giving up.
  prove home.status() == status
  db.put_household(id, home)
}

export mutation close_unreachable(user: User, edit db: State, edit tx: Tx, seen: Seen<Standing>) {
  id = seen.value.id
  home = access.open_household(db, user, id)
  seen.check_unchanged(standing(id, home))
  check_tried_enough(home)
  set_status(edit db, tx, id, home, :unreachable)
}

fn check_tried_enough(home: Household) {
  // The rule would also hold if closing were always refused, so this says just when it isn't.
  claim succeeds == home.is_tried_enough()

  if not home.has_three_visits() {
    fail calls.invalid(
      "It needs missed visits on a morning, an evening and a weekend first, all on different dates."
    )
  }

  if home.needs_later_visit() {
    fail calls.invalid("It needs a missed visit on a later date than the draw first.")
  }
}

export mutation close_declined(user: User, edit db: State, edit tx: Tx, seen: Seen<Standing>) {
  id = seen.value.id
  home = access.open_household(db, user, id)
  seen.check_unchanged(standing(id, home))
  set_status(edit db, tx, id, home, :declined)
}

export mutation reopen(staff: Staff, edit db: State, edit tx: Tx, seen: Seen<Standing>) {
  id = seen.value.id
  home = access.household(db, User.of_staff(staff), id)
  seen.check_unchanged(standing(id, home))
  match home.status() {
    :open => fail calls.invalid("This household is already open.")
    :interviewed =>
      fail calls.invalid("This household has been interviewed, so it can't be reopened.")
    :declined | :unreachable | :not_a_home => set_status(edit db, tx, id, home, :open)
  }
}
