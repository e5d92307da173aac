// Booking a return visit, so that two volunteers don't make the same trip.
import calls
import time { Date }
import server/backend { Tx, User }
import ../share/slots { Slot }
import ./access
import ./account
import ./household { Booking, Household }
import ./state { State }
import ./suggestion

const max_days_ahead = 30

pub data Booked { id: Text, name: Text, is_mine: Bool }

// Unless it's booked, the slot is only a suggestion.
pub data NextVisit { slot: Slot, booked: Booked? = none }

pub fn next_visit(db: State, user: User, home: Household, now: Moment) -> NextVisit? {
  if home.status() != :open { return none }
  Booking { id, slot, user_id } = home.booking_at(now)
    else return NextVisit { slot: try suggestion.next_visit(home, now) }
  NextVisit {
    slot,
    booked: Booked { id, name: account.name_of(db, user_id), is_mine: user_id == user.id },
  }
}

fn last_date(now: Moment) -> Date { slots.today(now + 24h * max_days_ahead) }

pub fn bookable_dates(now: Moment) -> List<Date> { slots.today(now).through(last_date(now)) }

// Returns the booking's id.
export mutation book(user: User, edit db: State, edit tx: Tx, id: Text, slot: Slot) -> Text {
  var home = access.open_household(db, user, id)
  check_time(slot, tx.now)
  check_is_free(db, home, tx.now)
  booking_id = tx.new_id()
  home.booking = Booking { id: booking_id, slot, user_id: tx.user_id }
  db.put_household(id, home)
  booking_id
}

fn check_time(slot: Slot, now: Moment) {
  if slot.is_over(now) { fail calls.invalid("That {slot.part.name} is already over.") }
  if slot.date > last_date(now) {
    fail calls.invalid("A visit can be booked up to {max_days_ahead} days ahead.")
  }
}

fn check_is_free(db: State, home: Household, now: Moment) {
  booking = home.booking_at(now) else return
  fail calls.invalid(
    "{account.name_of(db, booking.user_id)} is already going on {booking.slot.text()}."
  )
}

// This names the booking, so that a screen that's out of date can't cancel a newer one.
export mutation cancel(user: User, edit db: State, id: Text, booking_id: Text) {
  var home = access.open_household(db, user, id)
  if home.booking?.id != booking_id {
    fail calls.invalid("That booking has already been kept or cancelled.")
  }

  home.booking = none
  db.put_household(id, home)
}
