// The return visits that are due, by day.
import time { Date }
import server/backend { Now, User }
import ../share/slots
import ./access { Listed }
import ./bookings { NextVisit }
import ./directory { Summary }
import ./state { State }

// `note` is the latest that a volunteer left with a missed visit.
pub data Stop { home: Summary, next: NextVisit, note: Text }

pub data Day { date: Date, stop_count: Int }

pub data Plan {
  today: Date,
  days: List<Day>,
  shown_date: Date,
  stops: List<Stop>,  // These are the ones on `shown_date`.
  mine: List<Stop>,   // These are the user's own bookings, on any date.
  not_visited_count: Int,
  tried_enough_count: Int,
  to_be_checked_count: Int,
}

// An empty `area_name` is for all of the user's areas. With no date, or one that has passed, this
// shows the first day that has any stops.
export query show(user: User, db: State, now: Now, area_name: Text, date: Date?) -> Plan {
  today = slots.today(now)
  homes = access.households(db, user, area_name)
  var stops = homes.filter_map(listed => stop_for(db, user, listed, now))
  stops.sort_by(stop => (stop.next.slot.start(), directory.walking_order(stop.home)))
  shown_date = if date is some(asked) and asked >= today {
    asked
  } else {
    stops.first()?.next.slot.date else today
  }

  Plan {
    today,
    days: days_for(stops, now),
    shown_date,
    stops: stops.filter(stop => stop.next.slot.date == shown_date),
    mine: stops.filter(stop => stop.next.booked?.is_mine == true),
    not_visited_count: homes.count(it => it.home.stage() == :not_visited),
    tried_enough_count: homes.count(it => it.home.stage() == :tried_enough),
    to_be_checked_count: homes.count(it => it.home.stage() == :to_be_checked),
  }
}

// Any time will do for a first visit, so that's only in the plan if someone has booked it.
fn stop_for(db: State, user: User, listed: Listed, now: Moment) -> Stop? {
  home = listed.home
  if home.stage() == :not_visited and home.booking_at(now) is none { return none }
  next = try bookings.next_visit(db, user, home, now)
  note = home.misses.last_where(miss => not miss.note.is_blank())?.note else ""
  Stop { home: directory.summary(listed), next, note }
}

// Returns the coming week, and any later day that has a booking. The stops are in order of time.
fn days_for(stops: [Stop], now: Moment) -> List<Day> {
  var counts = Map.of(slots.coming_week(now), date => (date, 0))
  for stop in stops { counts.get_or_insert(stop.next.slot.date, 0) += 1 }
  counts.map((date, stop_count) => Day { date, stop_count })
}
