// All that a volunteer sees of one household. It never has the answers.
import time { Date }
import server/backend { Now, User }
import ../share/slots { Slot }
import ../share/terms { Finding, Reason, Status }
import ./access
import ./account
import ./bookings { NextVisit }
import ./household { Miss, Report, Stamp }
import ./households { Place }
import ./outcomes { Standing }
import ./reports { ReportId }
import ./state { State }
import ./visits

// A Stamp, with a name in place of the user's id.
pub data Signature { name: Text, at: Moment }

pub data Drawn { adults: List<Text>, person: Text, made: Signature }

pub data Missed {
  key id: Text,
  slot: Slot,
  reason: Reason,
  note: Text,
  is_after_draw: Bool,
  logged: Signature,
  may_take_back: Bool,
}

pub data Changed { status: Status, made: Signature }

pub data Reported { finding: Finding, made: Signature, dismissed: Signature? }

// The report that's to be checked.
pub data Waiting { finding: Finding, made: Signature, may_confirm: Bool }

pub data Doorstep {
  id: Text,
  area_name: Text,
  place: Place,
  // This is `has_history`. Under a new name, tabs that are open during an upgrade would be refused.
  is_visited: Bool,
  added: Signature,
  drawn: Drawn?,
  misses: List<Missed>,
  standing: Standing,
  status_changes: List<Changed>,
  reports: List<Reported>,
  latest_report: ReportId,
  waiting: Waiting?,
  needs_later_visit: Bool,
  is_tried_enough: Bool,
  next: NextVisit?,
  today: Date,
  latest_slot: Slot,
  loggable_dates: List<Date>,
  bookable_dates: List<Date>,
}

export query show(user: User, db: State, now: Now, id: Text) -> Doorstep {
  home = access.household(db, user, id)
  Doorstep {
    id,
    area_name: access.area(db, user, home.area_id).name,
    place: households.place_of(home),
    is_visited: home.has_history(),
    added: signature(db, home.added),
    drawn: home.draw.map(draw => Drawn {
      adults: draw.adults.map(name => Text(name)),
      person: draw.person(),
      made: signature(db, draw.made),
    }),
    misses: home.misses.map(miss => missed(db, user, miss)),
    standing: outcomes.standing(id, home),
    status_changes: home.status_changes.map(it => Changed {
      status: it.status,
      made: signature(db, it.made),
    }),
    reports: home.reports.map(report => reported(db, report)),
    latest_report: reports.latest_id(id, home),
    waiting: home.waiting_report().map(report => Waiting {
      finding: report.finding,
      made: signature(db, report.made),
      may_confirm: access.may_confirm(user, report),
    }),
    needs_later_visit: home.needs_later_visit(),
    is_tried_enough: home.is_tried_enough(),
    next: bookings.next_visit(db, user, home, now),
    today: slots.today(now),
    latest_slot: slots.latest(now),
    loggable_dates: visits.loggable_dates(home, now),
    bookable_dates: bookings.bookable_dates(now),
  }
}

fn missed(db: State, user: User, miss: Miss) -> Missed {
  Miss { id, slot, reason, note, is_after_draw, logged } = miss
  may_take_back = access.may_take_back(user, miss)
  Missed { id, slot, reason, note, is_after_draw, logged: signature(db, logged), may_take_back }
}

fn reported(db: State, report: Report) -> Reported {
  dismissed = if report.state is :dismissed(stamp) { some(signature(db, stamp)) } else { none }
  Reported { finding: report.finding, made: signature(db, report.made), dismissed }
}

fn signature(db: State, stamp: Stamp) -> Signature {
  Signature { name: account.name_of(db, stamp.user_id), at: stamp.at }
}
