// Doors that aren't homes. A locked home can look empty, so one person reports such a door, and
// another has to check it.
import calls { Seen }
import server/backend { Tx, User }
import ../share/terms { Finding }
import ./access
import ./account
import ./household { Household, Report, Stamp }
import ./outcomes
import ./state { State }

// Names the report that someone saw. A household's reports are numbered from 1, so a later one
// can't be taken for it, even if it says the same.
pub data ReportId { household_id: Text, number: Int }

pub fn latest_id(household_id: Str, home: Household) -> ReportId {
  ReportId { household_id, number: home.reports.size }
}

export mutation add(user: User, edit db: State, edit tx: Tx, id: Text, finding: Finding) {
  var home = access.open_household(db, user, id)
  check_has_no_draw(home)
  check_is_first(db, home)
  home.reports.push(Report { finding, made: Stamp.of(tx) })
  db.put_household(id, home)
}

fn check_has_no_draw(home: Household) {
  if home.draw is not none {
    fail calls.invalid("Someone has been drawn here, so it's a home.")
  }
}

fn check_is_first(db: State, home: Household) {
  first = home.waiting_report() else return
  name = account.name_of(db, first.made.user_id)
  fail calls.invalid("{name} has already reported this door as “{first.finding.label}”.")
}

export mutation confirm(user: User, edit db: State, edit tx: Tx, seen: Seen<ReportId>) {
  id = seen.value.household_id
  home = access.open_household(db, user, id)
  check_has_no_draw(home)
  if not access.may_confirm(user, report_seen(home, seen)) {
    fail calls.forbidden("You made this report, so someone else has to confirm it.")
  }

  outcomes.set_status(edit db, tx, id, home, :not_a_home)
}

export mutation dismiss(user: User, edit db: State, edit tx: Tx, seen: Seen<ReportId>) {
  id = seen.value.household_id
  var home = access.open_household(db, user, id)
  _ = report_seen(home, seen)
  home.end_report(:dismissed(Stamp.of(tx)))
  db.put_household(id, home)
}

fn report_seen(home: Household, seen: Seen<ReportId>) -> Report {
  report = home.waiting_report() else fail calls.invalid("That report no longer stands.")
  seen.check_unchanged(
    latest_id(seen.value.household_id, home),
    message: "That report no longer stands, and there's a newer one. Look at that first.",
  )
  report
}
