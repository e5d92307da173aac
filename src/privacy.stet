// Proves that what a household answered makes no difference to what a volunteer is sent, even as a
// count, an order or a refusal. Nothing calls this code. Add to it each new export that takes a
// `User` and the State.
import calls { CallError, Edit, Seen }
import error
import time { Date }
import extra/data_table { Query }
import server/backend { Now, Tx, User }
import server/private_rows { Private }
import ../share/slots { Slot }
import ../share/terms { Finding, Reason }
import ./account { UserName }
import ./areas
import ./bookings
import ./directory
import ./doorstep
import ./households { Note, Place }
import ./interviews { Response }
import ./outcomes { Standing }
import ./plan
import ./reports { ReportId }
import ./state { Interview, State }
import ./visits

// The saved data, and other answers that one of its households might have given.
pub data Worlds { db: State, tx: Tx, household_id: Text, other_answers: Private<Interview> }

pub type Alike = ProofOnly<Bool>

// Its team may know that a household has answered, so this only replaces answers that are there.
fn Worlds.other_db(self) -> State {
  var other = copy @db
  if other.interviews.has(@household_id) { other.interviews.put(@household_id, @other_answers) }
  other
}

type Outcome<T> = replied(T) | refused(CallError) | failed(error.Error)

fn outcome<T>(call: fn() -> T fails CallError | error.Error) -> Outcome<T> {
  reply = call() catch e {
    match e {
      CallError(refusal) => return :refused(refusal)
      error.Error(failure) => return :failed(failure)
    }
  }

  :replied(reply)
}

fn Worlds.read_alike<T>(self, query: fn(State) -> T fails CallError | error.Error) -> Alike {
  other_db = @other_db()
  (first, second) = (outcome(() => query(@db)), outcome(() => query(other_db)))
  proof_only(identical(first, second))
}

// A write mustn't copy the answers to a table that a volunteer can read, either.
fn Worlds.write_alike<T>(
  self,
  mutation: fn(edit State, edit Tx) -> T fails CallError | error.Error,
) -> Alike {
  (first, db, _) = after_write(copy @db, copy @tx, mutation)
  (second, other_db, _) = after_write(@other_db(), copy @tx, mutation)
  State { names, areas: teams, households: homes, interviews: _ } = db
  proof_only(
    identical(first, second)
      and identical(names, other_db.names)
      and identical(teams, other_db.areas)
      and identical(homes, other_db.households)
  )
}

fn after_write<T>(
  take db: State,
  take tx: Tx,
  mutation: fn(edit State, edit Tx) -> T fails CallError | error.Error,
) -> (Outcome<T>, State, Tx) {
  reply = outcome(() => mutation(edit db, edit tx))
  (reply, db, tx)
}

// ## Every query that a volunteer may call

pub fn me(worlds: Worlds, user: User) -> Alike fails nothing {
  claim result

  worlds.read_alike(db => account.me(user, db))
}

pub fn my_areas(worlds: Worlds, user: User) -> Alike fails nothing {
  claim result

  worlds.read_alike(db => areas.mine(user, db))
}

pub fn show_doorstep(worlds: Worlds, user: User, now: Now, id: Text) -> Alike fails nothing {
  claim result

  worlds.read_alike(db => doorstep.show(user, db, now, id))
}

pub fn show_plan(worlds: Worlds, user: User, now: Now, area_name: Text, date: Date?) -> Alike
    fails nothing {
  claim result

  worlds.read_alike(db => plan.show(user, db, now, area_name, date))
}

pub fn list_households(worlds: Worlds, user: User, query: Query) -> Alike fails nothing {
  claim result

  worlds.read_alike(db => directory.list(user, db, query))
}

// ## Their mutations
// Drawing and adding many households are left to the tests in access.tests.

pub fn rename(worlds: Worlds, user: User, name: Edit<UserName>) -> Alike fails nothing {
  claim result

  worlds.write_alike((db, _) => account.rename(user, edit db, name))
}

pub fn add(worlds: Worlds, user: User, area_id: Text, place: Place) -> Alike fails nothing {
  claim result

  worlds.write_alike((db, tx) => households.add(user, edit db, edit tx, area_id, place))
}

pub fn correct(worlds: Worlds, user: User, id: Text, seen: Seen<Place>, place: Place) -> Alike
    fails nothing {
  claim result

  worlds.write_alike((db, tx) => households.correct(user, edit db, edit tx, id, seen, place))
}

pub fn remove(worlds: Worlds, user: User, id: Text, seen: Seen<Place>) -> Alike fails nothing {
  claim result

  worlds.write_alike((db, _) => households.remove(user, edit db, id, seen))
}

pub fn log_miss(
  worlds: Worlds,
  user: User,
  id: Text,
  slot: Slot,
  reason: Reason,
  note: Note,
) -> Alike fails nothing {
  claim result

  worlds.write_alike((db, tx) => visits.log_miss(user, edit db, edit tx, id, slot, reason, note))
}

pub fn take_back(worlds: Worlds, user: User, id: Text, miss_id: Text) -> Alike fails nothing {
  claim result

  worlds.write_alike((db, _) => visits.take_back(user, edit db, id, miss_id))
}

pub fn book(worlds: Worlds, user: User, id: Text, slot: Slot) -> Alike fails nothing {
  claim result

  worlds.write_alike((db, tx) => bookings.book(user, edit db, edit tx, id, slot))
}

pub fn cancel(worlds: Worlds, user: User, id: Text, booking_id: Text) -> Alike fails nothing {
  claim result

  worlds.write_alike((db, _) => bookings.cancel(user, edit db, id, booking_id))
}

pub fn close_unreachable(worlds: Worlds, user: User, seen: Seen<Standing>) -> Alike fails nothing {
  claim result

  worlds.write_alike((db, tx) => outcomes.close_unreachable(user, edit db, edit tx, seen))
}

pub fn close_declined(worlds: Worlds, user: User, seen: Seen<Standing>) -> Alike fails nothing {
  claim result

  worlds.write_alike((db, tx) => outcomes.close_declined(user, edit db, edit tx, seen))
}

pub fn report(worlds: Worlds, user: User, id: Text, finding: Finding) -> Alike fails nothing {
  claim result

  worlds.write_alike((db, tx) => reports.add(user, edit db, edit tx, id, finding))
}

pub fn confirm(worlds: Worlds, user: User, seen: Seen<ReportId>) -> Alike fails nothing {
  claim result

  worlds.write_alike((db, tx) => reports.confirm(user, edit db, edit tx, seen))
}

pub fn dismiss(worlds: Worlds, user: User, seen: Seen<ReportId>) -> Alike fails nothing {
  claim result

  worlds.write_alike((db, tx) => reports.dismiss(user, edit db, edit tx, seen))
}

pub fn save_interview(
  worlds: Worlds,
  user: User,
  id: Text,
  respondent: Text,
  has_agreed: Bool,
  response: Response,
) -> Alike fails nothing {
  claim result

  worlds.write_alike(
    (db, tx) => interviews.save(user, edit db, edit tx, id, respondent, has_agreed, response)
  )
}
