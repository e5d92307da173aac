// Proves just when a request is accepted, since a server that refused everything would keep all of
// the store's rules. Nothing calls this code. As claims on the mutations themselves, these would
// stop the rules' proofs from looking inside them.
import calls { CallError, Seen }
import error
import server/backend { Tx, User }
import ../share/closing
import ../share/slots { Slot }
import ../share/terms { Finding, Reason }
import ./access
import ./household { Household }
import ./households { AddressList, Note }
import ./interviews { Response }
import ./outcomes { Standing }
import ./reports { ReportId }
import ./roles
import ./state { Interview, State }
import ./visits

fn is_accepted(request: fn() fails CallError | error.Error) -> Bool {
  request() catch _ { return false }
  true
}

pub fn log_miss(
  user: User,
  edit db: State,
  edit tx: Tx,
  id: Text,
  slot: Slot,
  reason: Reason,
  note: Note,
) -> ProofOnly<Bool> fails nothing {
  claim result

  spec is_valid = access.within_reach(db, user, id) is some(home)
    and home.status() == :open
    and slot.start() <= tx.now
    and slot.date >= slots.today(home.added.at)
    and slot.date >= slots.today(tx.now - 24h * 7)
    and every miss in home.misses {
      miss.slot != slot
        or miss.is_after_draw != (home.draw is some(draw) and draw.made.at < slot.end())
    }

  is_saved = is_accepted(() => visits.log_miss(user, edit db, edit tx, id, slot, reason, note))
  proof_only(is_saved == is_valid)
}

pub fn take_back(user: User, edit db: State, id: Text, miss_id: Text) -> ProofOnly<Bool>
    fails nothing {
  claim result

  spec is_valid = access.within_reach(db, user, id) is some(home)
    and home.misses.find_where(miss => miss.id == miss_id) is some(position)
    and (home.misses[position].logged.user_id == user.id or roles.is_coordinator(user.role))
    and if home.status() == :unreachable { can_spare(home, position) }

  is_saved = is_accepted(() => visits.take_back(user, edit db, id, miss_id))
  proof_only(is_saved == is_valid)
}

// The other visits have a morning, an evening and a weekend. They also have one on a later date
// than any draw, unless an earlier release closed the household without that.
spec fn can_spare(home: Household, position: Int) -> Bool {
  others = home.misses[..position] + home.misses[position + 1..]
  closing.is_covered(others.map(miss => miss.slot))
    and if home.draw is some(draw) and home.is_tried_enough() {
      any miss in others { draw.made.at < miss.slot.date.start_of_day() - 5h - 30m }
    }
}

// That visit goes, and nothing else that's saved changes: no other visit, draw, status or answer.
pub fn take_back_alone(user: User, edit db: State, id: Text, miss_id: Text) -> ProofOnly<Bool>
    fails nothing {
  claim result

  spec before = db
  visits.take_back(user, edit db, id, miss_id) catch _ { return proof_only(true) }
  proof_only(
    before.saved_household(id) is some(was)
      and db.saved_household(id) is some(home)
      and was.misses.find_where(miss => miss.id == miss_id) is some(position)
      and home.misses == was.misses[..position] + was.misses[position + 1..]
      and identical(home, Household { ..was, misses: home.misses })
      and identical(db, State { ..before, households: db.households })
      and every other: Text {
        other == id or identical(db.households.row(other), before.households.row(other))
      }
  )
}

pub fn close_unreachable(
  user: User,
  edit db: State,
  edit tx: Tx,
  seen: Seen<Standing>,
) -> ProofOnly<Bool> fails nothing {
  claim result

  id = seen.value.id
  spec is_valid = access.within_reach(db, user, id) is some(home)
    and home.status() == :open
    and outcomes.standing(id, home) == seen.value
    and home.is_tried_enough()

  is_saved = is_accepted(() => outcomes.close_unreachable(user, edit db, edit tx, seen))
  proof_only(is_saved == is_valid)
}

pub fn report(
  user: User,
  edit db: State,
  edit tx: Tx,
  id: Text,
  finding: Finding,
) -> ProofOnly<Bool> fails nothing {
  claim result

  spec is_valid = access.within_reach(db, user, id) is some(home)
    and home.status() == :open
    and home.draw is none
    and home.waiting_report() is none

  is_saved = is_accepted(() => reports.add(user, edit db, edit tx, id, finding))
  proof_only(
    is_saved == is_valid
      and if is_saved { db.saved_household(id)?.waiting_report()?.finding == finding }
  )
}

// The report that `seen` names, if it's still waiting and the user may work on its household.
spec fn report_named(db: State, user: User, seen: ReportId) -> household.Report? {
  home = try access.within_reach(db, user, seen.household_id)
  if home.status() == :open and home.reports.size == seen.number {
    home.waiting_report()
  } else {
    none
  }
}

pub fn confirm(user: User, edit db: State, edit tx: Tx, seen: Seen<ReportId>) -> ProofOnly<Bool>
    fails nothing {
  claim result

  id = seen.value.household_id
  spec is_valid = report_named(db, user, seen.value) is some(named)
    and named.made.user_id != user.id
    and db.saved_household(id)?.draw is none

  is_saved = is_accepted(() => reports.confirm(user, edit db, edit tx, seen))
  proof_only(
    is_saved == is_valid and if is_saved { db.saved_household(id)?.status() == :not_a_home }
  )
}

pub fn dismiss(user: User, edit db: State, edit tx: Tx, seen: Seen<ReportId>) -> ProofOnly<Bool>
    fails nothing {
  claim result

  spec is_valid = report_named(db, user, seen.value) is not none

  is_saved = is_accepted(() => reports.dismiss(user, edit db, edit tx, seen))
  proof_only(
    is_saved == is_valid
      and if is_saved {
        db.saved_household(seen.value.household_id) is some(home)
          and home.status() == :open
          and home.waiting_report() is none
      }
  )
}

pub fn save_interview(
  user: User,
  edit db: State,
  edit tx: Tx,
  id: Text,
  respondent: Text,
  has_agreed: Bool,
  response: Response,
) -> ProofOnly<Bool> fails nothing {
  claim result

  spec is_valid = access.within_reach(db, user, id) is some(home)
    and home.draw?.person() == respondent
    and has_agreed
    and home.status() is not :declined | :not_a_home
    and db.interviews.row(id) is none

  sent = Interview { respondent, answers: response.answers, comment: response.comment }

  // This goes by the time of this saving, even if earlier answers were erased.
  spec is_return = db.saved_household(id) is some(was)
    and (was.misses.size > 0 or (was.draw is some(draw) and tx.now - draw.made.at >= 60m))

  is_saved =
    is_accepted(() => interviews.save(user, edit db, edit tx, id, respondent, has_agreed, response))
  proof_only(
    is_saved == is_valid
      and if is_saved {
        db.saved_interview(id) == sent and db.saved_household(id)?.took_return_visit() == is_return
      }
  )
}

// No line goes missing: those that aren't blank are as many as the new households and the lines
// that are listed as left out.
pub fn add_many(
  user: User,
  edit db: State,
  edit tx: Tx,
  area_id: Text,
  addresses: AddressList,
) -> ProofOnly<Bool> fails nothing {
  claim result

  size_before = db.households.size()
  pasted = households.add_many(user, edit db, edit tx, area_id, addresses) catch _ {
    return proof_only(true)
  }

  proof_only(
    db.households.size() == size_before + pasted.added_count
      and pasted.added_count + pasted.left_out.size
        == addresses.lines().count(line => not line.is_blank())
  )
}
