// Taking down the answers of the person who was drawn.
import calls { Seen }
import server/backend { Staff, Tx, User }
import server/private_rows { Private }
import ../share/questions { Answers }
import ./access
import ./households { Note }
import ./outcomes { Standing }
import ./state { State }

pub data Response { answers: Answers, comment: Note = "" }

// `respondent` is whoever the volunteer says that they're speaking to.
export mutation save(
  user: User,
  edit db: State,
  edit tx: Tx,
  id: Text,
  respondent: Text,
  has_agreed: Bool,
  response: Response,
) {
  home = access.household(db, user, id)
  if not home.is_home() {
    fail calls.invalid("This household has been closed as not a home.")
  }

  draw = home.draw else fail calls.invalid("List the adults and draw one first.")
  if respondent != draw.person() {
    fail calls.invalid(
      "Only {draw.person()} can answer for this household. Log a missed visit, and come back for them."
    )
  }

  if not has_agreed {
    fail calls.invalid("{respondent} has to agree to take part.")
  }

  if db.interviews.has(id) {
    fail calls.invalid("{respondent} has already been interviewed, so these answers weren't saved.")
  }

  // Someone who was closed as unreachable may still turn up, but a no has to be respected.
  if home.status() == :declined {
    fail calls.invalid(
      "This household has declined. If they've changed their mind, ask a coordinator to reopen it."
    )
  }

  interview = state.Interview { respondent, answers: response.answers, comment: response.comment }
  db.interviews.insert(id, Private(home.area_id, interview))
  outcomes.set_status(edit db, tx, id, home, :interviewed)
}

export query response(staff: Staff, db: State, id: Text) -> Response? {
  interview = try access.interview(db, staff, id)
  Response { answers: interview.answers, comment: interview.comment }
}

// This is for someone who takes back their consent.
export mutation erase(staff: Staff, edit db: State, edit tx: Tx, seen: Seen<Standing>) {
  id = seen.value.id
  home = access.household(db, User.of_staff(staff), id)
  seen.check_unchanged(outcomes.standing(id, home))
  if not db.interviews.has(id) {
    fail calls.invalid("This household has no answers to erase.")
  }

  db.interviews.remove(id)
  outcomes.set_status(edit db, tx, id, home, :declined)
}
