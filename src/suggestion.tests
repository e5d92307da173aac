import ../share/closing { SomeDay }
import ../share/slots { march, march_at }

test "a first visit is suggested for the next time that would count toward closing" {
  expect next_visit([], march_at(1, "10:00")) == march(1, :morning)
  expect next_visit([], march_at(1, "14:30")) == march(1, :evening)
  expect next_visit([], march_at(1, "21:30")) == march(2, :morning)
}

test "a missed morning leads to the next evening, and then to the weekend" {
  expect next_visit([march(1, :morning)], march_at(1, "10:00")) == march(2, :evening)
  expect next_visit([march(1, :morning), march(2, :evening)], march_at(2, "18:00"))
    == march(6, :afternoon)
}

test "a suggestion that nobody took up moves on" {
  expect next_visit([march(1, :morning)], march_at(17, "21:00")) == march(18, :evening)
}

test "once every kind of time has been tried, the least tried comes next" {
  var missed = [5, 6].flat_map(day => Part.all.map(part => march(day, part)))
  missed.push(march(8, :morning))
  expect next_visit(missed, march_at(8, "10:00")) == march(9, :afternoon)
}

test "three suggested visits are enough to close, whenever the first is made" {
  var missed = List<Slot>(), now = march_at(each(1..=7), each("07:00", "18:00", "23:00"))
  for _ in 0..3 {
    slot = next_visit(missed, now) else panic("nothing was suggested")
    missed.push(slot)
    now = slot.end()
  }

  expect closing.is_covered(missed)
}

test "there's always a suggestion, which is untried until all six kinds are used" (
  visits: List<(SomeDay, Part)>,
) {
  missed = visits[..min(visits.size, 9)].map(((day, part)) => march(day, part))
  kinds = Set.of(missed.map(slot => (slot.part, slot.date.day is 6 | 7 | 13 | 14)))
  next = next_visit(missed, march_at(14, "22:00")) else panic("nothing was suggested")
  expect kinds.size == 6 or not kinds.has((next.part, next.date.day is 20 | 21))
}

// The rule in NOTES.md, with days of March in place of dates. 5 March is a Friday.
fn plain_suggestion(missed: [(Int, Part)], today: Int) -> (Int, Part)? {
  var choices = List<((Int, Int, Int, Int), (Int, Part))>()
  for day in today..=today + 7 {
    for part in Part.all {
      // It's 2 in the afternoon.
      if (day == today and part is :morning) or missed.any(it => it.0 == day) { continue }
      alike = missed.count(it => it.1 == part and (it.0 % 7 is 6 | 0) == (day % 7 is 6 | 0))
      needs_met = most_needs_met(missed + [(day, part)])
      choices.push(
        ((min(alike, 1), -needs_met, alike, missed.count(it => it.1 == part)), (day, part))
      )
    }
  }

  choices.sorted_by(choice => choice.0).first()?.1
}

// Day 0 stands for a need that's left unmet.
fn most_needs_met(missed: [(Int, Part)]) -> Int {
  var most = 0
  for morning in missed.filter(it => it.1 is :morning).map(it => it.0) + [0] {
    for evening in missed.filter(it => it.1 is :evening).map(it => it.0) + [0] {
      for weekend in missed.filter(it => it.0 % 7 is 6 | 0).map(it => it.0) + [0] {
        most = max(most, Set.of([0, morning, evening, weekend]).size - 1)
      }
    }
  }

  most
}

test "the suggestion is the one that a plain search of the coming week finds" (
  visits: List<(SomeDay, Part)>,
  today: SomeDay,
) {
  missed = visits[..min(visits.size, 12)]
    .map(((day, part)) => (Int(day), part))
    .filter(it => it.0 <= today)
  expect next_visit(missed.map(((day, part)) => march(day, part)), march_at(today, "14:00"))
    == plain_suggestion(missed, today).map(((day, part)) => march(day, part))
}
