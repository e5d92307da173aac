import ../share/closing { SomeDay }
import ../share/slots { march, march_at }
import ./household { Draw, Miss, Stamp }

fn missed_at(missed: [Slot], drawn_at: Moment? = none) -> Household {
  stamp = Stamp { user_id: "asha", at: Moment.epoch() }
  Household {
    area_id: "okhla",
    address: "B-14",
    added: stamp,
    draw: drawn_at.map(at => Draw { adults: ["Dadi"], position: 0, made: Stamp { ..stamp, at } }),
    misses: missed.map(slot => Miss {
      id: slot.text(),
      slot,
      reason: :no_answer,
      note: "",
      is_after_draw: drawn_at is some(at) and at < slot.end(),
      logged: stamp,
    }),
  }
}

test "a first visit is suggested for the next time that would count toward closing" {
  expect next_visit(missed_at([]), march_at(1, "10:00")) == march(1, :morning)
  expect next_visit(missed_at([]), march_at(1, "14:30")) == march(1, :evening)
  expect next_visit(missed_at([]), march_at(1, "21:30")) == march(2, :morning)
}

test "a missed morning leads to the next evening, and then to the weekend" {
  expect next_visit(missed_at([march(1, :morning)]), march_at(1, "10:00")) == march(2, :evening)
  expect next_visit(missed_at([march(1, :morning), march(2, :evening)]), march_at(2, "18:00"))
    == march(6, :afternoon)
}

test "a suggestion that nobody took up moves on" {
  expect next_visit(missed_at([march(1, :morning)]), march_at(17, "21:00")) == march(18, :evening)
}

test "once every kind of time has been tried, the least tried comes next" {
  var missed = [5, 6].flat_map(day => Part.all.map(part => march(day, part)))
  missed.push(march(8, :morning))
  expect next_visit(missed_at(missed), march_at(8, "10:00")) == march(9, :afternoon)
}

test "three suggested visits are enough to close, whenever the first is made" {
  var missed = List<Slot>(), now = march_at(each(1..=7), each("07:00", "18:00", "23:00"))
  for _ in 0..3 {
    slot = next_visit(missed_at(missed), now) else panic("nothing was suggested")
    missed.push(slot)
    now = slot.end()
  }

  expect closing.is_covered(missed)
}

test "there's always a suggestion, which is untried until all six kinds are used" (
  visits: List<(SomeDay, Part)>,
) {
  missed = visits[..min(visits.size, 9)].map(((day, part)) => march(day, part))
  kinds = Set.of(missed.map(slot => (slot.part, slot.date.day is 6 | 7 | 13 | 14)))
  next = next_visit(missed_at(missed), march_at(14, "22:00")) else panic("nothing was suggested")
  expect kinds.size == 6 or not kinds.has((next.part, next.date.day is 20 | 21))
}

// The rule in NOTES.md, with days of March in place of dates. 5 March is a Friday.
fn plain_suggestion(missed: [(Int, Part)], drawn_on: Int?, today: Int) -> (Int, Part)? {
  var choices = List<((Int, Int, Int, Int), (Int, Part))>()
  for day in today..=today + 7 {
    for part in Part.all {
      // It's 2 in the afternoon.
      if (day == today and part is :morning) or missed.any(it => it.0 == day) { continue }
      alike = missed.count(it => it.1 == part and (it.0 % 7 is 6 | 0) == (day % 7 is 6 | 0))
      visits = missed + [(day, part)]
      var left = 3 - most_needs_met(visits)
      if left == 0 and drawn_on is some(drawn) and visits.all(it => it.0 <= drawn) { left = 1 }
      choices.push(((min(alike, 1), left, alike, missed.count(it => it.1 == part)), (day, part)))
    }
  }

  choices.sorted_by(choice => choice.0).first()?.1
}

// Day 0 stands for a need that's left unmet.
fn most_needs_met(missed: [(Int, Part)]) -> Int {
  var most = 0
  for morning in missed.filter(it => it.1 is :morning).map(it => it.0) + [0] {
    for evening in missed.filter(it => it.1 is :evening).map(it => it.0) + [0] {
      for weekend in missed.filter(it => it.0 % 7 is 6 | 0).map(it => it.0) + [0] {
        most = max(most, Set.of([0, morning, evening, weekend]).size - 1)
      }
    }
  }

  most
}

test "the suggestion is the one that a plain search of the coming week finds" (
  visits: List<(SomeDay, Part)>,
  today: SomeDay,
) {
  missed = visits[..min(visits.size, 12)]
    .map(((day, part)) => (Int(day), part))
    .filter(it => it.0 <= today)
  draws: [Int?] = [none, Int(today) - 1, Int(today)]
  for drawn_on in draws {
    home = missed_at(
      missed.map(((day, part)) => march(day, part)),
      drawn_on.map(day => march_at(day, "10:00")),
    )
    expect next_visit(home, march_at(today, "14:00"))
      == plain_suggestion(missed, drawn_on, today).map(((day, part)) => march(day, part))
  }
}

// Asks the closing rule itself how many more visits it would take, so this also notices a need
// that's added there later.
fn fewest_to_close(missed: [Slot], drawn_at: Moment) -> Int {
  var plans: List<List<Slot>> = [[]]
  for slot in [march(24, :morning), march(25, :evening), march(27, :afternoon)] {
    plans += plans.map(plan => plan + [slot])
  }

  enough = plans.filter(plan => missed_at(missed + plan, drawn_at).is_tried_enough())
  enough.map(plan => plan.size).min() else panic("no visits are enough")
}

test "nobody is sent on a wasted trip, while another untried time would bring closing nearer" (
  visits: List<(SomeDay, Part)>,
  drawn_on: SomeDay,
) {
  // In UTC, the first of these is on the day before.
  for clock in ["00:30", "10:00", "18:00"] {
    now = march_at(drawn_on, clock)
    missed = visits[..min(visits.size, 6)]
      .map(((day, part)) => march(day, part))
      .filter(slot => slot.has_begun(now))
    suggested = next_visit(missed_at(missed, now), now) else panic("nothing was suggested")
    left = fewest_to_close(missed + [suggested], now)
    untried = free_slots(missed, now).filter(slot => is_untried(slot, missed))
    expect untried.filter(slot => fewest_to_close(missed + [slot], now) < left) == []
  }
}
