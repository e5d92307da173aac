// Choosing when to try a household again.
import time { Date }
import ../share/closing
import ../share/slots { Part, Slot }
import ./household { Household }

// Returns the best time in the coming week.
pub fn next_visit(home: Household, now: Moment) -> Slot? {
  spec tried = home.missed_slots()
  spec choices = free_slots(tried, now)
  claim (result is none) == choices.is_empty()
  claim if result is some(best) and any slot in choices { is_untried(slot, tried) } {
    is_untried(best, tried)
  }

  // Nobody is sent at a time that has passed, or on a date that has already been used.
  claim if result is some(best) {
    now < best.end() and every slot in tried { slot.date != best.date }
  }

  missed = home.missed_slots()
  free = free_slots(missed, now)
  untried = free.filter(slot => is_untried(slot, missed))
  drawn_on = home.drawn_on()
  if untried.is_empty() {
    best_of(free, missed, drawn_on)
  } else {
    best_of(untried, missed, drawn_on)
  }
}

fn free_slots(missed: [Slot], now: Moment) -> List<Slot> {
  week = slots.coming_week(now).flat_map(date => Part.all.map(part => Slot { date, part }))
  week.filter(slot => not slot.is_over(now) and missed.all(miss => miss.date != slot.date))
}

fn is_untried(slot: Slot, missed: [Slot]) -> Bool { not missed.any(miss => miss.is_like(slot)) }

// Prefers a time that would count toward closing, then the kind and the part of the day that have
// been tried least, and then the soonest.
fn best_of(choices: [Slot], missed: [Slot], drawn_on: Date?) -> Slot? {
  choices.min_by(
    slot => (
      closing.visits_left(missed + [slot], drawn_on),
      missed.count(miss => miss.is_like(slot)),
      missed.count(miss => miss.part == slot.part),
      slot.start(),
    )
  )
}
