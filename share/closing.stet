// When a household has been tried enough to be closed as unreachable.
import time
import ./slots { Slot, is_weekend }

// The three missed visits that closing takes.
pub table Need | label: Str {
  morning      | "A morning"
  evening      | "An evening"
  weekend      | "A weekend"
}

fn Need.is_met_by(self, slot: Slot) -> Bool {
  match self {
    :morning => slot.part is :morning
    :evening => slot.part is :evening
    :weekend => is_weekend(slot.date)
  }
}

// Returns whether these times include a morning, an evening and a weekend, on three different
// dates.
pub fn is_covered(missed: [Slot]) -> Bool {
  claim result == any a in missed {
    any b in missed {
      any c in missed {
        a.part == :morning
          and b.part == :evening
          and (c.date.weekday() == 6 or c.date.weekday() == 7)
          and a.date != b.date
          and a.date != c.date
          and b.date != c.date
      }
    }
  }

  missed.any(morning => {
    Need.morning.is_met_by(morning) and missed.any(evening => {
      Need.evening.is_met_by(evening) and evening.date != morning.date and missed.any(weekend => {
        Need.weekend.is_met_by(weekend)
          and weekend.date != morning.date
          and weekend.date != evening.date
      })
    })
  })
}

// Nobody is given up on for being away for two days, however often their door was tried.
pub proof fn two_days_are_never_enough(missed: [Slot], first: time.Date, second: time.Date) {
  claim if every slot in missed { slot.date == first or slot.date == second } {
    not is_covered(missed)
  }
}

// Nor is anyone whose door was tried only from Monday to Friday, when they may be at work.
pub proof fn weekdays_are_never_enough(missed: [Slot]) {
  claim if every slot in missed { slot.date.weekday() <= 5 } { not is_covered(missed) }
}

// Someone has to go back for whoever is drawn, however often the door was tried up to that date.
pub fn needs_later_visit(missed: [Slot], drawn_on: time.Date?) -> Bool {
  drawn_on is some(date) and not missed.any(slot => slot.date > date)
}

// Returns how many more visits closing would take. The one on a later date than the draw can be the
// morning, the evening or the weekend as well.
pub fn visits_left(missed: [Slot], drawn_on: time.Date?) -> Int {
  unmet = Need.all.size - count_met(checklist(missed))
  if needs_later_visit(missed, drawn_on) { max(unmet, 1) } else { unmet }
}

// A need, and the visit that's counted for it.
pub data Tick { key need: Need, visit: Slot? }

// Shares the visits among the needs so that as many as possible are met. This is what volunteers
// are shown, and `is_covered` is what decides.
pub fn checklist(missed: [Slot]) -> List<Tick> {
  (evenings, weekends) = (ways_to_meet(:evening, missed), ways_to_meet(:weekend, missed))
  var best = Need.all.map(need => Tick { need, visit: none })
  for morning in ways_to_meet(:morning, missed) {
    for evening in evenings {
      if shares_date(morning, evening) { continue }
      for weekend in weekends {
        if shares_date(weekend, morning) or shares_date(weekend, evening) { continue }
        if count_met([morning, evening, weekend]) > count_met(best) {
          best = [morning, evening, weekend]
        }
      }
    }
  }

  best
}

pub fn count_met(ticks: [Tick]) -> Int { ticks.count(tick => tick.visit is not none) }

fn shares_date(a: Tick, b: Tick) -> Bool { a.visit is some(slot) and b.visit?.date == slot.date }

// The other needs can take only two dates, so three to choose from are enough. The last way is to
// leave the need unmet.
fn ways_to_meet(need: Need, missed: [Slot]) -> List<Tick> {
  var ways = List<Tick>()
  for slot in missed {
    way = Tick { need, visit: slot }
    if ways.size < 3 and need.is_met_by(slot) and not ways.any(other => shares_date(other, way)) {
      ways.push(way)
    }
  }

  ways.push(Tick { need, visit: none })
  ways
}
