import ./slots { Part, march }

test "a morning, an evening and a weekend on three dates are enough, in any order" {
  expect is_covered([march(1, :morning), march(2, :evening), march(6, :afternoon)])
  expect is_covered([march(7, :evening), march(6, :morning), march(3, :morning)])
}

test "each of the three is needed" {
  expect not is_covered([])
  expect not is_covered([march(1, :afternoon), march(2, :evening), march(6, :afternoon)])
  expect not is_covered([march(1, :morning), march(2, :afternoon), march(6, :afternoon)])
  expect not is_covered([march(1, :morning), march(2, :evening), march(5, :evening)])
}

test "no visit and no date counts twice" {
  expect not is_covered([march(6, :morning), march(2, :evening), march(3, :afternoon)])
  expect not is_covered([
    march(1, :morning), march(1, :evening), march(6, :afternoon), march(7, :afternoon),
  ])
}

test "a Saturday morning moves to the weekend once there's another morning" {
  expect checklist([march(6, :morning)]).map(tick => tick.visit) == [march(6, :morning), none, none]
  expect checklist([march(6, :morning), march(8, :morning)]).map(tick => tick.visit)
    == [march(8, :morning), none, march(6, :morning)]
}

// These days have two weekends, and are few enough that visits often share a date.
pub type SomeDay = Int where 5 <= it <= 14

test "the checklist is full just when closing is allowed" (visits: List<(SomeDay, Part)>) {
  missed = visits.map(((day, part)) => march(day, part))
  for count in 0..=min(missed.size, 12) {
    ticks = checklist(missed[..count])
    expect (count_met(ticks) == 3) == is_covered(missed[..count])
    counted = ticks.filter_map(tick => tick.visit)
    expect counted.all(slot => missed[..count].has(slot))
    expect Set.of(counted.map(slot => slot.date)).size == counted.size
  }
}
