// March 2027 begins on a Monday, so its first weekend is the 6th and the 7th.
pub fn march(day: Int, part: Part) -> Slot {
  Slot { date: Date.of(2027, 3, day) else panic("March has no such day"), part }
}

// Returns the moment at which Delhi's clocks show a time such as "17:00".
pub fn march_at(day: Int, clock: Str) -> Moment {
  time.parse("2027-03-{day.zero_pad(2)}T{clock}:00+05:30") else panic("that isn't a time")
}

test "the parts of the day follow Delhi's clock" {
  expect latest(march_at(2, "00:30")) == march(1, :evening)
  expect latest(march_at(2, "05:59")) == march(1, :evening)
  expect latest(march_at(2, "06:00")) == march(2, :morning)
  expect latest(march_at(2, "11:59")) == march(2, :morning)
  expect latest(march_at(2, "12:00")) == march(2, :afternoon)
  expect latest(march_at(2, "16:59")) == march(2, :afternoon)
  expect latest(march_at(2, "17:00")) == march(2, :evening)
  expect not march(2, :evening).is_over(march_at(2, "20:59"))
  expect march(2, :evening).is_over(march_at(2, "21:00"))
}

test "the date changes at midnight in Delhi" {
  expect today(march_at(5, "23:59")).day == 5 and today(march_at(6, "00:00")).day == 6
}

test "the weekend is Saturday and Sunday" {
  week = coming_week(march_at(1, "10:00"))
  expect week.size == 8 and week.filter(is_weekend).map(date => date.day) == [6, 7]
}
