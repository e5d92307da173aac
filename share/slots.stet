// The times of visits. They go by Delhi's clock, wherever the server or a phone thinks that it is.
import time { Date }

// India has one time zone, and no summer time.
const delhi_offset = 330m

pub table Part | label: Str  | hours: Str  | starts: Duration | ends: Duration {
  morning      | "Morning"   | "6 to noon" | 6h               | 12h
  afternoon    | "Afternoon" | "noon to 5" | 12h              | 17h
  evening      | "Evening"   | "5 to 9"    | 17h              | 21h
}

// One part of one day, such as the evening of 3 March.
pub data Slot { date: Date, part: Part }

pub fn today(now: Moment) -> Date { time.date(now + delhi_offset) }

pub fn is_weekend(date: Date) -> Bool { date.weekday() >= 6 }

pub fn Slot.start(self) -> Moment { @date.start_of_day() + @part.starts - delhi_offset }
pub fn Slot.end(self) -> Moment { @date.start_of_day() + @part.ends - delhi_offset }

pub fn Slot.has_begun(self, now: Moment) -> Bool { @start() <= now }
pub fn Slot.is_over(self, now: Moment) -> Bool { @end() <= now }

// People keep much the same hours on every weekday, so a Monday morning is like a Tuesday morning.
pub fn Slot.is_like(self, other: Slot) -> Bool {
  @part == other.part and is_weekend(@date) == is_weekend(other.date)
}

// Returns the slot that began most recently. Through the night, that's still the evening before.
pub fn latest(now: Moment) -> Slot {
  date = today(now - Part.morning.starts)
  part = Part.all.last_where(it => Slot { date, part: it }.has_begun(now)) else :morning
  Slot { date, part }
}

// Returns today and the seven days after it.
pub fn coming_week(now: Moment) -> List<Date> { today(now).through(today(now + 24h * 7)) }
