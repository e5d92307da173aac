// The times of visits. They go by Delhi's clock, wherever the server or a phone thinks that it is.
import time { Date }
import zone

// India has one time zone, and no summer time.
const delhi_offset = 330m

pub table Part | label: Str  | hours: Str  | starts: Duration | ends: Duration {
  morning      | "Morning"   | "6 to noon" | 6h               | 12h
  afternoon    | "Afternoon" | "noon to 5" | 12h              | 17h
  evening      | "Evening"   | "5 to 9"    | 17h              | 21h
}

// One part of one day, such as the evening of 3 March.
pub data Slot { date: Date, part: Part }

pub fn today(now: Moment) -> Date { time.date(now + delhi_offset) }

pub fn is_weekend(date: Date) -> Bool { date.weekday() >= 6 }

pub fn Slot.start(self) -> Moment { @date.start_of_day() + @part.starts - delhi_offset }
pub fn Slot.end(self) -> Moment { @date.start_of_day() + @part.ends - delhi_offset }

// The store's rules rest on these times. The morning is 6 to noon, the afternoon is noon to 5 and
// the evening is 5 to 9, and Delhi is five and a half hours ahead of UTC.
pub proof fn follows_delhis_clock(date: Date) {
  spec utc = date.start_of_day()
  spec morning = Slot { date, part: :morning }
  spec afternoon = Slot { date, part: :afternoon }
  spec evening = Slot { date, part: :evening }
  claim morning.start() == utc + 30m and morning.end() == utc + 6h + 30m
  claim afternoon.start() == morning.end() and afternoon.end() == utc + 11h + 30m
  claim evening.start() == afternoon.end() and evening.end() == utc + 15h + 30m
}

pub fn Slot.has_begun(self, now: Moment) -> Bool { @start() <= now }
pub fn Slot.is_over(self, now: Moment) -> Bool { @end() <= now }

// People keep much the same hours on every weekday, so a Monday morning is like a Tuesday morning.
pub fn Slot.is_like(self, other: Slot) -> Bool {
  claim result
    == (@part == other.part and (@date.weekday() is 6 | 7) == (other.date.weekday() is 6 | 7))

  @part == other.part and is_weekend(@date) == is_weekend(other.date)
}

// Returns the slot that began most recently. Through the night, that's still the evening before.
pub fn latest(now: Moment) -> Slot {
  date = today(now - Part.morning.starts)
  part = Part.all.last_where(it => Slot { date, part: it }.has_begun(now)) else :morning
  Slot { date, part }
}

// Returns today and the seven days after it.
pub fn coming_week(now: Moment) -> List<Date> { today(now).through(today(now + 24h * 7)) }

// Returns a text such as "Sat 6 Mar".
pub fn date_text(date: Date) -> Text { zone.format("%a %-d %b", date.start_of_day()) }

// The same, unless the date has a nearer name, such as "Tomorrow".
pub fn day_name(date: Date, todays_date: Date) -> Text {
  match time.days_between(todays_date, date) {
    -1 => "Yesterday"
    0 => "Today"
    1 => "Tomorrow"
    else => date_text(date)
  }
}

pub fn Slot.text(self) -> Text { "{date_text(@date)}, {@part.name}" }
