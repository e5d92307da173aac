// A household as it's saved. The store's rules and the mutations call the same methods, so a
// mistake in one would pass the rules. Its claim is there to notice that.
import time { Date }
import server/backend { Tx }
import ../share/closing
import ../share/slots { Slot }
import ../share/terms { Finding, Reason, Stage, Status }
import ./doors

pub type Address = Text
  where not it.is_blank() and it.char_count() <= 120, "Enter an address of up to 120 characters."

pub type Note = Text where it.char_count() <= 300, "Keep this to 300 characters."

// Who did something, and when.
pub data Stamp { user_id: Text, at: Moment }

// The store's rules check what this makes, so they build their own.
pub fn Stamp.of(tx: Tx) -> Stamp { Stamp { user_id: tx.user_id, at: tx.now } }

pub type Nickname = Text where not it.is_blank() and it.char_count() <= 40

pub type Adults = List<Nickname> where 1 <= it.size <= 20

// The adults who were listed, and the position of the one who was drawn.
pub data Draw { adults: Adults, position: Int, made: Stamp } where 0 <= position < adults.size

pub fn Draw.person(self) -> Nickname { @adults[@position] }

// A visit that didn't end in an interview.
pub data Miss {
  id: Text,
  slot: Slot,
  reason: Reason,
  note: Note,
  is_after_draw: Bool,
  logged: Stamp,
}

// A volunteer's promise to make the next visit.
pub data Booking { id: Text, slot: Slot, user_id: Text }

pub data StatusChange { status: Status, made: Stamp }

// A report is settled by a draw, or by closing its household in any way.
pub type ReportState = waiting | dismissed(Stamp) | settled

// Someone's word that a door isn't a home.
pub data Report { finding: Finding, made: Stamp, state: ReportState = :waiting }

pub data Household {
  area_id: Text,
  address: Address,
  directions: Note = "",
  added: Stamp,
  draw: Draw? = none,
  misses: List<Miss> = [],  // These are in the order that they happened.
  booking: Booking? = none,
  status_changes: List<StatusChange> = [],
  reports: List<Report> = [],  // These are oldest first, and only the last can be waiting.
}

// No two households have the same door.
pub fn Household.door(self) -> (Text, Text) { (@area_id, doors.key_of(@address)) }

pub fn Household.missed_slots(self) -> List<Slot> { @misses.map(miss => miss.slot) }

// Until it has a draw or a visit, or has been reported or closed, a household may still turn out to
// be a slip of the keyboard.
pub fn Household.has_history(self) -> Bool {
  claim result == (@draw is not none or @misses.size + @status_changes.size + @reports.size > 0)

  @draw is not none
    or not @misses.is_empty()
    or not @status_changes.is_empty()
    or not @reports.is_empty()
}

pub fn Household.status(self) -> Status {
  claim result == if @status_changes is [.., latest] { latest.status } else { :open }

  @status_changes.last()?.status else :open
}

// A door counts as a home, open or closed, until a report that it isn't one is confirmed.
pub fn Household.is_home(self) -> Bool { @status() != :not_a_home }

// A booking that nobody kept lapses, so that the household isn't forgotten.
pub fn Household.booking_at(self, now: Moment) -> Booking? {
  booking = try @booking
  if booking.slot.is_over(now) { none } else { booking }
}

pub fn Household.waiting_report(self) -> Report? {
  claim result
    == if @reports is [.., latest] and latest.state == :waiting { some(latest) } else { none }

  report = try @reports.last()
  if report.state is :waiting { report } else { none }
}

// This does nothing if no report is waiting.
pub fn Household.end_report(edit self, state: ReportState) { @reports = ended(@reports, state) }

fn ended(reports: [Report], state: ReportState) -> List<Report> {
  latest = reports.last() else return reports
  if latest.state is not :waiting { return reports }
  reports[..reports.size - 1] + [Report { ..latest, state }]
}

// These are a morning, an evening and a weekend, on three different dates.
pub fn Household.has_three_visits(self) -> Bool {
  claim result == closing.is_covered(@misses.map(miss => miss.slot))

  closing.is_covered(@missed_slots())
}

pub fn Household.drawn_on(self) -> Date? { slots.today((try @draw).made.at) }

pub fn Household.needs_later_visit(self) -> Bool {
  closing.needs_later_visit(@missed_slots(), @drawn_on())
}

pub fn Household.is_tried_enough(self) -> Bool {
  claim result
    == (closing.is_covered(@misses.map(miss => miss.slot))
      and if @draw is some(draw) {
        // The draw was made before the visit's date began in Delhi.
        any miss in @misses { draw.made.at < miss.slot.date.start_of_day() - 5h - 30m }
      })

  @has_three_visits() and not @needs_later_visit()
}

// No knock from before the draw, or from the visit that made it, can pass for going back, however
// it was logged.
pub proof fn someone_always_goes_back(home: Household) {
  claim if home.is_tried_enough() and home.draw is some(draw) {
    any miss in home.misses { miss.slot.start() > draw.made.at + 6h }
  }
}

// This is for an interviewed household, whose latest status was saved along with its answers.
pub fn Household.took_return_visit(self) -> Bool {
  if not @misses.is_empty() { return true }
  @draw is some(draw) and @status_changes is [.., saved] and saved.made.at - draw.made.at >= 1h
}

pub fn Household.stage(self) -> Stage {
  claim result.is_open() == (@status() == :open)

  match @status() {
    :interviewed => :interviewed
    :declined => :declined
    :unreachable => :unreachable
    :not_a_home => :not_a_home
    :open if @waiting_report() is not none => :to_be_checked
    :open if @is_tried_enough() => :tried_enough
    :open if @draw is not none => :drawn
    :open if @misses.is_empty() => :not_visited
    :open => :not_listed
  }
}
