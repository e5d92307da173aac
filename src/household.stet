// A household as it's saved.
import ../share/slots { Slot }
import ../share/terms { Reason, Status }
import ./doors

pub type Address = Text
  where not it.is_blank() and it.char_count() <= 120, "Enter an address of up to 120 characters."

pub type Note = Text where it.char_count() <= 300, "Keep this to 300 characters."

// Who did something, and when.
pub data Stamp { user_id: Text, at: Moment }

pub type Nickname = Text where not it.is_blank() and it.char_count() <= 40

pub type Adults = List<Nickname> where 1 <= it.size <= 20

// The adults who were listed, and the position of the one who was drawn.
pub data Draw { adults: Adults, position: Int, made: Stamp } where 0 <= position < adults.size

pub fn Draw.person(self) -> Nickname { @adults[@position] }

// A visit that didn't end in an interview.
pub data Miss {
  id: Text,
  slot: Slot,
  reason: Reason,
  note: Note,
  is_after_draw: Bool,
  logged: Stamp,
}

pub data Household {
  area_id: Text,
  address: Address,
  directions: Note = "",
  added: Stamp,
  draw: Draw? = none,
  misses: List<Miss> = [],  // These are in the order that they happened.
  status: Status = :open,
}

// No two households have the same door.
pub fn Household.door(self) -> (Text, Text) { (@area_id, doors.key_of(@address)) }

pub fn Household.missed_slots(self) -> List<Slot> { @misses.map(miss => miss.slot) }
