// A household as it's saved.
import ../share/terms { Status }
import ./doors

pub type Address = Text
  where not it.is_blank() and it.char_count() <= 120, "Enter an address of up to 120 characters."

pub type Note = Text where it.char_count() <= 300, "Keep this to 300 characters."

// Who did something, and when.
pub data Stamp { user_id: Text, at: Moment }

pub data Household {
  area_id: Text,
  address: Address,
  directions: Note = "",
  added: Stamp,
  status: Status = :open,
}

// No two households have the same door.
pub fn Household.door(self) -> (Text, Text) { (@area_id, doors.key_of(@address)) }
