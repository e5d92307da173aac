// Adding the doors to knock on, and correcting them.
import calls { Seen }
import json { Json }
import unicode
import server/backend { Tx, User }
import server/private_rows { Private }
import ./access
import ./doors
import ./household { Household, Stamp }
import ./state { State }

pub type Address = household.Address
pub type Note = household.Note

pub data Place { address: Address, directions: Note = "" }

pub fn place_of(home: Household) -> Place {
  Place { address: home.address, directions: home.directions }
}

// If the door was already there, `id` is the household that has it.
pub data Added { id: Text, is_new: Bool }

export mutation add(user: User, edit db: State, edit tx: Tx, area_id: Text, place: Place) -> Added {
  _ = access.area(db, user, area_id)
  add_once(edit db, edit tx, area_id, place)
}

pub type AddressList = Text
  where not it.is_blank() and it.lines().size <= 500, "Enter from 1 to 500 addresses."

// A line whose door was already there, under the address `taken_for`. Blank lines have numbers too.
pub data LeftOut { key number: Int, text: Text, taken_for: Text }

pub data Pasted { added_count: Int = 0, left_out: List<LeftOut> = [] }

pub LeftOut is Json
pub Pasted is Json

// Each line that isn't blank either becomes a household or is in `left_out`.
export mutation add_many(
  user: User,
  edit db: State,
  edit tx: Tx,
  area_id: Text,
  addresses: AddressList,
) -> Pasted {
  _ = access.area(db, user, area_id)
  var pasted = Pasted {}
  for done, (number, address) in read_addresses(addresses) {
    invariant db.only_adds_households(old db, area_id)
    invariant pasted.added_count + pasted.left_out.size == done
    invariant db.households.size() == (old db).households.size() + pasted.added_count

    added = add_once(edit db, edit tx, area_id, Place { address })
    if added.is_new {
      pasted.added_count += 1
    } else {
      taken_for = access.household(db, user, added.id).address
      pasted.left_out.push(LeftOut { number, text: address, taken_for })
    }
  }

  pasted
}

// Returns each address with the number of its line.
fn read_addresses(text: Str) -> List<(Int, Address)> {
  claim if succeeds {
    result.size == text.lines().count(line => not line.is_blank())
  }

  var addresses = List<(Int, Address)>()
  for i, line in text.lines() {
    if line.is_blank() { continue }
    address = usable_address(line) else fail calls.invalid(
      "Line {i + 1} isn't an address of up to 120 characters.",
      field: "addresses",
    )
    addresses.push((i + 1, address))
  }

  addresses
}

fn add_once(edit db: State, edit tx: Tx, area_id: Str, place: Place) -> Added {
  home = Household {
    area_id,
    address: checked_address(place.address),
    directions: place.directions,
    added: Stamp.of(tx),
  }

  if db.households.find(it => it.door, home.door()) is some((id, _)) {
    return Added { id, is_new: false }
  }

  id = tx.new_id()
  db.households.insert(id, Private(area_id, home))
  Added { id, is_new: true }
}

// Returns the household's id. Another door gets another id, so that a list or a visit that a
// teammate is just sending for the old one is refused.
export mutation correct(
  user: User,
  edit db: State,
  edit tx: Tx,
  id: Text,
  seen: Seen<Place>,
  place: Place,
) -> Text {
  home = access.household(db, user, id)
  seen.check_unchanged(place_of(home))
  corrected = Household {
    ..home,
    address: checked_address(place.address),
    directions: place.directions,
  }

  if corrected.door() == home.door() {
    db.put_household(id, corrected)
    return id
  }

  if home.has_history() {
    fail calls.invalid(
      "This door has been visited, so it can't be changed to another. Put a correction in the directions.",
      field: "address",
    )
  }

  if db.households.find(it => it.door, corrected.door()) is not none {
    fail calls.invalid("That door is already on the list.", field: "address")
  }

  new_id = tx.new_id()
  db.households.insert(new_id, Private(corrected.area_id, corrected))
  db.households.remove(id)
  new_id
}

export mutation remove(user: User, edit db: State, id: Text, seen: Seen<Place>) {
  home = access.household(db, user, id)
  if home.has_history() {
    fail calls.invalid("This door has been visited, so it can't be removed.")
  }

  seen.check_unchanged(place_of(home))
  db.households.remove(id)
}

fn checked_address(text: Str) -> Address {
  usable_address(text)
    else fail calls.invalid("An address needs a number or a name.", field: "address")
}

fn usable_address(text: Str) -> Address? {
  address = try Address.of(Text(unicode.trim(text)))
  if doors.key_of(address).is_empty() { none } else { address }
}
