// Drawing the one adult whom a household's interview is with.
import calls
import unicode
import server/backend { After, Tx, User }
import ./access
import ./account
import ./household { Adults, Draw, Nickname, Stamp }
import ./state { State }

// Returns the nickname of whoever is drawn. A transaction can't get a random number, so that's
// picked first. Nobody learns it unless it's saved, so there's no trying again for a better one.
export mutation draw(_: User, id: Text, nicknames: List<Text>) -> After<Listing, Text> {
  // Everyone has the same chance, since the position is one random number below the list's size.
  claim Random.below.calls.size <= 1
  claim if succeeds {
    listing = result.value
    listing.id == id
      and lists_everyone(listing.adults, nicknames)
      and last Random.below(listing.adults.size) returned position
      and position == listing.position
  }

  adults = read_adults(nicknames)
  After(Listing { id, position: Random.below(adults.size), adults })
}

data Listing { id: Text, position: Int, adults: Adults } where 0 <= position < adults.size

Listing is backend.Change {
  // Changes are saved one at a time, so of two that come together, the second finds the first's
  // draw.
  fn save(self, user: User, edit db: State, edit tx: Tx) -> Text {
    claim succeeds
      == (access.within_reach(old db, user, @id) is some(was)
        and was.status() == :open
        and was.draw is none)

    // What's saved is what was picked, and the volunteer is told to ask for that person.
    claim if succeeds {
      db.saved_household(@id)?.draw is some(saved)
        and saved.adults == @adults
        and saved.position == @position
        and saved.person() == @adults[@position]
        and result == saved.person()
    }

    var home = access.open_household(db, user, @id)
    if home.draw is some(first) {
      by = account.name_of(db, first.made.user_id)
      fail calls.invalid(
        "{by} has already drawn {first.person()} here. A draw happens once, so your list wasn't used."
      )
    }

    home.draw = Draw { adults: @adults, position: @position, made: Stamp.of(tx) }
    home.end_report(:settled)
    db.put_household(@id, home)
    @adults[@position]
  }
}

// The form has spare rows, so blank ones are left out.
fn read_adults(typed: [Text]) -> Adults {
  claim if succeeds { lists_everyone(result, typed) }

  var adults = List<Nickname>(), keys = Set<Text>()
  for text in typed {
    trimmed = unicode.trim(text)
    if trimmed.is_empty() { continue }
    nickname =
      Nickname.of(Text(trimmed)) else fail calls.invalid("Keep each nickname to 40 characters.")
    if not keys.add(unicode.name_key(nickname)) {
      fail calls.invalid("{nickname} is listed twice. Give each adult a nickname of their own.")
    }

    adults.push(nickname)
  }

  Adults.of(adults) else fail calls.invalid("List from 1 to 20 adults.")
}

// Nobody is left out, added or listed again.
spec fn lists_everyone(adults: [Nickname], typed: [Text]) -> Bool {
  adults.map(nickname => Text(nickname))
    == typed.map(text => Text(unicode.trim(text))).filter(text => not text.is_empty())
}
