// All that a volunteer sees of one household. It never has the answers.
import server/backend { User }
import ../share/terms { Status }
import ./access
import ./account
import ./household { Stamp }
import ./households { Place }
import ./state { State }

// A Stamp, with a name in place of the user's id.
pub data Signature { name: Text, at: Moment }

pub data Drawn { adults: List<Text>, person: Text, made: Signature }

pub data Doorstep {
  id: Text,
  area_name: Text,
  place: Place,
  added: Signature,
  drawn: Drawn?,
  status: Status,
}

export query show(user: User, db: State, id: Text) -> Doorstep {
  home = access.household(db, user, id)
  Doorstep {
    id,
    area_name: access.area(db, user, home.area_id).name,
    place: Place { address: home.address, directions: home.directions },
    added: signature(db, home.added),
    drawn: home.draw.map(draw => Drawn {
      adults: draw.adults.map(name => Text(name)),
      person: draw.person(),
      made: signature(db, draw.made),
    }),
    status: home.status,
  }
}

fn signature(db: State, stamp: Stamp) -> Signature {
  Signature { name: account.name_of(db, stamp.user_id), at: stamp.at }
}
