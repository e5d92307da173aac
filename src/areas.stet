// The neighbourhoods that the campaign surveys.
import calls
import unicode
import server/backend { Staff, Tx, User }
import ./access
import ./state { State }

pub type AreaName = state.AreaName

pub data Area { key id: Text, name: AreaName }

export query mine(user: User, db: State) -> List<Area> {
  access.areas(db, user).map(((id, area)) => Area { id, name: area.name })
}

export mutation add(_: Staff, edit db: State, edit tx: Tx, name: AreaName) -> Text {
  id = tx.new_id()
  check_name_is_free(db, id, name)
  db.areas.insert(id, state.Area { name })
  id
}

fn check_name_is_free(db: State, id: Str, name: Str) {
  (holder_id, holder) = db.areas.find(it => it.name, unicode.name_key(name)) else return
  if holder_id != id {
    fail calls.invalid("There's already an area called {holder.name}.")
  }
}
