// The neighbourhoods that the campaign surveys, and the team of volunteers for each.
import calls { Edit }
import unicode
import server/backend { Staff, Tx, User }
import ./access
import ./state { State }

pub type AreaName = state.AreaName

pub data Area { key id: Text, name: AreaName }

pub data Team { key area_id: Text, area_name: AreaName, member_ids: List<Text> }

export query mine(user: User, db: State) -> List<Area> {
  access.areas(db, user).map(((id, area)) => Area { id, name: area.name })
}

export query teams(_: Staff, db: State) -> List<Team> {
  by_name = db.areas.all_by(it => it.name).to_list()
  by_name.map(((id, area)) => Team { area_id: id, area_name: area.name, member_ids: area.team })
}

export mutation add(_: Staff, edit db: State, edit tx: Tx, name: AreaName) -> Text {
  id = tx.new_id()
  check_name_is_free(db, id, name)
  db.areas.insert(id, state.Area { name })
  id
}

export mutation rename(_: Staff, edit db: State, id: Text, name: Edit<AreaName>) -> AreaName {
  area = db.areas.get(id) else fail calls.not_found()
  new_name = name.over(area.name)
  check_name_is_free(db, id, new_name)
  db.areas.put(id, state.Area { ..area, name: new_name })
  new_name
}

// This changes one person at a time, so two coordinators can't undo each other's work.
export mutation set_member(_: Staff, edit db: State, id: Text, user_id: Text, is_member: Bool) {
  var area = db.areas.get(id) else fail calls.not_found()
  area.team.retain(member_id => member_id != user_id)
  if is_member {
    if not db.names.has(user_id) { fail calls.not_found("That person has been removed.") }
    area.team.push(user_id)
  }

  db.areas.put(id, area)
}

fn check_name_is_free(db: State, id: Str, name: Str) {
  (holder_id, holder) = db.areas.find(it => it.name, unicode.name_key(name)) else return
  if holder_id != id {
    fail calls.invalid("There's already an area called {holder.name}.")
  }
}
