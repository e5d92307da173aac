// Who may see and do what. Queries and mutations get their rows from these functions, and don't
// test the user themselves.
import calls
import server/backend { Staff, User }
import server/private_rows { Private }
import ./household { Household, Miss, Report }
import ./roles
import ./state { Area, Interview, State }

fn works_in(db: State, user: User, area_id: Str) -> Bool {
  roles.is_coordinator(user.role) or db.is_on_team(user.id, area_id)
}

// Returns the areas that the user works in, with their ids, in the order of their names.
pub fn areas(db: State, user: User) -> List<(Text, Area)> {
  db.areas.all_by(it => it.name).to_list().filter(((id, _)) => works_in(db, user, id))
}

pub fn area(db: State, user: User, id: Str) -> Area {
  if db.areas.get(id) is some(found) and works_in(db, user, id) { return found }
  fail calls.not_found("That isn't one of your areas. Ask your coordinator to put you on its team.")
}

pub fn read_household(db: State, user: User, stored: Private<Household>) -> Household? {
  claim (result is not none)
    == (user.role >= roles.Role.coordinator.rank()
      or (db.areas.row(stored.owner) is some(its_area) and its_area.team.has(user.id)))

  if not works_in(db, user, stored.owner) { return none }
  stored.read(private_rows.read_as(stored.owner))
}

// The household that's saved under `id`, if the user is a coordinator or on its area's team. The
// store's rules would all hold if everything were refused, so claims use this to say just when a
// request isn't.
pub spec fn within_reach(db: State, user: User, id: Str) -> Household? {
  owner = try db.households.row(id)?.owner
  is_on_team = db.areas.row(owner) is some(its_area) and its_area.team.has(user.id)
  if is_on_team or user.role >= roles.Role.coordinator.rank() {
    db.saved_household(id)
  } else {
    none
  }
}

// Whoever may see a household may work on it. A stranger can't tell whether it exists.
pub fn household(db: State, user: User, id: Str) -> Household {
  if db.households.get(id) is some(stored) and read_household(db, user, stored) is some(home) {
    // The store's invariants rule this out, but a proof begins from any rows at all.
    if home.area_id != stored.owner { panic("a household is saved under another area") }
    return home
  }

  fail calls.not_found("That household has been removed, or isn't in one of your areas.")
}

// The same, for work that's only done while a household is open.
pub fn open_household(db: State, user: User, id: Str) -> Household {
  home = household(db, user, id)
  if home.status() != :open {
    fail calls.invalid("This household has already been {home.status().closed_as()}.")
  }

  home
}

pub data Listed { id: Text, area_name: Text, home: Household }

// Returns every household that the user may see in the area of this name. An empty name is for all
// of their areas.
pub fn households(db: State, user: User, area_name: Str = "") -> List<Listed> {
  var found = List<Listed>()
  for (area_id, its_area) in areas(db, user) {
    if not area_name.is_empty() and its_area.name != area_name { continue }
    for row in db.households.all_with_key(it => it.area, area_id) {
      home = read_household(db, user, row.value()) else continue
      found.push(Listed { id: row.key(), area_name: its_area.name, home })
    }
  }

  found
}

pub fn may_take_back(user: User, miss: Miss) -> Bool {
  roles.is_coordinator(user.role) or miss.logged.user_id == user.id
}

// It takes two people, so not even a coordinator confirms their own.
pub fn may_confirm(user: User, report: Report) -> Bool { report.made.user_id != user.id }

// Only the server makes a `Staff`, and only for a coordinator.
pub fn interview(db: State, _: Staff, household_id: Str) -> Interview? {
  stored = try db.interviews.get(household_id)
  stored.read(private_rows.read_as(stored.owner))
}
