// What the server saves. Rows are held in memory, and each change is synced to a log on disk before
// the reply is sent. rules.stet says how they may change.
part rules

import unicode
import server/members
import server/private_rows { Private }
import server/saved_state
import server/store
import ../share/questions { Answers }
import ./household { Household, Miss, Note, Report, Stamp }
import ./roles { Role }

// A form shows the message that follows each `where`.
pub type UserName = Text
  where not it.is_blank() and it.char_count() <= 100, "Enter a name of up to 100 characters."

pub type AreaName = Text
  where not it.is_blank() and it.char_count() <= 60, "Enter a name of up to 60 characters."

// A neighbourhood, and the ids of the volunteers who work in it.
pub data Area { name: AreaName, team: List<Text> = [] }

pub data AreaIndexes { name: store.Index<Text> }

pub AreaIndexes is store.Indexes<Text, Area> {
  fn add_keys(edit self, _id: Text, area: Area) { @name.add_unique(unicode.name_key(area.name)) }
}

pub data HouseholdIndexes { area: store.Index<Text>, door: store.Index<(Text, Text)> }

pub HouseholdIndexes is store.Indexes<Text, Private<Household>> {
  fn add_keys(edit self, _id: Text, stored: Private<Household>) {
    @area.add(stored.owner)
    @door.add_unique(stored.read_for_index(@door).door())
  }
}

pub data Interview { respondent: Text, answers: Answers, comment: Note }

// A private row's owner is its area. Only access.stet and the rules can look inside one.
pub type State {
  // By user id. Show these to others, and not email addresses.
  pub names: store.Table<Text, UserName> = store.Table(),
  pub areas: store.Table<Text, Area, store.InMemory, AreaIndexes> = store.Table(),
  pub households: store.Table<Text, Private<Household>, store.InMemory, HouseholdIndexes> =
    store.Table(),
  pub interviews: store.Table<Text, Private<Interview>> = store.Table(),  // by household id
}

pub State is store.Tables

pub fn State.put_household(edit self, id: Str, home: Household) {
  @households.put(id, Private(home.area_id, home))
}

// Claims read rows by these. They're never compiled, so they're no way around access.stet.
pub spec fn State.saved_household(self, id: Str) -> Household? { inside(@households.row(id)) }
pub spec fn State.saved_interview(self, id: Str) -> Interview? { inside(@interviews.row(id)) }

// This lets the rules' proofs follow a loop that adds households.
pub spec fn State.only_adds_households(self, before: State, area_id: Str) -> Bool {
  every id: Text {
    identical(@households.row(id), before.households.row(id))
      or (before.households.row(id) is none
        and @households.row(id)?.owner == area_id
        and @saved_household(id) is some(home)
        and home.area_id == area_id
        and not home.has_history())
  }
}

pub fn State.is_on_team(self, user_id: Str, area_id: Str) -> Bool {
  @areas.get(area_id) is some(area) and area.team.has(user_id)
}

pub const database = saved_state.Database<State>.new()

// Users sign in with an email address that they've shown is theirs. Their session is in a cookie.
pub const store_options: saved_state.Options = saved_state.Options {
  members: members.Options {
    token_transport: :cookie,
    names: :confirmed_emails,
    // This lets a coordinator who leaves be removed by another.
    top_role: Role.coordinator.rank(),
  },
}
