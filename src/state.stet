// What the server saves, and the rules that it follows. Rows are held in memory, and each change is
// synced to a log on disk before the reply is sent.
import unicode
import server/members
import server/private_rows { Private }
import server/saved_state
import server/store
import ../share/questions { Answers }
import ./household { Household, Note }
import ./roles { Role }

// A form shows the message that follows each `where`.
pub type UserName = Text
  where not it.is_blank() and it.char_count() <= 100, "Enter a name of up to 100 characters."

pub type AreaName = Text
  where not it.is_blank() and it.char_count() <= 60, "Enter a name of up to 60 characters."

// A neighbourhood, and the ids of the volunteers who work in it.
pub data Area { name: AreaName, team: List<Text> = [] }

pub data AreaIndexes { name: store.Index<Text> }

pub AreaIndexes is store.Indexes<Text, Area> {
  fn add_keys(edit self, _id: Text, area: Area) { @name.add_unique(unicode.name_key(area.name)) }
}

pub data HouseholdIndexes { area: store.Index<Text>, door: store.Index<(Text, Text)> }

pub HouseholdIndexes is store.Indexes<Text, Private<Household>> {
  fn add_keys(edit self, _id: Text, stored: Private<Household>) {
    @area.add(stored.owner)
    @door.add_unique(stored.read_for_index(@door).door())
  }
}

pub data Interview { respondent: Text, answers: Answers, comment: Note }

// A private row's owner is its area. Only access.stet and the rules can look inside one.
pub type State {
  // By user id. Show these to others, and not email addresses.
  pub names: store.Table<Text, UserName> = store.Table(),
  pub areas: store.Table<Text, Area, store.InMemory, AreaIndexes> = store.Table(),
  pub households: store.Table<Text, Private<Household>, store.InMemory, HouseholdIndexes> =
    store.Table(),
  pub interviews: store.Table<Text, Private<Interview>> = store.Table(),  // by household id
}

pub State is store.Tables

pub fn State.put_household(edit self, id: Str, home: Household) {
  @households.put(id, Private(home.area_id, home))
}

pub fn State.is_on_team(self, user_id: Str, area_id: Str) -> Bool {
  @areas.get(area_id) is some(area) and area.team.has(user_id)
}

pub const database = saved_state.Database<State>.new()

// Users sign in with an email address that they've shown is theirs. Their session is in a cookie.
pub const store_options: saved_state.Options = saved_state.Options {
  members: members.Options {
    token_transport: :cookie,
    names: :confirmed_emails,
    // This lets a coordinator who leaves be removed by another.
    top_role: Role.coordinator.rank(),
  },
}

pub State is saved_state.Stored {
  keeps_members = true
  keeps_jobs = true
  staff_role = Role.coordinator.rank()

  // This runs after every change, whichever mutation made it. If a rule is broken, nothing is
  // saved. Each `proved require` has `stet prove` show that no mutation breaks that rule.
  fn rules(before: State, after: State, edit tx: saved_state.Tx) {
    State { names, areas, households, interviews } = after
    is_coordinator = roles.is_coordinator(tx.role)

    only_own_name = names.all_changes(before.names, (id, _, _) => id == tx.user_id)
    tx.guard_rule("only a coordinator sets someone else's name", is_coordinator or only_own_name)

    same_areas = areas.all_changes(before.areas, (_, _, _) => false)
    kept_areas =
      tx.keeps_rule("only a coordinator changes areas and teams", is_coordinator or same_areas)
    proved require kept_areas

    only_team = households.all_changes(before.households, (_, old_row, new_row) => {
      [old_row?.owner, new_row?.owner].all(
        area => area is not some(id) or before.is_on_team(tx.user_id, id)
      )
    })

    tx.guard_rule("only its team or a coordinator changes a household", is_coordinator or only_team)

    draws_stand = households.all_changes(
      before.households,
      (_, was, now) => keeps_draw(inside(was), inside(now)),
    )
    kept_draws = tx.keeps_rule("a draw is never changed or removed", draws_stand)
    proved require kept_draws

    // Otherwise its door could be added again, for a second draw.
    doors_stay = households.all_changes(
      before.households,
      (_, was, now) => keeps_door(inside(was), inside(now)),
    )
    kept_doors = tx.keeps_rule("a household that has been visited keeps its door", doors_stay)
    proved require kept_doors

    tried_enough = households.all_changes(before.households, (_, was, now) => {
      not is_given_up_early(inside(now)) or is_given_up_early(inside(was))
    })

    kept_trying =
      tx.keeps_rule("a household is unreachable only if it has been tried enough", tried_enough)
    proved require kept_trying

    true_visits = households.all_changes(
      before.households,
      (_, was, now) => logs_truly(inside(was), inside(now), tx),
    )
    tx.guard_rule("nobody logs a visit ahead of time, or in someone else's name", true_visits)

    right_resident = interviews.all_changes(before.interviews, (id, was, now) => {
      interview = inside(now) else return true
      was is none and inside(households.get(id))?.draw?.person() == interview.respondent
    })

    kept_resident = tx.keeps_rule(
      "answers are from the person who was drawn, and are never edited",
      right_resident,
    )
    proved require kept_resident

    stays_closed = households.all_changes(
      before.households,
      (_, was, now) => keeps_outcome(inside(was), inside(now)),
    )
    tx.guard_rule(
      "only a coordinator reopens a household, or erases its answers",
      is_coordinator or stays_closed,
    )

    answers_agree = households.all_changes(
      before.households,
      (id, _, _) => has_answers_if_interviewed(after, id),
    )
      and interviews.all_changes(
        before.interviews,
        (id, _, _) => has_answers_if_interviewed(after, id),
      )
    tx.guard_rule("a household counts as interviewed just when it has answers", answers_agree)
  }
}

// ## The rules' parts
// A household is none before it's added, and after it's removed.

fn inside<T: Copy + Owned>(row: Private<T>?) -> T? {
  stored = try row
  stored.read(private_rows.read_as(stored.owner))
}

fn keeps_draw(was: Household?, now: Household?) -> Bool {
  was?.draw is none or now?.draw == was?.draw
}

fn keeps_door(was: Household?, now: Household?) -> Bool {
  home = was else return true
  not home.is_visited() or now?.door() == home.door()
}

fn is_given_up_early(row: Household?) -> Bool {
  row is some(home) and home.status() == :unreachable and not home.is_tried_enough()
}

fn logs_truly(was: Household?, now: Household?, tx: saved_state.Tx) -> Bool {
  home = now else return true
  added = home.misses.filter(miss => was?.misses.has(miss) != true)
  added.all(miss => miss.slot.has_begun(tx.now) and miss.logged.user_id == tx.user_id)
}

// Someone who was unreachable may still turn up and be interviewed.
fn keeps_outcome(was: Household?, now: Household?) -> Bool {
  match (was?.status(), now?.status()) {
    (none, _) | (some(:open), _) | (some(:unreachable), some(:interviewed)) => true
    (old_status, new_status) => old_status == new_status
  }
}

fn has_answers_if_interviewed(db: State, id: Str) -> Bool {
  db.interviews.has(id) == (inside(db.households.get(id))?.status() == :interviewed)
}
