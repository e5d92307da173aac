// How far the campaign has got, for the coordinator.
import fields
import server/backend { Staff, User }
import server/http { Request }
import ../share/terms { Stage }
import ./access
import ./account
import ./household { Household }
import ./state { database, State }

pub data StageCount { key stage: Stage, count: Int }

// `total` is the number of homes, so it leaves out the doors that are at the stage "Not a home".
pub data Tally { total: Int, open: Int, stages: List<StageCount> }

pub data AreaProgress { key name: Text, tally: Tally }

// What one person has done. Short lists or many refusals may mean that corners are being cut.
pub data Work {
  user_id: Text,
  name: Text,
  email: Text = "",
  draws: Int = 0,
  adults: Int = 0,
  missed: Int = 0,
  interviewed: Int = 0,
  declined: Int = 0,
  not_homes: Int = 0,  // These are their reports that were confirmed.
}

pub Work is fields.Fields

pub data Progress { overall: Tally, areas: List<AreaProgress>, people: List<Work> }

// Email addresses are kept with the accounts, which can't be reached from inside a read.
export query show(staff: Staff, request: Request) -> Progress {
  var progress = database.read(request, db => progress_in(db, User.of_staff(staff)))
  for edit work in progress.people { work.email = email_of(work.user_id) }
  progress
}

fn email_of(user_id: Str) -> Text {
  database.members().get(user_id)?.name else panic("only an unused invitation can be removed")
}

fn progress_in(db: State, user: User) -> Progress {
  listed = access.households(db, user)
  homes = listed.map(it => it.home)
  areas = access.areas(db, user).map(((id, area)) => AreaProgress {
    name: area.name,
    tally: tally(homes.filter(home => home.area_id == id)),
  })

  Progress { overall: tally(homes), areas, people: work_done(db, homes) }
}

fn tally(homes: [Household]) -> Tally {
  stages = homes.map(home => home.stage())
  Tally {
    total: homes.count(home => home.is_home()),
    open: stages.count(stage => stage.is_open()),
    stages: Stage.all.map(stage => StageCount { stage, count: stages.count(it => it == stage) }),
  }
}

fn work_done(db: State, homes: [Household]) -> List<Work> {
  var people = Map<Text, Work>()
  for home in homes {
    for miss in home.misses { work_of(edit people, miss.logged.user_id).missed += 1 }
    if home.draw is some(draw) {
      edit work = work_of(edit people, draw.made.user_id)
      work.draws += 1
      work.adults += draw.adults.size
    }

    closed = home.status_changes.last() else continue
    if closed.status == :interviewed { work_of(edit people, closed.made.user_id).interviewed += 1 }
    if closed.status == :declined { work_of(edit people, closed.made.user_id).declined += 1 }
    if closed.status == :not_a_home {
      confirmed = home.reports.last() else panic("only a report leads to that status")
      work_of(edit people, confirmed.made.user_id).not_homes += 1
    }
  }

  people.map((user_id, work) => Work { ..work, name: account.name_of(db, user_id) })
}

fn work_of(edit people: Map<Text, Work>, user_id: Str) -> edit Work {
  people.get_or_insert(user_id, Work { user_id, name: "" })
}
