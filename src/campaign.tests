// A small campaign for scenes to start from. A scene begins on Monday 1 March 2027, at 2:30 in the
// afternoon in Delhi.
import calls { Seen }
import server/scenarios { TestClient, wait }
import ../share/slots { Part, march, march_at }
import ./account { coordinator }
import ./areas
import ./doorstep { Doorstep }
import ./draws
import ./households { Address, Place }
import ./interviews { interview, saying }
import ./main { play }
import ./outcomes { decline, give_up }
import ./people { invited }
import ./reports { report, rule_out }
import ./visits

// Asha and Ravi are the team for Okhla, which has one household. `office` is the coordinator.
pub data Campaign {
  office: TestClient,
  asha: TestClient,
  ravi: TestClient,
  ravi_id: Text,
  okhla: Text,
  b14: Text,
}

pub fn play_campaign(scene: fn(Campaign)) { play(() => scene(set_up())) }

// Plays the campaign with no household in Okhla.
pub fn play_empty_area(scene: fn(Campaign)) {
  play_campaign(started => {
    started.asha.send(Server.households.remove(started.b14, Seen.of(Place { address: "B-14" })))
    scene(started)
  })
}

pub fn set_up() -> Campaign {
  (office, (asha, asha_id), (ravi, ravi_id)) = (coordinator(), invited("Asha"), invited("Ravi"))
  okhla = office.send(Server.areas.add("Okhla"))
  office.send(Server.areas.set_member(okhla, asha_id, true))
  office.send(Server.areas.set_member(okhla, ravi_id, true))
  b14 = add_household(asha, okhla, "B-14")
  Campaign { office, asha, ravi, ravi_id, okhla, b14 }
}

// Returns the household's id.
pub fn add_household(who: TestClient, area_id: Str, address: Str) -> Text {
  place = Place { address: Address.of(Text(address)) else panic("that isn't an address") }
  who.send(Server.households.add(area_id, place)).id
}

pub const family: List<Text> = ["Dadi", "Pinky", "Chhotu"]

// Returns the nickname of whoever was drawn.
pub fn draw(who: TestClient, id: Str) -> Text { who.send(Server.draws.draw(id, family)) }

pub fn look(who: TestClient, id: Str) -> Doorstep { who.send(Server.doorstep.show(id)) }

pub fn miss(who: TestClient, id: Str, day: Int, part: Part) {
  who.send(Server.visits.log_miss(id, march(day, part), :no_answer, ""))
}

// Lets time pass until Delhi's clocks show this time, on this day of March.
pub fn wait_until(day: Int, clock: Str) { wait(march_at(day, clock) - Clock.now(), jumps: 10) }

// Misses a morning, an evening and a weekend, which takes until Saturday.
pub fn try_enough(who: TestClient, id: Str) {
  wait_until(6, "15:00")
  miss(who, id, 1, :morning)
  miss(who, id, 2, :evening)
  miss(who, id, 6, :afternoon)
}

// Adds households at every stage, and a second area with no team. It ends on Saturday afternoon.
pub fn add_every_stage(started: Campaign) {
  Campaign { office, asha, ravi, okhla, .. } = started
  [a1, a2, a3, a4, a5, b8, b9] = ["A-1", "A-2", "A-3", "A-4", "A-5", "B-8", "B-9"].map(
    address => add_household(asha, okhla, address)
  ) else never
  _ = asha.send(Server.draws.draw(a1, ["Amma"]))
  _ = asha.send(Server.draws.draw(a2, ["Bunty"]))
  _ = ravi.send(Server.draws.draw(b9, ["Chachi"]))
  interview(asha, a1, saying(:garbage))
  decline(ravi, a3)

  rohini = office.send(Server.areas.add("Rohini"))
  _ = add_household(office, rohini, "9")
  interview(office, add_household(office, rohini, "Z-1"), saying(:garbage, "It burns all night."))

  try_enough(asha, a4)
  give_up(asha, a4)
  try_enough(asha, a5)
  miss(ravi, b8, 5, :evening)
  miss(ravi, b9, 1, :afternoon)
  miss(ravi, b9, 2, :morning)
  miss(asha, a2, 1, :afternoon)
  interview(ravi, a2, saying(:traffic, "The lorries never stop."))
}

// Okhla has ten doors, of which two aren't homes, and Rohini's only door isn't one. Returns the id
// of one of Okhla's two.
pub fn add_some_that_are_not_homes(started: Campaign) -> Text {
  Campaign { office, asha, ravi, okhla, b14, .. } = started
  doors = List.filled_by(9, i => add_household(asha, okhla, "A-{i}"))
  for id in doors[..3] { interview(asha, id) }
  decline(ravi, doors[3])
  try_enough(asha, doors[4])
  give_up(asha, doors[4])
  report(ravi, doors[5])
  rule_out(doors[6], reporter: asha, checker: ravi)
  rule_out(b14, reporter: asha, checker: ravi)
  rohini = office.send(Server.areas.add("Rohini"))
  second = invited("Meera", :coordinator).0
  rule_out(add_household(office, rohini, "Z-1"), reporter: office, checker: second)
  b14
}
