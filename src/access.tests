import server/access_test { Customer }
import server/scenarios { TestClient, anonymous, wait }
import server/two_worlds
import ./account { coordinator }
import ./areas { AreaName }
import ./bookings { promise }
import ./campaign { Campaign, add_household, look, miss }
import ./interviews { saying }
import ./main { play }
import ./outcomes { give_up }
import ./people { invited }
import ./visits
import ./draws

// This fails if a volunteer can see or change what's another team's, or use what's only for
// coordinators. It finds each export by itself.
test "each route keeps teams apart" with scenarios {
  set_time_limit(5m)
  access_test.run(play, set_up_team, [:shared("/_calls/reset/*")])
}

// This plays a scene twice, changing only a secret, and fails if any route then sends an outsider
// something different.
test "only a coordinator can tell what a volunteer's email address is" with scenarios {
  set_time_limit(5m)
  two_worlds.run(play, worlds => {
    (office, (bo, _)) = (coordinator(), invited("bo"))
    _ = worlds.secretly_either(
      owner: office,
      outsiders: [bo, anonymous()],
      () => office.post_call(Server.people.invite("Ann", "ann@example.com", :volunteer)),
      () => office.post_call(Server.people.invite("Ann", "amy@example.com", :volunteer)),
    )
    _ = bo.post_call(Server.interviews.save("1", "Ann", true, saying(:traffic)))
  })
}

test "a volunteer can't tell what a household answered" with scenarios {
  set_time_limit(5m)
  two_worlds.run(play, worlds => {
    Campaign { office, asha, ravi, b14, .. } = campaign.set_up()
    person = asha.send(Server.draws.draw(b14, ["Dadi"]))
    miss(ravi, b14, 1, :morning)
    promise(ravi, b14, 2, :evening)
    ravi.send(Server.bookings.cancel(b14, look(ravi, b14).next?.booked?.id else never))
    _ = worlds.secretly_either(
      owner: office,
      outsiders: [ravi, anonymous()],
      () => asha.post_call(Server.interviews.save(b14, person, true, saying(:traffic, "Lorries"))),
      () => asha.post_call(Server.interviews.save(b14, person, true, saying(:garbage, "The dump"))),
    )
    expect miss(ravi, b14, 1, :afternoon) fails _
    _ = ravi.post_call(Server.interviews.save(b14, person, true, saying(:traffic, "Lorries")))
  })
}

// This is called for each of two teams, on one server.
fn set_up_team(name: Str) -> Customer {
  (office, (volunteer, volunteer_id)) = (coordinator(), invited(name))
  ((signed_out, _), (leaver, leaver_id)) =
    (invited("old-{name}"), invited("left-{name}", :coordinator))
  expect signed_out.post("/_calls/sign_out", "").status() == 204
  area = office.send(Server.areas.add(AreaName.of("{name} nagar") else never))
  office.send(Server.areas.set_member(area, volunteer_id, true))
  survey(volunteer, area, name)
  Customer {
    people: [volunteer],
    staff: [copy office],
    staff_only: [
      "/_calls/people/*", "/answers.csv", "/_calls/progress/*", "/_calls/results/*",
      "/_calls/outcomes/reopen", "/_calls/interviews/response", "/_calls/interviews/erase",
      "/_calls/areas/add", "/_calls/areas/teams", "/_calls/areas/rename",
      "/_calls/areas/set_member",
    ],
    refused: [(signed_out, "/_calls/account/me")],
    leavers: [(leaver, office.new_call(Server.people.set_disabled(leaver_id, true)))],
  }
}

// Sends the requests that the test can't make up by itself. It takes from a Monday to the next.
fn survey(volunteer: TestClient, area: Str, name: Str) {
  (first, second) = (
    add_household(volunteer, area, "1 {name} lane"),
    add_household(volunteer, area, "2 {name} lane"),
  )
  monday = Int(look(volunteer, first).today.day)
  wait(24h * 7, jumps: 10)
  for home in [first, second] {
    miss(volunteer, home, monday, :morning)
    miss(volunteer, home, monday + 1, :evening)
    miss(volunteer, home, monday + 5, :afternoon)
  }

  promise(volunteer, second, monday + 8, :evening)
  volunteer.send(
    Server.bookings.cancel(second, look(volunteer, second).next?.booked?.id else never)
  )
  give_up(volunteer, first)
  interviews.interview(volunteer, add_household(volunteer, area, "3 {name} lane"))
  volunteer.send(Server.visits.take_back(second, look(volunteer, second).misses[0].id))
}
