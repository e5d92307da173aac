import server/access_test { Customer }
import server/scenarios { anonymous }
import server/two_worlds
import ./account { coordinator }
import ./areas { AreaName }
import ./campaign { add_household, look, miss }
import ./main { play }
import ./people { invited }
import ./visits

// This fails if a volunteer can see or change what's another team's, or use what's only for
// coordinators. It finds each export by itself.
test "each route keeps teams apart" with scenarios {
  set_time_limit(5m)
  access_test.run(play, set_up_team, [:shared("/_calls/reset/*")])
}

// This plays a scene twice, changing only a secret, and fails if any route then sends an outsider
// something different.
test "only a coordinator can tell what a volunteer's email address is" with scenarios {
  set_time_limit(5m)
  two_worlds.run(play, worlds => {
    (office, (bo, _)) = (coordinator(), invited("bo"))
    _ = worlds.secretly_either(
      owner: office,
      outsiders: [bo, anonymous()],
      () => office.post_call(Server.people.invite("Ann", "ann@example.com", :volunteer)),
      () => office.post_call(Server.people.invite("Ann", "amy@example.com", :volunteer)),
    )
  })
}

// This is called for each of two teams, on one server.
fn set_up_team(name: Str) -> Customer {
  (office, (volunteer, volunteer_id)) = (coordinator(), invited(name))
  ((signed_out, _), (leaver, leaver_id)) =
    (invited("old-{name}"), invited("left-{name}", :coordinator))
  expect signed_out.post("/_calls/sign_out", "").status() == 204
  area = office.send(Server.areas.add(AreaName.of("{name} nagar") else never))
  office.send(Server.areas.set_member(area, volunteer_id, true))
  home = add_household(volunteer, area, "1 {name} lane")
  miss(volunteer, home, 1, :morning)
  miss(volunteer, home, 1, :afternoon)
  volunteer.send(Server.visits.take_back(home, look(volunteer, home).misses[0].id))
  Customer {
    people: [volunteer],
    staff: [copy office],
    staff_only: [
      "/_calls/people/*", "/_calls/areas/add", "/_calls/areas/teams", "/_calls/areas/rename",
      "/_calls/areas/set_member",
    ],
    refused: [(signed_out, "/_calls/account/me")],
    leavers: [(leaver, office.new_call(Server.people.set_disabled(leaver_id, true)))],
  }
}
