import calls { Seen }
import server/access_test { Customer }
import server/request_search
import server/scenarios { TestClient, anonymous, as_user, checkpoint, wait }
import server/two_worlds
import ../share/slots { march }
import ./account { coordinator, mailed_code }
import ./areas { AreaName }
import ./bookings { promise }
import ./campaign { Campaign, add_household, look, miss }
import ./interviews { saying }
import ./main { play }
import ./outcomes { as_seen, decline, give_up }
import ./people { invited }
import ./visits
import ./draws
import ./doorstep
import ./households { Place }
import ./plan
import ./reports { ReportId, confirm_latest, dismiss_latest, report, seen_report }
import ./reset

// This fails if a volunteer can see or change what's another team's, or use what's only for
// coordinators. It finds each export by itself.
test "each route keeps teams apart" with scenarios {
  set_time_limit(5m)
  access_test.run(play, set_up_team, [:shared("/_calls/reset/*")])
}

// This plays a scene twice, changing only a secret, and fails if any route then sends an outsider
// something different.
test "only a coordinator can tell what a volunteer's email address is" with scenarios {
  set_time_limit(5m)
  two_worlds.run(play, worlds => {
    (office, (bo, _)) = (coordinator(), invited("bo"))
    _ = worlds.secretly_either(
      owner: office,
      outsiders: [bo, anonymous()],
      () => office.post_call(Server.people.invite("Ann", "ann@example.com", :volunteer)),
      () => office.post_call(Server.people.invite("Ann", "amy@example.com", :volunteer)),
    )
    _ = bo.post_call(Server.interviews.save("1", "Ann", true, saying(:traffic)))
    guess = Seen.of(ReportId { household_id: "1", number: 1 })
    _ = bo.post_call(Server.reports.confirm(guess))
    _ = bo.post_call(Server.reports.dismiss(guess))
  })
}

// Signing in is left out, since the test would hand Asha her teammate's password.
test "a volunteer can't tell a teammate's email address from anything that they've done"
    with scenarios {
  set_time_limit(5m)
  two_worlds.run(
    play,
    worlds => {
      Campaign { office, asha, okhla, b14, .. } = campaign.set_up()
      since = checkpoint()
      _ = worlds.secretly_either(
        owner: office,
        outsiders: [asha, anonymous()],
        () => office.post_call(Server.people.invite("Zoya", "ann@example.com", :volunteer)),
        () => office.post_call(Server.people.invite("Zoya", "amy@example.com", :volunteer)),
      )
      invitee = office.send(Server.people.list()).first_where(it => it.name == "Zoya") else never
      mailbox = invitee.email.cut('@').0
      anonymous().send(Server.reset.set_password(mailed_code(mailbox, since), "a-password"))
      signing_in = Server.account.sign_in(invitee.email, "a-password")
      zoya = as_user("Zoya").with_login(anonymous().post_call(signing_in))
      office.send(Server.areas.set_member(okhla, invitee.id, true))

      _ = campaign.draw(zoya, b14)
      miss(zoya, b14, 1, :morning)
      promise(zoya, b14, 9, :morning)
      decline(zoya, add_household(zoya, okhla, "C-1"))
      interviews.interview(zoya, add_household(zoya, okhla, "C-2"))
      shop = add_household(zoya, okhla, "C-3")
      report(zoya, shop)
      dismiss_latest(zoya, shop)
      report(zoya, shop)

      // These refusals say who came first.
      expect campaign.draw(asha, b14) fails _
      expect miss(asha, b14, 1, :morning) fails _
      expect promise(asha, b14, 10, :morning) fails _
      expect report(asha, shop) fails _
      confirm_latest(asha, shop)
    },
    except: ["POST /_calls/account/sign_in"],
  )
}

test "a volunteer can't tell what a household answered" with scenarios {
  set_time_limit(5m)
  two_worlds.run(play, worlds => {
    Campaign { office, asha, ravi, okhla, b14, .. } = campaign.set_up()
    person = asha.send(Server.draws.draw(b14, ["Dadi"]))
    work_for_a_week(ravi, okhla, "main")
    _ = worlds.secretly_either(
      owner: office,
      outsiders: [ravi, anonymous()],
      () => asha.post_call(Server.interviews.save(b14, person, true, saying(:traffic, "Lorries"))),
      () => asha.post_call(Server.interviews.save(b14, person, true, saying(:garbage, "The dump"))),
    )
    expect campaign.draw(ravi, b14) fails _
    _ = ravi.post_call(Server.households.add_many(okhla, "B-14"))
    expect miss(ravi, b14, 1, :afternoon) fails _
    expect give_up(ravi, b14) fails _
    expect decline(ravi, b14) fails _
    expect ravi.send(Server.outcomes.reopen(as_seen(ravi, b14))) fails e and e.kind is :forbidden
    _ = ravi.post_call(Server.interviews.save(b14, person, true, saying(:traffic, "Lorries")))
  })
}

test "nobody outside its team can tell that a household is there, or when it's empty"
    with scenarios {
  set_time_limit(5m)
  two_worlds.run(play, worlds => {
    (Campaign { office, asha, okhla, b14, .. }, (mal, mal_id)) = (campaign.set_up(), invited("Mal"))
    rohini = office.send(Server.areas.add("Rohini"))
    office.send(Server.areas.set_member(rohini, mal_id, true))
    work_for_a_week(mal, rohini, "main")
    _ = worlds.secretly(owner: asha, outsiders: [mal, anonymous()], () => {
      report(asha, b14)
      _ = campaign.draw(asha, b14)
      miss(asha, b14, 7, :evening)
      promise(asha, b14, 9, :morning)
      asha.post_call(Server.households.add(okhla, Place { address: "C-7" }))
    })

    _ = mal.post_call(Server.households.add(okhla, Place { address: "C-7" }))
    _ = mal.post_call(Server.households.add_many(rohini, "C-7"))
    for outsider in [copy mal, anonymous()] {
      _ = outsider.post_call(Server.households.remove(b14, Seen.of(Place { address: "B-14" })))
    }

    expect campaign.draw(mal, b14) fails _
    expect miss(mal, b14, 7, :evening) fails _
    expect promise(mal, b14, 9, :morning) fails _
    expect report(mal, b14) fails _
    guess = Seen.of(ReportId { household_id: b14, number: 1 })
    expect mal.send(Server.reports.confirm(guess)) fails _
    expect mal.send(Server.reports.dismiss(guess)) fails _
  })
}

test "a volunteer who is taken off a team can do nothing more with its households" with scenarios {
  campaign.play_campaign((Campaign { office, ravi, ravi_id, okhla, b14, .. }) => {
    person = campaign.draw(ravi, b14)
    campaign.try_enough(ravi, b14)
    promise(ravi, b14, 7, :evening)
    home = look(ravi, b14)
    shop = add_household(ravi, okhla, "C-1")
    report(ravi, shop)
    his_report = seen_report(ravi, shop)
    office.send(Server.areas.set_member(okhla, ravi_id, false))

    replies = [
      ravi.post_call(Server.doorstep.show(b14)),
      ravi.post_call(Server.households.correct(b14, Seen.of(home.place), home.place)),
      ravi.post_call(Server.households.remove(b14, Seen.of(home.place))),
      ravi.post_call(Server.visits.log_miss(b14, march(6, :morning), :out, "")),
      ravi.post_call(Server.visits.take_back(b14, home.misses[0].id)),
      ravi.post_call(Server.bookings.book(b14, march(8, :morning))),
      ravi.post_call(Server.bookings.cancel(b14, home.next?.booked?.id else never)),
      ravi.post_call(Server.outcomes.close_unreachable(Seen.of(home.standing))),
      ravi.post_call(Server.outcomes.close_declined(Seen.of(home.standing))),
      ravi.post_call(Server.interviews.save(b14, person, true, saying(:dust))),
      ravi.post_call(Server.reports.add(shop, :empty)),
      ravi.post_call(Server.reports.confirm(his_report)),
      ravi.post_call(Server.reports.dismiss(his_report)),
    ]

    expect replies.all(reply => reply.status() == 404)
    expect ravi.send(Server.plan.show("", none)).mine.is_empty()
    confirm_latest(office, shop)
  })
}

// A request that only the rules stop would show someone an error that they couldn't understand.
test "no request breaks a rule or panics" (seed: request_search.Seed) with scenarios {
  set_time_limit(5m)

  // The search can't read a code from a mail, so reset.tests has the uses of a link.
  request_search.run(play, seed, set_up_team, except: ["POST /_calls/reset/set_password"])
}

// This is called for each of two teams, on one server.
fn set_up_team(name: Str) -> Customer {
  (office, (volunteer, volunteer_id)) = (coordinator(), invited(name))
  ((signed_out, _), (leaver, leaver_id)) =
    (invited("old-{name}"), invited("left-{name}", :coordinator))
  expect signed_out.post("/_calls/sign_out", "").status() == 204
  area = office.send(Server.areas.add(AreaName.of("{name} nagar") else never))
  office.send(Server.areas.set_member(area, volunteer_id, true))
  work_for_a_week(volunteer, area, name)
  make_corrections(office, volunteer, area, name)
  Customer {
    people: [volunteer],
    staff: [copy office],
    staff_only: [
      "/_calls/people/*", "/answers.csv", "/_calls/progress/*", "/_calls/results/*",
      "/_calls/outcomes/reopen", "/_calls/interviews/response", "/_calls/interviews/erase",
      "/_calls/areas/add", "/_calls/areas/teams", "/_calls/areas/rename",
      "/_calls/areas/set_member",
    ],
    refused: [(signed_out, "/_calls/account/me")],
    leavers: [(leaver, office.new_call(Server.people.set_disabled(leaver_id, true)))],
  }
}

// Each of these uses something up, so one invitation is left for the search to withdraw.
fn make_corrections(office: TestClient, volunteer: TestClient, area: Str, name: Str) {
  slip = add_household(volunteer, area, "5 {name} lane")
  was = look(volunteer, slip).place
  _ = volunteer.send(Server.households.correct(slip, Seen.of(was), Place {
    ..was,
    directions: "By {name} park",
  }))

  volunteer.send(Server.households.remove(slip, Seen.of(look(volunteer, slip).place)))

  for newcomer in ["new-{name}", "next-{name}"] {
    office.send(Server.people.invite(newcomer, "{newcomer}@example.com", :volunteer))
  }

  office.send(Server.people.set_role(people.id_of(office, "next-{name}"), :coordinator))
  office.send(Server.people.withdraw(people.id_of(office, "new-{name}")))

  shop = add_household(volunteer, area, "7 {name} lane")
  report(office, shop, :business)
  confirm_latest(volunteer, shop)

  regretted = add_household(volunteer, area, "6 {name} lane")
  interviews.interview(volunteer, regretted)
  office.send(Server.interviews.erase(as_seen(office, regretted)))
}

// Sends the requests that the test can't make up by itself. It takes from a Monday to the next.
fn work_for_a_week(volunteer: TestClient, area: Str, name: Str) {
  (first, second) = (
    add_household(volunteer, area, "1 {name} lane"),
    add_household(volunteer, area, "2 {name} lane"),
  )
  monday = Int(look(volunteer, first).today.day)
  wait(24h * 7, jumps: 10)
  for home in [first, second] {
    volunteer.send(
      Server.visits.log_miss(home, march(monday, :morning), :out, "Ask {name}'s neighbour")
    )
    miss(volunteer, home, monday + 1, :evening)
    miss(volunteer, home, monday + 5, :afternoon)
  }

  // The search replays this up to a week later, so it's booked well ahead.
  booking = volunteer.send(Server.bookings.book(second, march(31, :evening)))
  volunteer.send(Server.bookings.cancel(second, booking))
  promise(volunteer, second, 30, :morning)
  give_up(volunteer, first)
  decline(volunteer, add_household(volunteer, area, "4 {name} lane"))
  interviews.interview(volunteer, add_household(volunteer, area, "3 {name} lane"))
  report(volunteer, second)
  dismiss_latest(volunteer, second)
  report(volunteer, second, :business)
  volunteer.send(Server.visits.take_back(second, look(volunteer, second).misses[0].id))
}
