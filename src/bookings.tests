import tasks
import test_tabs { css }
import server/scenarios { TestClient }
import ../share/slots { Part, march }
import ./campaign { Campaign, look, miss, play_campaign, wait_until }
import ./outcomes { as_seen, decline }
import ./people

with scenarios

pub fn promise(who: TestClient, id: Str, day: Int, part: Part) {
  _ = who.send(Server.bookings.book(id, march(day, part)))
}

fn booking_of(who: TestClient, id: Str) -> Booked? { (try look(who, id).next).booked }

test "a volunteer books the suggested time, and a teammate moves it" with test_tabs {
  play_campaign((Campaign { asha, ravi, b14, .. }) => {
    miss(asha, b14, 1, :morning)
    asha.open_tab("/households/{b14}").click("I'll go then")
    tab = ravi.open_tab("/households/{b14}")
    expect tab.texts(css(".next-visit h2")) == ["Asha is going Tomorrow, evening"]
    tab.click("Cancel the booking")
    tab.click("Pick another time")
    tab.type("Day", "Sun 14 Mar")
    tab.click("Morning")
    tab.click("Book it")
    expect tab.texts(css(".next-visit h2")) == ["You're going Sun 14 Mar, morning"]
  })
}

test "of two volunteers who book together, the second is told who is going" {
  play_campaign((Campaign { asha, ravi, b14, .. }) => {
    pair = [asha, ravi]
    replies =
      tasks.map_index(2, i => pair[i].post_call(Server.bookings.book(b14, march(2, :evening))))
    name = booking_of(asha, b14)?.name else panic("nobody is going")
    expect replies.count(reply => reply.contains("{name} is already going on Tue 2 Mar, evening."))
      == 1
  })
}

test "a visit can be booked until its time is over, and up to 30 days ahead" {
  play_campaign((Campaign { asha, b14, .. }) => {
    expect promise(asha, b14, 1, :morning) fails e and e.message == "That morning is already over."
    april = Slot { date: Date.of(2027, 4, 1) else never, part: :morning }
    expect asha.send(Server.bookings.book(b14, april)) fails e
      and e.message.ends_with("30 days ahead.")
    expect look(asha, b14).bookable_dates
      == march(1, :morning).date.through(march(31, :morning).date)
    promise(asha, b14, each(1, 31), :afternoon)
  })
}

test "a booking that nobody kept lapses, and cancelling it late leaves the next one alone" {
  play_campaign((Campaign { asha, ravi, b14, .. }) => {
    promise(asha, b14, 1, :afternoon)
    late = Server.bookings.cancel(b14, booking_of(asha, b14)?.id else never)
    wait_until(1, "17:01")
    expect look(asha, b14).next == NextVisit { slot: march(1, :evening) }
    promise(ravi, b14, 2, :morning)
    expect asha.send(late) fails e and e.message.contains("already been kept or cancelled")
    expect booking_of(asha, b14)?.name == "Ravi"
  })
}

test "a booking ends with its visit or when the household closes, but outlasts another visit" {
  play_campaign((Campaign { office, asha, ravi, b14, .. }) => {
    promise(asha, b14, 1, :afternoon)
    miss(ravi, b14, 1, :morning)
    expect booking_of(asha, b14) is not none
    miss(asha, b14, 1, :afternoon)
    expect booking_of(asha, b14) is none

    promise(asha, b14, 2, :evening)
    decline(ravi, b14)
    expect look(asha, b14).next is none
    office.send(Server.outcomes.reopen(as_seen(office, b14)))
    expect booking_of(asha, b14) is none
  })
}

test "a disabled volunteer's booking stays until a teammate cancels it" with test_tabs {
  play_campaign((Campaign { office, asha, ravi, ravi_id, b14, .. }) => {
    promise(ravi, b14, 3, :evening)
    office.send(Server.people.set_disabled(ravi_id, true))
    tab = asha.open_tab("/households/{b14}")
    expect tab.texts(css(".next-visit h2")) == ["Ravi is going Wed 3 Mar, evening"]
    tab.click("Cancel the booking")
    expect tab.texts(css(".next-visit h2")) == ["Try next Today, evening"]
  })
}
