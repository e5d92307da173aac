// Takes one household through generated steps, on the real server and on a plain model of the rules
// in NOTES.md. The model calls none of the server's code, and counts time in whole hours from the
// start of Monday 1 March in Delhi.
import calls
import server/scenarios { Reply, TestClient, kill, start, wait }
import ../share/slots { Part, march }
import ./campaign { Campaign, family, look, play_campaign, wait_until }
import ./draws
import ./interviews { saying }
import ./outcomes
import ./people { invited }
import ./progress
import ./reports
import ./results { Split }

type Person = asha | ravi | coordinator | stranger

// These lie on both sides of each limit.
table LoggedDay | offset: Int {
  today         | 0
  yesterday     | -1
  week_ago      | -7
  too_late      | -8
  tomorrow      | 1
}

table BookedDay | offset: Int {
  today         | 0
  tomorrow      | 1
  yesterday     | -1
}

table Pause | hours: Int {
  hour      | 1
  few_hours | 3
  night     | 9
  day       | 24
}

type Action =
  | draw
  | miss(LoggedDay, Part)
  | take_back(u8)
  | book(BookedDay, Part)
  | cancel
  | give_up
  | decline
  | reopen
  | interview
  | interview_someone_else
  | erase
  | report
  | confirm
  | dismiss

type Step = act(Person, Action) | wait(Pause) | restart
type Steps = List<Step> where it.size <= 20

data Time { day: Int, part: Part }

fn Time.begins(self) -> Int { (@day - 1) * 24 + [6, 12, 17][Int(@part)] }
fn Time.ends(self) -> Int { (@day - 1) * 24 + [12, 17, 21][Int(@part)] }

data Visit { time: Time, by: Person, is_since_draw: Bool }

data Model {
  hour: Int,
  status: Status = :open,
  drawn_at: Int? = none,
  answered_at: Int? = none,
  visits: List<Visit> = [],
  booked: Time? = none,
  reporter: Person? = none,  // This is whoever made the report that stands.
  credited: Person? = none,
  report_count: Int = 0,
}

fn day_of(hour: Int) -> Int { hour / 24 + 1 }

fn Model.today(self) -> Int { day_of(@hour) }

fn Model.is_tried_enough(self) -> Bool {
  times = @visits.map(visit => visit.time)
  for morning in times.filter(it => it.part is :morning) {
    for evening in times.filter(it => it.part is :evening) {
      for weekend in times.filter(it => it.day % 7 is 6 | 0) {
        if Set.of([morning.day, evening.day, weekend.day]).size == 3 {
          drawn_at = @drawn_at else return true
          return times.any(time => time.day > day_of(drawn_at))
        }
      }
    }
  }

  false
}

// Returns none if there are no answers.
fn Model.took_return_visit(self) -> Bool? {
  hours_waited = (try @answered_at) - (try @drawn_at)
  not @visits.is_empty() or hours_waited >= 1
}

fn Model.pass(edit self, hours: Int) {
  @hour += hours
  if @booked is some(time) and time.ends() <= @hour { @booked = none }
}

// Returns false if the rules refuse the action, and then nothing changes.
fn Model.apply(edit self, who: Person, action: Action) -> Bool {
  if who is :stranger { return false }
  (is_open, is_coordinator) = (@status is :open, who is :coordinator)
  match action {
    :draw if is_open and @drawn_at is none => @drawn_at = @hour
    :miss(day, part) if is_open => return @log(who, Time { day: @today() + day.offset, part })
    :take_back(n) if not @visits.is_empty() => return @take_back(who, Int(n) % @visits.size)
    :book(day, part) if is_open and @booked is none => {
      time = Time { day: @today() + day.offset, part }
      if time.ends() <= @hour { return false }
      @booked = time
    }
    :cancel if @booked is not none => @booked = none
    :give_up if is_open and @is_tried_enough() => @status = :unreachable
    :decline if is_open => @status = :declined
    :reopen if is_coordinator and @status is :declined | :unreachable | :not_a_home =>
      (@status, @credited) = (:open, none)
    :interview if @drawn_at is not none and @status is :open | :unreachable =>
      (@status, @answered_at) = (:interviewed, @hour)
    :erase if is_coordinator and @status is :interviewed =>
      (@status, @answered_at) = (:declined, none)
    :report if is_open and @drawn_at is none and @reporter is none =>
      (@reporter, @report_count) = (who, @report_count + 1)
    :confirm if @reporter is not none and @reporter != who =>
      (@status, @credited) = (:not_a_home, @reporter)
    :dismiss if @reporter is not none => @reporter = none
    else => return false
  }

  if @status is not :open { @booked = none }
  if @status is not :open or @drawn_at is not none { @reporter = none }
  true
}

fn Model.log(edit self, by: Person, time: Time) -> Bool {
  is_since_draw = @drawn_at is some(hour) and hour < time.ends()
  is_repeat = @visits.any(it => it.time == time and it.is_since_draw == is_since_draw)
  if time.begins() > @hour or time.day < max(1, @today() - 7) or is_repeat { return false }
  @visits.push(Visit { time, by, is_since_draw })
  @visits.sort_by(visit => visit.time.begins())
  if @booked == time { @booked = none }
  true
}

fn Model.take_back(edit self, who: Person, position: Int) -> Bool {
  if @visits[position].by != who and who is not :coordinator { return false }
  var without = copy self
  _ = without.visits.remove(position)
  if @status is :unreachable and not without.is_tried_enough() { return false }
  @visits = without.visits
  true
}

// Sends the action as the page would, from a screen that shows `home`.
fn send(client: TestClient, home: Doorstep, action: Action) -> Reply {
  (id, seen, person) = (home.id, calls.Seen.of(home.standing), home.drawn?.person else "Dadi")
  match action {
    :draw => client.post_call(Server.draws.draw(id, family))
    :miss(day, part) =>
      client.post_call(Server.visits.log_miss(id, slot_at(home, day.offset, part), :out, ""))
    :take_back(n) => {
      miss_id = home.misses.get(Int(n) % max(1, home.misses.size))?.id else ""
      client.post_call(Server.visits.take_back(id, miss_id))
    }
    :book(day, part) => client.post_call(Server.bookings.book(id, slot_at(home, day.offset, part)))
    :cancel => client.post_call(Server.bookings.cancel(id, home.next?.booked?.id else ""))
    :give_up => client.post_call(Server.outcomes.close_unreachable(seen))
    :decline => client.post_call(Server.outcomes.close_declined(seen))
    :reopen => client.post_call(Server.outcomes.reopen(seen))
    :interview => client.post_call(Server.interviews.save(id, person, true, saying(:dust)))
    :interview_someone_else => {
      other = if person == "Pinky" { "Chhotu" } else { "Pinky" }
      client.post_call(Server.interviews.save(id, other, true, saying(:dust)))
    }
    :erase => client.post_call(Server.interviews.erase(seen))
    :report => client.post_call(Server.reports.add(id, :empty))
    :confirm => client.post_call(Server.reports.confirm(calls.Seen.of(home.latest_report)))
    :dismiss => client.post_call(Server.reports.dismiss(calls.Seen.of(home.latest_report)))
  }
}

fn slot_at(home: Doorstep, days_ahead: Int, part: Part) -> Slot {
  Slot { date: home.today.plus_days(days_ahead) else never, part }
}

fn expect_same(home: Doorstep, model: Model) {
  expect home.standing.status == model.status
  expect (home.drawn is none) == (model.drawn_at is none)
  expect home.is_tried_enough == model.is_tried_enough()
  expect home.misses.map(it => (it.slot, it.logged.name.lower_ascii(), it.is_after_draw))
    == model.visits.map(
      it => (march(it.time.day, it.time.part), Text(it.by.name), it.is_since_draw)
    )
  booked = if home.next is some(next) and next.booked is not none { some(next.slot) } else { none }
  expect booked == model.booked.map(time => march(time.day, time.part))
  expect home.waiting?.made.name.lower_ascii() == model.reporter.map(who => Text(who.name))
  expect home.reports.size == model.report_count
}

fn expect_same_counts(office: TestClient, model: Model) {
  went_back = model.took_return_visit()
  results = office.send(Server.results.show(""))
  expect results.people
    == Split { at_once: Int(went_back == false), on_return: Int(went_back == true) }
  expect results.homes == Int(model.status is not :not_a_home)

  campaign = office.send(Server.progress.show())
  expect campaign.overall.total == results.homes
  expect campaign.people.sum(it => it.missed) == model.visits.size
  expect campaign.people.first_where(it => it.not_homes > 0)?.name.lower_ascii()
    == model.credited.map(who => Text(who.name))
}

// The steps begin at 5 in the evening on Monday 8 March, a week after the household was added.
fn play_beside_model(steps: [Step]) {
  play_campaign((Campaign { office, asha, ravi, b14, .. }) => {
    clients = [asha, ravi, office, invited("Mal").0]
    var model = Model { hour: 7 * 24 + 17 }
    wait_until(8, "17:05")
    for step in steps {
      match step {
        :act(who, action) =>
          expect_same_reply(clients[Int(who)], look(office, b14), edit model, who, action)
        :wait(pause) => {
          model.pass(pause.hours)
          wait(1h * pause.hours, jumps: 10)
        }
        :restart => {
          kill()
          start([])
        }
      }

      expect_same(look(office, b14), model)
      expect (office.send(Server.interviews.response(b14)) is not none)
        == (model.status is :interviewed)
      expect_same_counts(office, model)
    }
  })
}

// A refusal has to come from the mutation, since one from the store's rules is a 500.
fn expect_same_reply(
  client: TestClient,
  home: Doorstep,
  edit model: Model,
  who: Person,
  action: Action,
) {
  status = send(client, home, action).status()
  if model.apply(who, action) { expect status == 200 } else { expect status is 400 | 403 | 404 }
}

// Chance would seldom get as far as most of these.
type Stage =
  | untouched
  | booked
  | tried
  | drawn
  | drawn_at_night
  | drawn_after_midnight
  | missed_that_day
  | gone_back_for
  | unreachable
  | declined
  | interviewed
  | interviewed_after_a_slip
  | just_drawn
  | drawn_an_hour_ago
  | erased
  | reported
  | reported_by_coordinator
  | tried_and_reported
  | not_a_home
  | tried_and_not_a_home

fn steps_to(stage: Stage) -> List<Step> {
  match stage {
    :untouched => []
    :booked => [:act(:ravi, :book(:today, :evening))]
    :tried => [
      :act(:asha, :miss(:week_ago, :morning)),
      :act(:ravi, :miss(:yesterday, :afternoon)),
      :act(:ravi, :miss(:today, :evening)),
    ]
    :drawn => steps_to(:tried) + [Step.act(:asha, :draw)]
    :drawn_at_night => steps_to(:tried) + [Step.wait(:hour), :wait(:few_hours), :act(:asha, :draw)]
    :drawn_after_midnight =>
      steps_to(:tried) + [Step.wait(:night), :act(:asha, :draw), :wait(:night)]
    :missed_that_day => steps_to(:drawn) + [Step.act(:asha, :miss(:today, :evening))]
    :gone_back_for =>
      steps_to(:missed_that_day) + [Step.wait(:day), :act(:asha, :miss(:today, :morning))]
    :unreachable => steps_to(:gone_back_for) + [Step.act(:asha, :give_up)]
    :declined => steps_to(:drawn) + [Step.act(:asha, :decline)]
    :interviewed => steps_to(:drawn) + [Step.act(:asha, :interview)]
    :interviewed_after_a_slip => [
      :act(:asha, :miss(:today, :evening)),
      :act(:asha, :draw),
      :act(:asha, :interview),
    ]
    :just_drawn => [:act(:asha, :draw)]
    :drawn_an_hour_ago => [:act(:asha, :draw), :wait(:hour)]
    :erased => [
      :act(:asha, :draw),
      :act(:asha, :interview),
      :wait(:day),
      :act(:coordinator, :erase),
      :act(:coordinator, :reopen),
    ]
    :reported => steps_to(:booked) + [Step.act(:asha, :report)]
    :reported_by_coordinator => [:act(:coordinator, :report)]
    :tried_and_reported => steps_to(:tried) + [Step.act(:asha, :report)]
    :not_a_home => steps_to(:reported) + [Step.act(:ravi, :confirm)]
    :tried_and_not_a_home => steps_to(:tried_and_reported) + [Step.act(:ravi, :confirm)]
  }
}

test "the server does what the model does, for each person's every action at every stage"
    with scenarios {
  (stage, who) = (each(Stage.all), each(Person.all))
  action = each(
    Action.draw,
    :miss(:today, :morning),
    :miss(:today, :evening),
    :take_back(0),
    :take_back(1),
    :take_back(4),
    :book(:tomorrow, :morning),
    :cancel,
    :give_up,
    :decline,
    :reopen,
    :interview,
    :interview_someone_else,
    :erase,
    :report,
    :confirm,
    :dismiss,
  )

  // Reopening shows what a closed household has kept.
  play_beside_model(steps_to(stage) + [Step.act(who, action), :act(:coordinator, :reopen)])
}

test "the server does what the model does, for any steps" (stage: Stage, steps: Steps)
    with scenarios {
  play_beside_model(steps_to(stage) + steps)
}
