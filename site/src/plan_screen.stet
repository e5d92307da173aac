// A volunteer's first screen, which says where to go back to, and when.
import time { Date }
import ../../share/slots { Part }
import ../../src/areas
import ../../src/plan { Plan, Stop }
import ./add_households { AddButton }
import ./area_filter { AreaFilter, stage_link }
import ./layout { Shell }
import ./next_visit { who_is_going }
import ./tried_grid { PartIcon }

view PlanScreen(edit area: Text = "", edit date: Date? = none) at "/visits" in Shell {
  live my_areas = await Server.areas.mine()
  live week = await Server.plan.show(@area, @date)

  <title>"Return visits"</title>
  <header>
    <hgroup>
      <h1>"Return visits"</h1>
      <p>"Where to go back to, and the best time to try."</p>
    </hgroup>
    if not @my_areas.is_empty() { <AddButton my_areas={@my_areas}/> }
  </header>
  if @my_areas.is_empty() {
    <p class="empty">"You have no area yet. A coordinator will put you on a team."</p>
    return
  }
  <div class="row">
    <AreaFilter choices={@my_areas} name={edit @area}/>
    <a class="button" href={stage_link(:not_visited, @area)}>
      "{@week.not_visited_count} not visited"
    </a>
    <a class="button" href={stage_link(:tried_enough, @area)}>
      "{@week.tried_enough_count} can be closed"
    </a>
    <a class="button" href={stage_link(:to_be_checked, @area)}>
      "{@week.to_be_checked_count} to be checked"
    </a>
  </div>
  if not @week.mine.is_empty() { <MyBookings week={@week}/> }
  <div class="days" role="group" aria-label="Day">
    for day in @week.days key "{day.date}" {
      <button
        class="plain"
        class.quiet={day.stop_count == 0}
        aria-pressed={day.date == @week.shown_date}
        on.click={@date = day.date}
      >
        "{slots.day_name(day.date, @week.today)} "
        <strong>"{day.stop_count}"</strong>
      </button>
    }
  </div>
  <div class="parts">
    for part in Part.all {
      <PartColumn part={part} stops={@week.stops.filter(stop => stop.next.slot.part == part)}/>
    }
  </div>
}

view MyBookings(week: Plan) {
  <div class="card stack mine">
    <h2>"You're going to"</h2>
    <ul class="list">
      for stop in week.mine key stop.home.id {
        <li>
          <div>
            <a href="/households/{stop.home.id}">"{stop.home.address}, {stop.home.area}"</a>
            <small>" {errand(stop)}"</small>
          </div>
          <strong>
            "{slots.day_name(stop.next.slot.date, week.today)}, {stop.next.slot.part.name}"
          </strong>
        </li>
      }
    </ul>
  </div>
}

view PartColumn(part: Part, stops: List<Stop>) {
  <div class="part {part.name}">
    <h2><PartIcon part={part}/>{part.label}<small>{part.hours}</small></h2>
    if stops.is_empty() { <p class="muted">"Nothing is planned."</p> }
    for stop in stops key stop.home.id {
      <a class="stop" href="/households/{stop.home.id}">
        <strong>{stop.home.address}</strong>
        <span>" {errand(stop)} "</span>
        <small>"{stop.home.area} · {stop.home.missed} missed "</small>
        if not stop.note.is_empty() { <q>{stop.note}</q> }
        if stop.next.booked is some(booked) {
          <span class="badge primary">" {who_is_going(booked)}"</span>
        }
      </a>
    }
  </div>
}

fn errand(stop: Stop) -> Text {
  if stop.home.stage is :to_be_checked { return "Check whether it's a home" }
  if stop.home.person.is_empty() { "List the adults" } else { "Ask for {stop.home.person}" }
}
