// One household, as a volunteer sees it on the doorstep.
import ../../src/account
import ../../src/doorstep { Doorstep }
import ./closing_cards { ClosedCard, ClosingCard }
import ./draw_cards { DrawnCard, ListingForm }
import ./history { HistoryCard }
import ./interview_screen
import ./layout { Shell }
import ./miss_form { MissButton }
import ./next_visit { NextVisitCard }
import ./place_form { EditButton }
import ./report_cards { ReportButton, WaitingReportCard }
import ./response_card { ResponseCard }
import ./unfinished { EraseOnceEnded }

view HouseholdScreen(id: Text) at "/households/{id}" in Shell {
  live home = await Server.doorstep.show(id)
  live me = await Server.account.me()

  <title>{@home.place.address}</title>
  <EraseOnceEnded home={@home}/>
  <header>
    <hgroup>
      <h1>{@home.place.address}</h1>
      <p>
        {@home.area_name}
        if not @home.place.directions.is_blank() { " · {@home.place.directions}" }
      </p>
    </hgroup>
    <EditButton home={@home}/>
  </header>
  if @home.standing.status is :open {
    <OpenHousehold home={@home}/>
  } else {
    <ClosedHousehold home={@home} is_coordinator={@me.is_coordinator}/>
  }
}

view OpenHousehold(home: Doorstep) {
  <div class="doorstep">
    <div class="stack"><AtTheDoor home={home}/></div>
    <div class="stack beside">
      if home.next is some(next) { <NextVisitCard home={home} next={next}/> }
      <ClosingCard home={home}/>
    </div>
    <HistoryCard home={home}/>
  </div>
}

view AtTheDoor(home: Doorstep) {
  if home.drawn is some(drawn) {
    <DrawnCard drawn={drawn}>
      <div class="actions">
        <a class="button primary" href={interview_screen.address_for(home.id)}>
          "Start the interview"
        </a>
        <MissButton home={home}/>
      </div>
    </DrawnCard>
  } else {
    <WaitingReportCard home={home}/>
    <ListingForm id={home.id}/>
    <article class="card stack">
      <h2>"Can't list the adults?"</h2>
      <div class="actions"><MissButton home={home}/><ReportButton home={home}/></div>
    </article>
  }
}

view ClosedHousehold(home: Doorstep, is_coordinator: Bool) {
  <div class="doorstep">
    <ClosedCard home={home} is_coordinator={is_coordinator}/>
    if is_coordinator and home.standing.status is :interviewed {
      <div class="beside"><ResponseCard standing={home.standing}/></div>
    }
    <HistoryCard home={home}/>
  </div>
}
