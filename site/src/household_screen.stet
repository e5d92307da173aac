// One household, as a volunteer sees it on the doorstep.
import ../../src/account
import ../../src/doorstep { Doorstep }
import ./closing_cards { ClosedCard, ClosingCard }
import ./draw_cards { DrawnCard, ListingForm }
import ./history { HistoryCard }
import ./layout { Shell }
import ./miss_form { MissButton }
import ./next_visit { NextVisitCard }
import ./place_form { EditButton }
import ./response_card { ResponseCard }

view HouseholdScreen(id: Text) at "/households/{id}" in Shell {
  live home = await Server.doorstep.show(id)
  live me = await Server.account.me()
  live is_open = @home.standing.status is :open

  <title>{@home.place.address}</title>
  <header>
    <hgroup>
      <h1>{@home.place.address}</h1>
      <p>
        {@home.area_name}
        if not @home.place.directions.is_blank() { " · {@home.place.directions}" }
      </p>
    </hgroup>
    <EditButton home={@home}/>
  </header>
  <div class="doorstep">
    <div class="stack">
      if @is_open {
        <AtTheDoor home={@home}/>
      } else {
        <ClosedCard home={@home} is_coordinator={@me.is_coordinator}/>
      }
      if @me.is_coordinator and @home.standing.status is :interviewed {
        <ResponseCard standing={@home.standing}/>
      }
    </div>
    <div class="stack">
      if @is_open {
        if @home.next is some(next) { <NextVisitCard home={@home} next={next}/> }
        <ClosingCard home={@home}/>
      }
      <HistoryCard home={@home}/>
    </div>
  </div>
}

view AtTheDoor(home: Doorstep) {
  if home.drawn is some(drawn) {
    <DrawnCard drawn={drawn}>
      <div class="row actions">
        <a class="button primary" href="/households/{home.id}/interview">"Start the interview"</a>
        <MissButton home={home}/>
      </div>
    </DrawnCard>
  } else {
    <ListingForm id={home.id}/>
    <article class="card stack">
      <h2>"Can't list the adults?"</h2>
      <div class="row actions"><MissButton home={home}/></div>
    </article>
  }
}
