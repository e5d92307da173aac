// One household, as a volunteer sees it on the doorstep.
import ../../src/doorstep
import ./draw_cards { DrawnCard, ListingForm }
import ./layout { Shell }

view HouseholdScreen(id: Text) at "/households/{id}" in Shell {
  live home = await Server.doorstep.show(id)

  <title>{@home.place.address}</title>
  <header>
    <hgroup>
      <h1>{@home.place.address}</h1>
      <p>
        {@home.area_name}
        if not @home.place.directions.is_blank() { " · {@home.place.directions}" }
      </p>
    </hgroup>
  </header>
  <div class="doorstep">
    <div class="stack">
      if @home.drawn is some(drawn) { <DrawnCard drawn={drawn}/> } else { <ListingForm id={id}/> }
    </div>
  </div>
}
