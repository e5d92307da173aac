// When to go back to a household.
import ../../share/slots
import ../../src/doorstep { Doorstep }
import ./tried_grid { TriedGrid }

pub view NextVisitCard(home: Doorstep) {
  <article class="card stack next-visit">
    if home.suggested is some(slot) {
      <h2>
        <small class="eyebrow">"Try next"</small>
        " {slots.day_name(slot.date, home.today)}, {slot.part.name}"
      </h2>
    }
    <TriedGrid missed={home.misses.map(miss => miss.slot)} next={home.suggested}/>
  </article>
}
