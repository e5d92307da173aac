// What has happened at a household, oldest first.
import widgets/dialog
import ../../share/slots
import ../../src/doorstep { Doorstep, Missed, Signature }
import ../../src/visits

pub view HistoryCard(home: Doorstep) {
  <article class="card stack">
    <h2>"History"</h2>
    <ol class="history">
      <Milestone title="Added" signature={home.added}/>
      for miss in home.misses if not miss.is_after_draw { <MissRow id={home.id} miss={miss}/> }
      if home.drawn is some(drawn) {
        <Milestone title="{drawn.person} was drawn" signature={drawn.made}/>
      }
      for miss in home.misses if miss.is_after_draw { <MissRow id={home.id} miss={miss}/> }
    </ol>
  </article>
}

view Milestone(title: Str, signature: Signature) {
  <li class="milestone">
    <div>
      {title}" "<small>"{slots.date_text(slots.today(signature.at))} · {signature.name}"</small>
    </div>
  </li>
}

view MissRow(id: Text, miss: Missed) {
  live logged_on = slots.today(miss.logged.at)

  <li>
    <div>
      {miss.reason.label}" "
      <small>
        "{miss.slot.text()} · {miss.logged.name}"
        if @logged_on != miss.slot.date { " · logged late, on {slots.date_text(@logged_on)}" }
      </small>
      if not miss.note.is_blank() { <q>{miss.note}</q> }
    </div>
    if miss.may_take_back {
      <button
        class="ghost small"
        aria-label="Take back {miss.slot.text()}"
        on.click={
          if await dialog.confirm(
            "Take back this visit?",
            "Do this if it was logged by mistake.",
            accept: "Take it back",
          ) {
            await Server.visits.take_back(id, miss.id)
          }
        }
      >
        "Take back"
      </button>
    }
  </li>
}
