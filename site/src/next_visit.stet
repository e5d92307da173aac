// When to go back to a household, and who is going.
import widgets/dialog
import ../../share/slots { Slot }
import ../../src/bookings { Booked, NextVisit }
import ../../src/doorstep { Doorstep }
import ./slot_fields { SlotFields }
import ./tried_grid { TriedGrid }

pub view NextVisitCard(home: Doorstep, next: NextVisit) {
  var is_choosing = false

  <article class="card stack next-visit">
    <h2>
      <small class="eyebrow">{next.booked.map(who_is_going) else "Try next"}</small>
      " {slots.day_name(next.slot.date, home.today)}, {next.slot.part.name}"
    </h2>
    <TriedGrid missed={home.misses.map(miss => miss.slot)} next={next.slot}/>
    <div class="actions">
      if next.booked is some(booked) {
        <button on.click={await Server.bookings.cancel(home.id, booked.id)}>
          "Cancel the booking"
        </button>
      } else {
        <button on.click={_ = await Server.bookings.book(home.id, next.slot)}>
          "I'll go then"
        </button>
        <button on.click={@is_choosing = true}>"Pick another time"</button>
      }
    </div>
  </article>
  if @is_choosing {
    <BookingDialog home={home} suggested={next.slot} on.close={@is_choosing = false}/>
  }
}

pub fn who_is_going(booked: Booked) -> Text {
  if booked.is_mine { "You're going" } else { "{booked.name} is going" }
}

view BookingDialog(home: Doorstep, suggested: Slot, on.close) {
  <dialog.Dialog aria-label="Book a visit" on.close={on.close()}>
    // allow(unchecked-edit): This form only adds a booking, and never replaces one.
    <form
      on.submit={
        _ = await Server.bookings.book(home.id, form)
        on.close()
      }
    >
      <hgroup>
        <h2>"When will you go back?"</h2>
        <p>"If the household has told you a good time, choose that."</p>
      </hgroup>
      <SlotFields dates={home.bookable_dates} today={home.today} initial={suggested}/>
      <footer>
        <button type="button" on.click={on.close()}>"Cancel"</button>
        <button class="primary">"Book it"</button>
      </footer>
    </form>
  </dialog.Dialog>
}
