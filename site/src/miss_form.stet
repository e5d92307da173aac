// Logging a missed visit. It starts at the present time, so that usually takes two taps.
import icons { Icon }
import widgets/dialog
import widgets/toasts
import ../../share/slots
import ../../share/terms { Reason }
import ../../src/doorstep { Doorstep }
import ../../src/visits
import ./layout { Field }
import ./slot_fields { SlotFields }

pub view MissButton(home: Doorstep) {
  var is_open = false

  <button on.click={@is_open = true}><Icon name={icons.door_closed}/>"Log a missed visit"</button>
  if @is_open { <MissDialog home={home} on.close={@is_open = false}/> }
}

view MissDialog(home: Doorstep, on.close) {
  // The screen may be hours old if the phone has just woken, and the phone's clock may be slow.
  var present = slots.latest(max(Clock.now(), home.latest_slot.start()))

  <dialog.Dialog aria-label="Missed visit" on.close={on.close()}>
    // allow(unchecked-edit): This form only adds a visit, and suggests the present time for it.
    <form
      on.submit={
        await Server.visits.log_miss(home.id, form)
        toasts.show("The visit has been logged.", kind: :success)
        on.close()
      }
    >
      <h2>"Missed visit to {home.place.address}"</h2>
      <SlotFields dates={home.loggable_dates.reversed()} today={home.today} initial={@present}/>
      <fieldset class="choices">
        <legend>"What happened?"</legend>
        for reason in Reason.all {
          <label>
            <input type="radio" name="reason" value={reason.name} checked={reason is :no_answer}/>
            {reason.label}
          </label>
        }
      </fieldset>
      <Field
        label="Note for the next volunteer"
        name="note"
        placeholder="Such as “home after 7”"
        autocomplete="off"
      />
      <footer>
        <button type="button" on.click={on.close()}>"Cancel"</button>
        <button class="primary">"Log visit"</button>
      </footer>
    </form>
  </dialog.Dialog>
}
