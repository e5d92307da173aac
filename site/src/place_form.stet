// Correcting a household's address and directions, or removing one that was added by mistake.
import calls
import editing { Draft }
import icons { Icon }
import router
import widgets/dialog
import ../../src/doorstep { Doorstep }
import ../../src/households
import ./layout { Field }

pub view EditButton(home: Doorstep) {
  var is_open = false

  <button class="ghost" on.click={@is_open = true}><Icon name={icons.pencil}/>"Edit"</button>
  if @is_open { <PlaceDialog home={home} on.close={@is_open = false}/> }
}

view PlaceDialog(home: Doorstep, on.close) {
  // allow(unchecked-edit): A Seen guards this save, since a call with an Edit can't return an id.
  var draft = Draft.of(home.place)
  live decision = calls.deciding_on(home.place)

  fn remove() {
    if await dialog.confirm(
      "Remove {home.place.address}?",
      accept: "Remove it",
      is_destructive: true,
    ) {
      await Server.households.remove(home.id, @decision.seen)
      router.replace("/households")
    }
  }

  <dialog.Dialog aria-label="Edit household" on.close={on.close()}>
    <form
      edits={edit @draft}
      key={home.id}
      on.submit={
        id = await Server.households.correct(home.id, @decision.seen, form)
        if id == home.id { on.close() } else { router.replace("/households/{id}") }
      }
    >
      <h2>"Edit household"</h2>
      <Field label="House, lane and floor" value={edit @draft.address} required/>
      <Field label="How to find it" value={edit @draft.directions}/>
      <footer>
        if not home.is_visited {
          <button type="button" class="ghost" on.click={await remove()}>"Remove"</button>
        }
        <button type="button" on.click={on.close()}>"Cancel"</button>
        <button class="primary">"Save"</button>
      </footer>
    </form>
  </dialog.Dialog>
}
