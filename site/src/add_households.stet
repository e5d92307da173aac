// Adding the door that you're standing at, or a list of doors for the team to visit.
import icons { Icon }
import router
import widgets/dialog
import widgets/tabs
import widgets/toasts
import ../../src/areas { Area }
import ../../src/households
import ./layout { Field }
import ./paste_result

table Way | label: Str {
  one     | "One door"
  many    | "Paste a list"
}

// A volunteer adds door after door in one area, so this is remembered.
var last_area_id = ""

pub view AddButton(my_areas: List<Area>) {
  var is_open = false

  <button class="primary" on.click={@is_open = true}>
    <Icon name={icons.plus}/>"Add household"
  </button>
  if @is_open {
    <AddDialog my_areas={my_areas} on.close={@is_open = false}/>
  }
}

view AddDialog(my_areas: List<Area>, on.close) {
  var way = Way.one

  // This is chosen once, so that a change to the list of areas can't send the doors elsewhere.
  var area_id = if my_areas.any(area => area.id == @last_area_id) {
    @last_area_id
  } else {
    my_areas.first()?.id else ""
  }

  <dialog.Dialog aria-label="Add households" on.close={on.close()}>
    <div class="stack">
      <h2>"Add households"</h2>
      <label>
        "In which area?"
        <select value={edit @area_id} on.change={@last_area_id = @area_id}>
          for area in my_areas { <option value={area.id}>{area.name}</option> }
        </select>
      </label>
      <tabs.Tabs
        id="ways"
        aria-label="How to add"
        items={Way.all}
        selected={@way}
        on.select={@way = value}
      >
        view label(tab) { {tab.label} }
      </tabs.Tabs>
      <tabs.Panel id="ways">
        match @way {
          :one => <OneDoorForm area_id={@area_id} on.close={on.close()}/>
          :many => <ListForm area_id={@area_id} on.close={on.close()}/>
        }
      </tabs.Panel>
    </div>
  </dialog.Dialog>
}

view OneDoorForm(area_id: Text, on.close) {
  <form
    on.submit={
      added = await Server.households.add(area_id, form)
      if not added.is_new {
        toasts.show("That door was already on the list. Here it is.")
      }
      router.push("/households/{added.id}")
    }
  >
    <Field
      label="House, lane and floor"
      name="address"
      placeholder="B-14, Gali 3, 2nd floor"
      required
      autocomplete="off"
      autofocus
    />
    <Field
      label="How to find it"
      name="directions"
      placeholder="Blue gate, behind the dairy"
      autocomplete="off"
    />
    <footer>
      <button type="button" on.click={on.close()}>"Cancel"</button>
      <button class="primary">"Add and open"</button>
    </footer>
  </form>
}

view ListForm(area_id: Text, on.close) {
  <form
    on.submit={
      pasted = await Server.households.add_many(area_id, form)
      paste_result.show(pasted)
      on.close()
    }
  >
    <label>
      "Addresses, one to a line"<textarea name="addresses" rows="6" required></textarea>
    </label>
    <footer>
      <button type="button" on.click={on.close()}>"Cancel"</button>
      <button class="primary">"Add them all"</button>
    </footer>
  </form>
}
