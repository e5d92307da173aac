// Where a coordinator sets up the areas.
import ../../src/areas
import ./layout { Shell }

view AreasScreen() at "/areas" in Shell {
  live all_areas = await Server.areas.mine()

  <title>"Areas"</title>
  <h1>"Areas"</h1>
  <form
    class="row"
    on.submit={
      _ = await Server.areas.add(form)
      form.reset()
    }
  >
    <div><input name="name" aria-label="New area" placeholder="Such as Anand Vihar" required/></div>
    <button class="primary">"Add area"</button>
  </form>
  for area in @all_areas {
    <article class="card area"><h2>{area.name}</h2></article>
  }
}
