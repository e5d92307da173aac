// Listing a household's adults, and showing who was drawn.
import calls
import icons { Icon }
import locale
import widgets/dialog
import ../../src/doorstep { Drawn }
import ../../src/draws

pub view ListingForm(id: Text) {
  var row_count = 4

  // A draw can't be undone, so the list is read back first.
  fn confirm_and_draw(nicknames: List<Text>) {
    listed = nicknames.filter(name => not name.is_blank())
    if listed.is_empty() { fail calls.invalid("List at least one adult.") }
    detail = "You've listed {locale.list(listed)}. The draw happens once, and nobody can be added or swapped afterwards."
    if await dialog.confirm(
      "Is that every adult?",
      detail,
      accept: "Yes, draw",
      decline: "Go back",
    ) {
      _ = await Server.draws.draw(id, listed)
    }
  }

  <form class="card" on.submit={await confirm_and_draw(form)}>
    <hgroup>
      <h2>"Who lives here?"</h2>
      <p>
        "List everyone who is 18 or older and usually sleeps here, including those who are out right now. Nicknames are enough."
      </p>
    </hgroup>
    <ol class="adults">
      for row in 1..=@row_count key row {
        <li>
          <input
            name="nicknames"
            aria-label="Adult {row}"
            maxlength="40"
            autocomplete="off"
            autofocus={row > 4}
          />
        </li>
      }
    </ol>
    <div class="row">
      <button type="button" disabled={@row_count == 20} on.click={@row_count += 1}>
        <Icon name={icons.plus}/>"Another adult"
      </button>
      <button class="primary end"><Icon name={icons.dices}/>"Draw one"</button>
    </div>
  </form>
}

pub view DrawnCard(drawn: Drawn, children: view()) {
  <article class="card stack drawn">
    <h2><small class="eyebrow">"Ask for"</small>" "<strong>{drawn.person}</strong></h2>
    <ul class="slips" aria-label="Adults who were listed">
      for adult in drawn.adults { <li class.chosen={adult == drawn.person}>{adult}</li> }
    </ul>
    <p class="fine-print">
      <Icon name={icons.lock}/>
      "Drawn from {drawn.adults.size.with_noun("adult", "adults")} listed by {drawn.made.name}. Nobody else can answer in their place."
    </p>
    children()
  </article>
}
