// Where a coordinator sets up the areas and their teams.
import editing { Draft }
import icons { Icon }
import text_search
import widgets/combobox { Option }
import ../../src/areas { Team }
import ../../src/people { Person }
import ./layout { Shell }
import ./name_and_email { NameAndEmail }

view AreasScreen() at "/areas" in Shell {
  live teams = await Server.areas.teams()
  live everyone = await Server.people.list()

  <title>"Areas"</title>
  <header>
    <hgroup>
      <h1>"Areas and teams"</h1>
      <p>"A volunteer sees the households of an area only while they're on its team."</p>
    </hgroup>
    <a class="button" href="/people"><Icon name={icons.user_plus}/>"Invite volunteers"</a>
  </header>
  <form
    class="row short-form"
    on.submit={
      _ = await Server.areas.add(form)
      form.reset()
    }
  >
    <div><input name="name" aria-label="New area" placeholder="Such as Anand Vihar" required/></div>
    <button class="primary">"Add area"</button>
  </form>
  if @teams.is_empty() {
    <p class="empty">"Add each neighbourhood that you'll survey, and then choose its team."</p>
  }
  <div class="tiles">
    for team in @teams { <AreaCard team={team} everyone={@everyone}/> }
  </div>
}

view AreaCard(team: Team, everyone: List<Person>) {
  var is_renaming = false

  <article class="card stack area">
    if @is_renaming {
      <RenameForm team={team} on.close={@is_renaming = false}/>
    } else {
      <div class="row">
        <h2>{team.area_name}</h2>
        <button
          class="ghost icon end"
          aria-label="Rename {team.area_name}"
          on.click={@is_renaming = true}
        >
          <Icon name={icons.pencil}/>
        </button>
      </div>
    }
    <TeamPicker team={team} everyone={everyone}/>
  </article>
}

view RenameForm(team: Team, on.close) {
  var draft = Draft.of(team.area_name)

  <form
    class="row"
    edits={edit @draft}
    key={team.area_id}
    on.submit={
      await Server.areas.rename(team.area_id, form)
      on.close()
    }
  >
    <div><input aria-label="Area's name" value={edit @draft} required autofocus/></div>
    <button class="primary">"Save"</button>
    <button type="button" on.click={on.close()}>"Cancel"</button>
  </form>
}

view TeamPicker(team: Team, everyone: List<Person>) {
  var search = ""
  live members = everyone.filter(person => team.member_ids.has(person.id)).map(as_option)
  live matches = everyone.filter(person => not person.is_disabled and is_found_by(person, @search))

  fn save(chosen: List<Option>) {
    for member in @members {
      if not chosen.has(member) { Server.areas.set_member(team.area_id, member.value, false) }
    }

    for member in chosen {
      if not @members.has(member) { Server.areas.set_member(team.area_id, member.value, true) }
    }
  }

  <combobox.MultiSelect
    aria-label="Team for {team.area_name}"
    placeholder="Add a volunteer"
    chosen={@members}
    options={@matches.map(as_option)}
    on.search={@search = value}
    on.change={save(value)}
  >
    view row(option) { <PersonLabel id={option.value} everyone={everyone}/> }
    view chip(option) { <PersonLabel id={option.value} everyone={everyone}/> }
  </combobox.MultiSelect>
}

view PersonLabel(id: Text, everyone: List<Person>) {
  person = everyone.first_where(it => it.id == id) else return

  <NameAndEmail name={person.name} email={person.email}/>
}

fn is_found_by(person: Person, search: Str) -> Bool {
  text_search.contains(person.name, search) or text_search.contains(person.email, search)
}

// A screen reader hears the label, as in a chip's "Remove" button.
fn as_option(person: Person) -> Option {
  Option { value: person.id, label: "{person.name} ({person.email})" }
}
