// A coordinator's first screen, which says how many households remain open, and where.
import extra/data_table
import ../../share/percent
import ../../src/progress { AreaProgress, Tally, Work }
import ./area_filter { stage_link }
import ./layout { Shell }
import ./name_and_email { NameAndEmail }
import ./stages { StageLabel, Street }

view ProgressScreen() at "/progress" in Shell {
  live campaign = await Server.progress.show()

  <title>"Progress"</title>
  <h1>"Progress"</h1>
  if @campaign.overall.stages.all(item => item.count == 0) {
    <FirstSteps/>
    return
  }
  <Totals overall={@campaign.overall}/>
  <section>
    <h2>"Every door, by area"</h2>
    <div class="row legend">
      for item in @campaign.overall.stages {
        <a class="button small" href={stage_link(item.stage)}>
          <StageLabel stage={item.stage}/>" "<strong>"{item.count}"</strong>
        </a>
      }
    </div>
    <div class="tiles">
      for area in @campaign.areas { <AreaCard area={area}/> }
    </div>
  </section>
  <section>
    <h2>"Who has done what"</h2>
    <WorkTable people={@campaign.people}/>
  </section>
}

view FirstSteps() {
  <article class="card stack">
    <h2>"Set up your survey"</h2>
    <ol>
      <li><a href="/people">"Invite your volunteers"</a>", who each get a link by email."</li>
      <li><a href="/areas">"Add your areas"</a>", and choose a team for each."</li>
      <li>
        <a href="/households">"Paste in the addresses"</a>
        ", or let volunteers add doors as they walk."
      </li>
    </ol>
  </article>
}

view Totals(overall: Tally) {
  <dl class="stats">
    <div>
      <dt>"Still open"</dt>
      <dd>{overall.open.with_commas()}</dd>
      <dd>"of {overall.total.with_noun("household", "households")}"</dd>
    </div>
    for item in overall.stages if not item.stage.is_open() {
      <div>
        <dt>{item.stage.label}</dt>
        <dd>{item.count.with_commas()}</dd>
        if item.stage is :not_a_home {
          <dd>"left out of the totals"</dd>
        } else {
          <dd>"{percent.of(item.count, overall.total)}% of households"</dd>
        }
      </div>
    }
  </dl>
}

view AreaCard(area: AreaProgress) {
  <article class="card stack area">
    <div class="row">
      <h3>{area.name}</h3>
      <span class="muted end">"{area.tally.open} of {area.tally.total} open"</span>
    </div>
    <Street stages={area.tally.stages}/>
  </article>
}

view WorkTable(people: List<Work>) {
  live columns = [
    data_table.column("name", "Name", cell_class: "wrap"),
    data_table.column("draws", "Draws"),
    data_table.column("average", "Adults per list", numeric: true, has_data: false),
    data_table.column("missed", "Missed visits"),
    data_table.column("declined", "Declined"),
    data_table.column("not_homes", "Not a home"),
    data_table.column("interviewed", "Interviews"),
  ]
  live table = data_table.table(people, work => work.user_id, @columns, default_sort: "name")

  <data_table.Table table={@table} label="Work by person" empty="Nobody has knocked yet.">
    view cell(work, field) {
      match field {
        "name" => <NameAndEmail name={work.name} email={work.email}/>
        "average" => if work.draws > 0 { {(F64(work.adults) / F64(work.draws)).to_fixed(1)} }
        else => "{@table.cell_text(work, field)}"
      }
    }
  </data_table.Table>
  if @table.page_count > 1 { <data_table.Footer table={@table}/> }
}
