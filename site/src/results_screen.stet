// The answers, as a bar for each choice.
import icons { Icon }
import locale
import widgets/tabs
import ../../src/areas
import ../../src/results { Comment, QuestionCounts, Split }
import ./area_filter { AreaFilter }
import ./layout { Shell }

table Grouping | label: Str {
  everyone     | "Everyone"
  by_visit     | "What going back changed"
}

view ResultsScreen(
  edit area: Text = "",
  edit grouping: Grouping = :everyone,
) at "/answers" in Shell {
  live all_areas = await Server.areas.mine()
  live found = await Server.results.show(@area)

  <title>"Answers"</title>
  <header>
    <hgroup>
      <h1>"Answers"</h1>
      <p>
        "{total(@found.people).with_noun("interview", "interviews")}, of which {@found.people.on_return} took a return visit."
      </p>
    </hgroup>
    <div class="row">
      <AreaFilter choices={@all_areas} name={edit @area}/>
      <a class="button" href="/answers.csv" download="answers.csv">
        <Icon name={icons.download}/>"Download all"
      </a>
      <p class="fine-print download-warning">
        <Icon name={icons.lock}/>
        "A team could tell whose answers are whose, so don't pass the spreadsheet to volunteers."
      </p>
    </div>
  </header>
  if total(@found.people) == 0 {
    <p class="empty">"Answers will show here as soon as someone is interviewed."</p>
    return
  }
  <tabs.Tabs
    id="groupings"
    aria-label="Grouping"
    items={Grouping.all}
    selected={@grouping}
    on.select={@grouping = value}
  >
    view label(tab) { {tab.label} }
  </tabs.Tabs>
  <tabs.Panel id="groupings" class="stack">
    if @grouping is :by_visit {
      <p class="row">
        <span class="key at-once">"Reached at the first visit ({@found.people.at_once})"</span>
        <span class="key on-return">"Reached by going back ({@found.people.on_return})"</span>
      </p>
    }
    <div class="tiles">
      for counts in @found.questions {
        <Chart counts={counts} people={@found.people} grouping={@grouping}/>
      }
    </div>
  </tabs.Panel>
  if not @found.comments.is_empty() { <Comments comments={@found.comments}/> }
}

fn total(split: Split) -> Int { split.at_once + split.on_return }

view Chart(counts: QuestionCounts, people: Split, grouping: Grouping) {
  <article class="card chart {counts.question.name}">
    <h2>{counts.question.english}</h2>
    <dl>
      for item in counts.choices {
        <div>
          <dt>{item.choice.english}</dt>
          if grouping is :by_visit {
            <Bar
              class="at-once"
              title="At the first visit"
              count={item.people.at_once}
              among={people.at_once}
            />
            <Bar
              class="on-return"
              title="By going back"
              count={item.people.on_return}
              among={people.on_return}
            />
          } else {
            <Bar count={total(item.people)} among={total(people)}/>
          }
        </div>
      }
    </dl>
  </article>
}

view Bar(count: Int, among: Int, ...dd) {
  live share = if among == 0 { 0.0 } else { F64(count) / F64(among) }

  <dd ...>
    <span class="track">
      <span class="bar" style.width="{(@share * 100.0).round_to(1)}%"></span>
    </span>
    <strong>{locale.percent(@share)}</strong>
    <small>" ({count})"</small>
  </dd>
}

view Comments(comments: List<Comment>) {
  <section>
    <h2>"In their own words"</h2>
    <div class="tiles">
      for comment in comments {
        <figure>
          <blockquote>{comment.text}</blockquote>
          <figcaption>
            <a href="/households/{comment.household_id}">"A resident of {comment.area}"</a>
          </figcaption>
        </figure>
      }
    </div>
  </section>
}
