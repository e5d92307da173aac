// The answers, as a bar for each choice.
import icons { Icon }
import widgets/tabs
import ../../share/percent
import ../../src/areas
import ../../src/charts { Chart }
import ../../src/results { Comment, QuestionCharts, Split }
import ./area_filter { AreaFilter }
import ./layout { Shell }

table Grouping | label: Str {
  everyone     | "Everyone"
  by_visit     | "What going back changed"
}

view ResultsScreen(
  edit area: Text = "",
  edit grouping: Grouping = :everyone,
) at "/answers" in Shell {
  live all_areas = await Server.areas.mine()
  live found = await Server.results.show(@area)

  <title>"Answers"</title>
  <header>
    <hgroup>
      <h1>"Answers"</h1>
      <p class="response-rate">{response_rate(total(@found.people), @found.homes)}</p>
      <p>
        "{total(@found.people).with_noun("interview", "interviews")}, of which {@found.people.on_return} took a return visit."
      </p>
    </hgroup>
    <div class="row">
      <AreaFilter choices={@all_areas} name={edit @area}/>
      <a class="button" href="/answers.csv" download="answers.csv">
        <Icon name={icons.download}/>"Download all"
      </a>
      <p class="fine-print download-warning">
        <Icon name={icons.lock}/>
        "A team could tell whose answers are whose, so don't pass the spreadsheet to volunteers."
      </p>
    </div>
  </header>
  if total(@found.people) == 0 {
    <p class="empty">"Answers will show here as soon as someone is interviewed."</p>
    return
  }
  <tabs.Tabs
    id="groupings"
    aria-label="Grouping"
    items={Grouping.all}
    selected={@grouping}
    on.select={@grouping = value}
  >
    view label(tab) { {tab.label} }
  </tabs.Tabs>
  <tabs.Panel id="groupings" class="stack">
    if @grouping is :by_visit {
      <p class="row">
        <span class="key at-once">"Reached at the first visit ({@found.people.at_once})"</span>
        <span class="key on-return">"Reached by going back ({@found.people.on_return})"</span>
      </p>
    }
    <div class="tiles">
      for shown in @found.questions { <ChartCard shown={shown} grouping={@grouping}/> }
    </div>
  </tabs.Panel>
  if not @found.comments.is_empty() { <Comments comments={@found.comments}/> }
}

fn total(split: Split) -> Int { split.at_once + split.on_return }

fn response_rate(answered: Int, homes: Int) -> Text {
  if homes == 0 { return "No homes to count" }
  "{answered.with_commas()} of {homes.with_noun("home", "homes")} answered ({percent.of(answered, homes)}%)"
}

view ChartCard(shown: QuestionCharts, grouping: Grouping) {
  <article class="card chart {shown.question.name}">
    <h2>{shown.question.english}</h2>
    <p class="basis">
      if shown.question.is_about_household() { "Counts households" } else { "Counts adults" }
    </p>
    if grouping is :by_visit {
      <p class="margin at-once">"First visit: {margin_text(shown.at_once)}"</p>
      <p class="margin on-return">"Going back: {margin_text(shown.on_return)}"</p>
    } else {
      <p class="margin">{margin_text(shown.everyone)}</p>
    }
    <dl>
      for position, choice in shown.question.choices() key choice {
        <div>
          <dt>{choice.english}</dt>
          if grouping is :by_visit {
            <Bar
              class="at-once"
              title="At the first visit"
              chart={shown.at_once}
              position={position}
            />
            <Bar
              class="on-return"
              title="By going back"
              chart={shown.on_return}
              position={position}
            />
          } else {
            <Bar chart={shown.everyone} position={position}/>
          }
        </div>
      }
    </dl>
  </article>
}

fn margin_text(chart: Chart) -> Text {
  points = chart.margin else return "Too few to quote"
  "±{points.with_noun("point", "points")}"
}

view Bar(chart: Chart, position: Int, ...dd) {
  live bar = chart.bars[position]
  live share = if chart.weight == 0 { 0.0 } else { F64(@bar.weight) / F64(chart.weight) }

  <dd ...>
    <span class="track">
      <span class="bar" style.width="{(@share * 100.0).round_to(1)}%"></span>
    </span>
    <strong>"{@bar.percent}%"</strong>
    <small>" ({@bar.count})"</small>
  </dd>
}

view Comments(comments: List<Comment>) {
  <section>
    <h2>"In their own words"</h2>
    <div class="tiles">
      for comment in comments {
        <figure>
          <blockquote>{comment.text}</blockquote>
          <figcaption>
            <a href="/households/{comment.household_id}">"A resident of {comment.area}"</a>
          </figcaption>
        </figure>
      }
    </div>
  </section>
}
