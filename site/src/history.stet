// What has happened at a household, oldest first.
import widgets/dialog
import ../../share/slots
import ../../src/doorstep { Doorstep, Missed, Signature }
import ../../src/visits

type Entry = milestone(Text, Signature) | miss(Missed)

pub view HistoryCard(home: Doorstep) {
  <article class="card stack">
    <h2>"History"</h2>
    <ol class="history">
      <Milestone title="Added" signature={home.added}/>
      for i, entry in entries(home) key i {
        match entry {
          :milestone(title, signature) => <Milestone title={title} signature={signature}/>
          :miss(miss) => <MissRow key={miss.id} id={home.id} miss={miss}/>
        }
      }
    </ol>
  </article>
}

fn entries(home: Doorstep) -> List<Entry> {
  var timed = List<(Moment, Entry)>()
  if home.drawn is some(drawn) {
    timed.push((drawn.made.at, :milestone("{drawn.person} was drawn", drawn.made)))
  }

  for miss in home.misses { timed.push((time_of(miss, home), :miss(miss))) }
  for report in home.reports {
    timed.push((report.made.at, :milestone("Reported as “{report.finding.label}”", report.made)))
    if report.dismissed is some(dismissed) {
      timed.push((dismissed.at, :milestone("Report dismissed", dismissed)))
    }
  }

  for change in home.status_changes {
    title: Text = match change.status {
      :open => "Reopened"
      :not_a_home => "Confirmed as not a home"
      else => "Closed as {change.status.name}"
    }

    timed.push((change.made.at, :milestone(title, change.made)))
  }

  timed.sorted_by(((at, _)) => at).map(((_, entry)) => entry)
}

// A visit that was logged late goes where it happened.
fn time_of(miss: Missed, home: Doorstep) -> Moment {
  at = min(miss.logged.at, miss.slot.end())
  if home.drawn is some(drawn) and miss.is_after_draw { max(at, drawn.made.at) } else { at }
}

view Milestone(title: Str, signature: Signature) {
  <li class="milestone">
    <div>
      {title}" "<small>"{slots.date_text(slots.today(signature.at))} · {signature.name}"</small>
    </div>
  </li>
}

view MissRow(id: Text, miss: Missed) {
  live logged_on = slots.today(miss.logged.at)

  <li>
    <div>
      {miss.reason.label}" "
      <small>
        "{miss.slot.text()} · {miss.logged.name}"
        if @logged_on != miss.slot.date { " · logged late, on {slots.date_text(@logged_on)}" }
      </small>
      if not miss.note.is_blank() { <q>{miss.note}</q> }
    </div>
    if miss.may_take_back {
      <button
        class="ghost small"
        aria-label="Take back {miss.slot.text()}"
        on.click={
          if await dialog.confirm(
            "Take back this visit?",
            "Do this if it was logged by mistake.",
            accept: "Take it back",
          ) {
            await Server.visits.take_back(id, miss.id)
          }
        }
      >
        "Take back"
      </button>
    }
  </li>
}
