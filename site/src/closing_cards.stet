// Closing a household without an interview, and what's shown once it's closed.
import calls
import icons { Icon }
import widgets/dialog
import ../../share/closing
import ../../src/doorstep { Doorstep }
import ../../src/outcomes
import ./interview_screen

pub const reopening = "Nobody will be sent here again, unless a coordinator reopens it."

pub view ClosingCard(home: Doorstep) {
  live decision = calls.deciding_on(home.standing)

  fn close_unreachable() {
    if await dialog.confirm("Give up on {home.place.address}?", reopening, accept: "Close it") {
      await Server.outcomes.close_unreachable(@decision.seen)
    }
  }

  fn close_declined() {
    if await dialog.confirm("Did they decline to take part?", reopening, accept: "Close it") {
      await Server.outcomes.close_declined(@decision.seen)
    }
  }

  <article class="card stack">
    <hgroup>
      <h2>"Before giving up"</h2>
      <p>"It takes three missed visits, on three different dates."</p>
    </hgroup>
    <ul class="checklist">
      for tick in closing.checklist(home.misses.map(miss => miss.slot)) {
        <Check label={tick.need.label} done={tick.visit?.text()}/>
      }
      if home.needs_later_visit {
        <Check label="A visit on a later date than the draw" done={none}/>
      }
    </ul>
    <div class="actions">
      <button disabled={not home.is_tried_enough} on.click={await close_unreachable()}>
        "Close as unreachable"
      </button>
      <button on.click={await close_declined()}>"They declined"</button>
    </div>
  </article>
}

view Check(label: Str, done: Text?) {
  <li class.done={done is not none}>
    <Icon name={if done is none { icons.circle_dashed } else { icons.circle_check }}/>
    {label}" "
    <small>{done else "Still to do"}</small>
  </li>
}

pub view ClosedCard(home: Doorstep, is_coordinator: Bool) {
  live decision = calls.deciding_on(home.standing)
  live status = home.standing.status
  live person = home.drawn?.person else "This household"

  <article class="card stack outcome">
    <hgroup>
      <h2>{@status.label}</h2>
      <p>
        match @status {
          :interviewed => "{@person} has answered. Nobody needs to go back."
          :unreachable => "{@person} couldn't be reached on a morning, an evening or a weekend."
          :not_a_home => "Two people have found that nobody lives here. Nobody needs to go back."
          else => "This household chose not to take part. Please don't knock again."
        }
      </p>
    </hgroup>
    <div class="actions">
      <a class="button primary" href="/visits">"On to the next door"</a>
      if @status is :unreachable and home.drawn is not none {
        <a class="button" href={interview_screen.address_for(home.id)}>
          "Interview them after all"
        </a>
      }
      if is_coordinator and @status != :interviewed {
        <button on.click={await Server.outcomes.reopen(@decision.seen)}>"Reopen"</button>
      }
    </div>
  </article>
}
