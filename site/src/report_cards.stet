// Reporting that a door isn't a home, and checking someone's report.
import calls
import icons { Icon }
import widgets/dialog
import ../../share/slots
import ../../share/terms { Finding }
import ../../src/doorstep { Doorstep }
import ../../src/reports
import ./closing_cards { reopening }

// The dialog stays open if a teammate reports first, so that sending it says who did.
pub view ReportButton(home: Doorstep) {
  var is_open = false

  if home.waiting is none {
    <button on.click={@is_open = true}><Icon name={icons.flag}/>"It isn't a home"</button>
  }
  if @is_open { <ReportDialog home={home} on.close={@is_open = false}/> }
}

view ReportDialog(home: Doorstep, on.close) {
  <dialog.Dialog aria-label="Report a door" on.close={on.close()}>
    <form
      on.submit={
        await Server.reports.add(home.id, form)
        on.close()
      }
    >
      <hgroup>
        <h2>"Report {home.place.address}"</h2>
        <p>"A locked home can look empty, so it stays open until someone else has checked."</p>
      </hgroup>
      <fieldset class="choices">
        <legend>"What did you find?"</legend>
        for finding in Finding.all {
          <label>
            <input type="radio" name="finding" value={finding.name} required/>{finding.label}
          </label>
        }
      </fieldset>
      <footer>
        <button type="button" on.click={on.close()}>"Cancel"</button>
        <button class="primary">"Report it"</button>
      </footer>
    </form>
  </dialog.Dialog>
}

// This view stays between reports, so its decision notices when one has taken another's place.
pub view WaitingReportCard(home: Doorstep) {
  live decision = calls.deciding_on(home.latest_report)

  fn confirm() {
    question = "Have you checked that {home.place.address} isn't a home?"
    if await dialog.confirm(question, reopening, accept: "Close it") {
      await Server.reports.confirm(@decision.seen)
    }
  }

  if home.waiting is some(report) {
    <article class="card stack report">
      <h2><small class="eyebrow">"To be checked"</small>" {report.finding.label}"</h2>
      <p>
        "Reported by {report.made.name} on {slots.date_text(slots.today(report.made.at))}. "
        if report.may_confirm {
          "A locked home can look empty, so check before you confirm."
        } else {
          "Someone else has to confirm it."
        }
      </p>
      <div class="actions">
        if report.may_confirm {
          <button on.click={await confirm()}>"Confirm the report"</button>
        }
        <button on.click={await Server.reports.dismiss(@decision.seen)}>
          "Dismiss the report"
        </button>
      </div>
    </article>
  }
}
