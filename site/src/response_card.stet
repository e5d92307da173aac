// One household's answers, which only a coordinator sees.
import calls
import widgets/dialog
import ../../src/interviews
import ../../src/outcomes { Standing }

pub view ResponseCard(standing: Standing) {
  live response = Server.interviews.response(standing.id)
  live decision = calls.deciding_on(standing)

  fn erase() {
    detail = "Do this if they take back their consent. The household is then closed as declined. It can't be undone."
    if await dialog.confirm("Erase these answers?", detail, accept: "Erase", is_destructive: true) {
      await Server.interviews.erase(@decision.seen)
    }
  }

  <article class="card stack">
    <h2>"Their answers"</h2>
    if @response is some(some(given)) {
      <dl class="stack">
        for answer in given.answers {
          <div>
            <dt class="eyebrow">{answer.question.english}</dt><dd>{answer.choice.english}</dd>
          </div>
        }
      </dl>
      if not given.comment.is_blank() { <blockquote>{given.comment}</blockquote> }
    }
    <div class="row"><button on.click={await erase()}>"Erase answers"</button></div>
  </article>
}
