// What became of a pasted list. The layout draws this, so that it's shown even if the form has gone
// by the time that the reply comes.
import storage
import widgets/dialog
import ../../src/households { Pasted }

// A phone may reload the tab while its owner is looking up a line in another app. The slot's name
// is saved in browsers, so changing it would lose what they hold.
live unread = storage.slot("paste-reports", List<Pasted>(), area: :session)

pub fn show(pasted: Pasted) { @unread.change(pastes => pastes.push(pasted)) }

pub view PasteResult() {
  pasted = @unread.value.first() else return

  fn close() { @unread.change(pastes => _ = pastes.remove(0)) }

  <dialog.AlertDialog class="paste-result" aria-label="What was added" on.close={close()}>
    <hgroup>
      <h2>"Added {pasted.added_count.with_noun("household", "households")}"</h2>
      <p>
        if pasted.left_out.is_empty() {
          "No line was left out."
        } else {
          "Left out {pasted.left_out.size.with_noun("line", "lines")}. If one is another door, reword it and add it again."
        }
      </p>
    </hgroup>
    if not pasted.left_out.is_empty() {
      <ol class="list" tabindex="0" aria-label="Lines that were left out">
        for line in pasted.left_out {
          <li>
            <small>"Line {line.number} "</small>
            <div>"“{line.text}” "<small>"was taken for “{line.taken_for}”"</small></div>
          </li>
        }
      </ol>
    }
    <footer><button class="primary" on.click={close()}>"Close"</button></footer>
  </dialog.AlertDialog>
}
