// Erasing the unfinished interviews that a phone keeps as drafts.
import drafts
import ../../src/doorstep { Doorstep }
import ./interview_screen

// Someone may stop an interview partway, and then their answers aren't ours to keep. This draws
// nothing, and goes on each screen that can say that a household has declined or answered.
pub view EraseOnceEnded(home: Doorstep) {
  live kept = drafts.all.filter(draft => draft.path == interview_screen.address_for(home.id))

  task erase {
    run while home.standing.status is :declined | :interviewed
    restart on @kept

    for draft in @kept { drafts.discard(draft) }
  }
}

// site.Config's `erase_unsent_at_sign_out` would erase them when a session merely ends, too.
pub fn erase_all_and_sign_out() {
  for draft in drafts.all { drafts.discard(draft) }

  // `discard` passes over a draft that's being sent. This area has only this account's drafts.
  for key in Storage.keys(:unsent) { _ = Storage.set(:unsent, key, none) }
  Server.sign_out("/")
}
