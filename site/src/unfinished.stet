// Erasing the unfinished interviews that a phone keeps as drafts.
import drafts

// site.Config's `erase_unsent_at_sign_out` would erase them when a session merely ends, too.
pub fn erase_all_and_sign_out() {
  for draft in drafts.all { drafts.discard(draft) }

  // `discard` passes over a draft that's being sent. This area has only this account's drafts.
  for key in Storage.keys(:unsent) { _ = Storage.set(:unsent, key, none) }
  Server.sign_out("/")
}
