// Signing out, which leaves nothing of an unsaved pattern for the next person at the device.
//
// Stet's own setting for that, `erase_unsent_at_sign_out`, would also erase an apprentice's looms
// when their session only runs out.
import calls
import drafts
import widgets/dialog

// Only the designer's forms keep drafts.
pub action ask_first() {
  skip if running

  if not drafts.all.is_empty() {
    unsaved = drafts.all.size.with_noun("unsaved pattern", "unsaved patterns")
    is_agreed = await dialog.confirm(
      "Sign out, and erase {unsaved}?",
      detail: "New patterns, copies and edits that you haven't saved are removed from this device, so that nobody else can read them.",
      accept: "Erase and sign out",
      decline: "Stay signed in",
      is_destructive: true,
    )
    if not is_agreed { return }
  }

  erase_and_leave()
}

pub fn erase_and_leave() {
  erase_unsaved()
  Server.sign_out("/")
}

// A sign-out waits for any save that's on its way, and one that fails stores its draft again.
task erase_after_saves { await calls.at_sign_out(() => erase_unsaved()) }

fn erase_unsaved() {
  for draft in copy drafts.all { drafts.discard(draft) }

  // That leaves any draft that's being sent.
  for key in Storage.keys(:unsent) { _ = Storage.set(:unsent, key, none) }
}
