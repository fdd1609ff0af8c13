// The addresses that several screens link to.

// This is where `OneAttempt`, in attempt_screens.stet, is served.
pub fn attempt_address(pattern_id: Str, apprentice_id: Str, number: Int) -> Href {
  "/patterns/{pattern_id}/attempts/{apprentice_id}/{number}"
}
