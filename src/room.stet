// Other teams can fill the server's memory, and that mustn't stop a limit from being lowered or a
// wagon type from being corrected.
import serving
import server/http { SignedIn }
import server/rules { Actor }

// This is a share of the memory limit. From 70%, the store may refuse a new idempotency key.
const full_percent = 60

// Who an edit from a revision is made for. When memory is full, its idempotency key is ignored,
// since storing that takes room. A repeat is then refused for its stale revision.
pub fn editor(caller: SignedIn<Text>) -> Actor<Text> {
  actor = rules.caller(caller)
  if serving.lasts_past(full_percent, 0) { actor.ignore_idempotency_key() } else { actor }
}
