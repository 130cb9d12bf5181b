// Other teams can fill the server's memory, and that mustn't stop a limit from being lowered or a
// wagon type from being corrected.
//
// The store would take new data until 75% of the memory limit is used. But from there the runtime
// stops large requests, and from 78% the store refuses even an edit that adds nothing. So the
// server counts as full sooner. The gap is for the cache, what large edits leave behind and the
// largest request, which together take about 11% of 256 MB (see slow/crowd_out.py).
import error
import serving
import server/http { SignedIn }
import server/rules { Actor }

// How much more may be stored. The server is full unless there's plenty.
pub type Room = plenty | little | nothing

// A change can't measure memory, so call this just before it.
pub fn left() -> Room {
  if serving.lasts_past(62, 0) { return :nothing }
  if serving.lasts_past(58, 0) { :little } else { :plenty }
}

table Room.fits_growth(self, bytes: Int) -> Bool {
  :plenty  | _ => true
  :little  | _ => bytes <= 1_024
  :nothing | _ => bytes <= 0
}

// Fails with 507 unless a stored row may grow by this much.
pub fn Room.check_growth(self, bytes: Int) {
  if not @fits_growth(bytes) { fail no_room() }
}

// Fails with 507 unless a new row may be stored.
pub fn Room.check_addition(self) {
  if self is not :plenty { fail no_room() }
}

fn no_room() -> error.Error {
  error.new(507, "memory is full, so nothing was saved", code: "memory")
}

// Who an edit from a revision is made for. On a full server, its idempotency key is ignored, since
// storing that takes room. A repeat is then refused for its stale revision.
pub fn Room.editor(self, caller: SignedIn<Text>) -> Actor<Text> {
  actor = rules.caller(caller)
  if self is :plenty { actor } else { actor.ignore_idempotency_key() }
}
