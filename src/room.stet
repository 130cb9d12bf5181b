// What a full server allows. Other teams can fill the server's memory, and that mustn't stop a
// limit from being lowered or a wagon type from being corrected. So once it's full:
// - It adds no team, team member, key, route or wagon type (`check_addition`, `check_seat`).
// - A replacement may only grow a little, and later not at all (`check_route`, `check_wagon_type`).
// - An edit of one section isn't checked, since a lower limit can need another band, and a
//   section's bands are few. Nor is a removal.
// - An edit from a revision ignores its idempotency key (`drop_idempotency_key_if_full`).
// - Edits and removals of figures may use the store's own reserve (`allow_corrections`).
import error
import serving
import server/http { Request, SignedIn }
import server/rules { Actor }
import server/saved_state { Tx }
import ./state { Route, State, WagonType }

// The server is full once it uses this much of its memory limit.
//
// The store would take new data until 75%. But from there the runtime stops large requests, and
// from 78% the store refuses even an edit that adds nothing. The gap is for the cache, what large
// edits leave behind and the largest request, which together take about 11% of 256 MB (see
// slow/crowd_out.py).
const full_percent = 58

// A correction can need a longer name or another band, so on a server that's only just full, a
// replacement may still add `small_growth_bytes`. Enough of those would use up the gap, so they
// stop at this second mark.
const no_growth_percent = 62
const small_growth_bytes = 1_024

// How much more may be stored. The server is full unless there's plenty.
pub type Room = plenty | little | nothing

// A change can't measure memory, so call this just before it.
pub fn left() -> Room {
  if serving.lasts_past(no_growth_percent, 0) { return :nothing }
  if serving.lasts_past(full_percent, 0) { :little } else { :plenty }
}

fn no_room() -> error.Error {
  error.new(507, "memory is full, so nothing was saved", code: "memory")
}

// Fails with 507 unless a new row may be stored.
pub fn Room.check_addition(self) {
  if self is not :plenty { fail no_room() }
}

// Fails with 507 unless this request may give someone a seat in a team, or another role in theirs.
// A change of role adds no row. But with an idempotency key, its reply is stored, and the server
// can't go without that, since there's no revision to stop a repeat.
pub fn Room.check_seat(self, request: Request, is_new: Bool) {
  if is_new or request.header("idempotency-key") is not none { @check_addition() }
}

table Room.fits_growth(self, bytes: Int) -> Bool {
  :plenty  | _ => true
  :little  | _ => bytes <= small_growth_bytes
  :nothing | _ => bytes <= 0
}

fn Room.check_growth(self, bytes: Int) {
  if not @fits_growth(bytes) { fail no_room() }
}

// Fails with 507 unless the replacement fits in the current route's place.
pub fn Room.check_route(self, current: Route, replacement: Route) {
  @check_growth(stored_bytes(replacement) - stored_bytes(current))
}

// Counts each text's bytes, and 8 for each number.
fn stored_bytes(route: Route) -> Int {
  route.name.size + route.sections.sum(section => section.name.size + 8 + 16 * section.bands.size)
}

// The same for a wagon type, of which only the name can grow.
pub fn Room.check_wagon_type(self, current: WagonType, replacement: WagonType) {
  @check_growth(replacement.name.size - current.name.size)
}

// Returns who an edit from a revision is made for. Storing the reply for an idempotency key takes
// room, so a full server goes without. A repeat is then refused for its stale revision.
pub fn Room.drop_idempotency_key_if_full(self, caller: SignedIn<Text>) -> Actor<Text> {
  actor = rules.caller(caller)
  if self is :plenty { actor } else { actor.ignore_idempotency_key() }
}

// Lets a change use the room that the store keeps in reserve, if it edits or removes a stored route
// or wagon type. This runs after every change.
pub fn allow_corrections(before: State, after: State, edit tx: Tx) {
  all_are_new = after.routes.all_changes(before.routes, (_, was, _) => was is none)
    and after.wagon_types.all_changes(before.wagon_types, (_, was, _) => was is none)
  if all_are_new { return }

  tx.allow_when_full()
}
