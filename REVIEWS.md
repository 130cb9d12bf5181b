# Reviews

## 2027-01-07, of 4dd469b
One bug, which needs a full server. No wrong payload, plan or sheet was found, and no way into another team's data.

### Bug: when memory is full, a busy track owner can't lower a limit
**Input,** with `STET_MEMORY=256M`:
1. Ola's team is a track owner. Its route has one section, Spur: 8,000 kg per metre, and 20,000 kg an axle up to 120 km/h. Tipper (21,700 kg, 4 axles, 14,040 mm) has a payload of 58,300 at 100 km/h.
2. Ola makes 1,000 writes, each with an `Idempotency-Key` of its own, as a tool that keeps figures in sync would. Saving Tipper again will do.
3. Another team adds routes, and then wagon types, until it gets a 507, much as test/full.py does.
4. Ola sends `PUT /teams/:team/routes/:id/sections/Spur` with a new `Idempotency-Key` and `{"revision":1,"max_kg_per_metre":8000,"bands":[{"up_to_kmh":120,"max_axle_kg":15000}]}`.

**Right answer:** 200, and then a payload of 38,300. NOTES.md says that when memory is full, "a track owner can still change a route's limits, unless that adds more than about 1 KB to the route". This adds nothing to it.

**What it did:** 507 `memory`, "there's no room to save it". Planners are still told 58,300, which is 20,000 kg over the limit that Ola tried to set. Replacing the route gets a 507 too.

With 999 writes in step 2, the edit works. It also works without the header, but the refusal doesn't say so. If the 1,000 writes are edits of Spur on a server that's already full, the next is refused likewise, and still is after a restart.

The same 507 came once after only two keyed writes: another track owner had grown its routes a section at a time until it was refused, and the server had been restarted. Five more tries didn't repeat that.

### For the owner to decide
Each of these was seen, and may be deliberate.
- **A stale edit of a wagon type undoes a colleague's.** Ola corrects Tipper's tare from 21,700 to 23,000. Mia then renames it from the copy that she read earlier, gets 200, and the payload goes back up by 1,300 kg. Routes have a `revision` against this, and wagon types don't. Deleting a route needs none either.
- **A payload can be more than the wagon is built for.** Over track that takes 40,000 kg an axle, Tipper gets 138,300, and a `stepped_payload_kg` of 138,000 for the loading order.
- **Track that two routes share is lowered in only one.** With Spur lowered to 15,000 in one route, that gives 38,300, and the other still gives 58,300.
- **A leaked password can't be replaced, nor an admin removed.** No route changes a password. After a restart with a new `ADMIN_PASSWORD`, only the old one works. With a new `ADMIN_NAME`, the old admin still makes invitations.
- **A manager who is removed can go on reading** the team's wagon types with a key that they made, until someone revokes it.
- **Any manager can put anyone in their team.** If they make that person a manager and then leave, that person can't leave. If they add and remove them, that person's repeat of an earlier write, in any team, gets 409.
- **When memory is full, a heavier tare can't be saved** with an `Idempotency-Key` (507), so the payload stays too high. Without the header it's saved.
- **A data file that's cut short brings old limits back.** With `state.1` cut to half of its contents, the server started at revision 123 of 301, and gave 53,808 in place of 18,300. The only sign was a line in its log.
- **`stepped_payload_kg` is rounded down,** where the ticket says nearest. That's the open question in NOTES.md. Rounding up would break SPEC.md, so I'd keep it.

### What else was tried, on the built server
- 4,200 questions over small routes with many ties, and with unsorted and repeated bands. The payload, step, planned speeds and both sheets matched a separate model.
- 47 odd section names, as recorded, edited and written to a sheet. A `/` has to be sent as `%2F`. Also malformed steps, loads, bodies, revisions and paging, and README.md's examples.
- A team's routes as a stranger, another team, its key, another track owner and the admin. Repeats with the same and with a different body.
- 16 edits at once from one revision, 297 edits under six readers, kills and restarts, a second server on the same data, and data from an early build (19ef8d1).
- The largest route (under 30 ms to record, and 2 ms to answer), a flooded cache, and paging past 1,000 hidden routes. With memory full: logging in, revoking a key, removing a person and withdrawing an approval.
