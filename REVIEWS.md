# Reviews

## 2027-01-07, of 4dd469b
One bug, which needs a full server. No wrong payload, plan or sheet was found, and no way into another team's data.

### Bug: when memory is full, a busy track owner can't lower a limit
**Input,** with `STET_MEMORY=256M`:
1. Ola's team is a track owner. Its route has one section, Spur: 8,000 kg per metre, and 20,000 kg an axle up to 120 km/h. Tipper (21,700 kg, 4 axles, 14,040 mm) has a payload of 58,300 at 100 km/h.
2. Ola makes 1,000 writes, each with an `Idempotency-Key` of its own, as a tool that keeps figures in sync would. Saving Tipper again will do.
3. Another team adds routes, and then wagon types, until it gets a 507, much as test/full.py does.
4. Ola sends `PUT /teams/:team/routes/:id/sections/Spur` with a new `Idempotency-Key` and `{"revision":1,"max_kg_per_metre":8000,"bands":[{"up_to_kmh":120,"max_axle_kg":15000}]}`.

**Right answer:** 200, and then a payload of 38,300. NOTES.md says that when memory is full, "a track owner can still change a route's limits, unless that adds more than about 1 KB to the route". This adds nothing to it.

**What it did:** 507 `memory`, "there's no room to save it". Planners are still told 58,300, which is 20,000 kg over the limit that Ola tried to set. Replacing the route gets a 507 too.

With 999 writes in step 2, the edit works. It also works without the header, but the refusal doesn't say so. If the 1,000 writes are edits of Spur on a server that's already full, the next is refused likewise, and still is after a restart.

The same 507 came once after only two keyed writes: another track owner had grown its routes a section at a time until it was refused, and the server had been restarted. Five more tries didn't repeat that.

### For the owner to decide
Each of these was seen, and may be deliberate.
- **A stale edit of a wagon type undoes a colleague's.** Ola corrects Tipper's tare from 21,700 to 23,000. Mia then renames it from the copy that she read earlier, gets 200, and the payload goes back up by 1,300 kg. Routes have a `revision` against this, and wagon types don't. Deleting a route needs none either.
- **A payload can be more than the wagon is built for.** Over track that takes 40,000 kg an axle, Tipper gets 138,300, and a `stepped_payload_kg` of 138,000 for the loading order.
- **Track that two routes share is lowered in only one.** With Spur lowered to 15,000 in one route, that gives 38,300, and the other still gives 58,300.
- **A leaked password can't be replaced, nor an admin removed.** No route changes a password. After a restart with a new `ADMIN_PASSWORD`, only the old one works. With a new `ADMIN_NAME`, the old admin still makes invitations.
- **A manager who is removed can go on reading** the team's wagon types with a key that they made, until someone revokes it.
- **Any manager can put anyone in their team.** If they make that person a manager and then leave, that person can't leave. If they add and remove them, that person's repeat of an earlier write, in any team, gets 409.
- **When memory is full, a heavier tare can't be saved** with an `Idempotency-Key` (507), so the payload stays too high. Without the header it's saved.
- **A data file that's cut short brings old limits back.** With `state.1` cut to half of its contents, the server started at revision 123 of 301, and gave 53,808 in place of 18,300. The only sign was a line in its log.
- **`stepped_payload_kg` is rounded down,** where the ticket says nearest. That's the open question in NOTES.md. Rounding up would break SPEC.md, so I'd keep it.

### What else was tried, on the built server
- 4,200 questions over small routes with many ties, and with unsorted and repeated bands. The payload, step, planned speeds and both sheets matched a separate model.
- 47 odd section names, as recorded, edited and written to a sheet. A `/` has to be sent as `%2F`. Also malformed steps, loads, bodies, revisions and paging, and README.md's examples.
- A team's routes as a stranger, another team, its key, another track owner and the admin. Repeats with the same and with a different body.
- 16 edits at once from one revision, 297 edits under six readers, kills and restarts, a second server on the same data, and data from an early build (19ef8d1).
- The largest route (under 30 ms to record, and 2 ms to answer), a flooded cache, and paging past 1,000 hidden routes. With memory full: logging in, revoking a key, removing a person and withdrawing an approval.

## 2027-01-07, second review, of c4784cf
Two new bugs. The code hasn't changed since the review above, so its bug is still open. This one looked elsewhere, and didn't check the arithmetic or README.md's "proved" again.

### Bug 1: someone who joins under their email address can never be added to a team
**Input:**
1. The admin makes an invitation, and Ann sends `POST /join` with `name=ann@rail.example&password=ann+password&code=…`. She gets 200, and can log in.
2. Ola, a team's manager, sends `POST /teams/:team/members` with `{"name":"ann@rail.example","role":"member"}`.

**Right answer:** 200, with Ann in the team. README.md says that the new person chooses a name, and then "a manager can add them", and NOTES.md says that a manager adds an account by its name. If such a name can't be used, the join should be refused, which would leave her code good.

**What it did:** 400, "name: isn't an account's name", also after a restart. Ann gets 404 for the team's payloads. Her code is used up and no route renames an account, so she needs a new invitation and a second account. In a team that she founds, she's listed under that very name, and another manager who tries to change her role gets the same 400.

`ann@quarry` and `bo@` fail too. `@ann` works, and so does an address in `ADMIN_NAME`. The only sign is `"unconfirmed":true` in the replies to her join and login, and no route confirms a name.

### Bug 2: when memory is full, the largest route's limits can't always be lowered
This needs no `Idempotency-Key`, unlike the earlier bug.

**Input,** with `STET_MEMORY=256M`:
1. Ola records a route of Spur (8,000 kg per metre, and 20,000 kg an axle up to 120 km/h) and 999 of test/service.py's `largest_section`. Tipper's payload at 100 km/h is 58,300.
2. Another track owner adds routes of 300 such sections until it's refused, then routes of 30, and then wagon types until it gets a 507.
3. Ola replaces the route with the same sections, but with Spur at 15,000 kg an axle. That's 2.1 MB of JSON.
4. Or, in place of step 3, Ola sends `PUT …/sections/Spur` with 15,000 kg and the current revision, in rounds of 30. The order is a round, step 2 again, a round, a restart, a round, step 2 again, and a last round.

**Right answer:** 200 each time, and a payload of 38,300. NOTES.md says that a track owner can still change a route's limits when memory is full, and that "for the largest route, that takes a memory limit of 256 MB or more". Neither edit adds to the route.

**What it did:**
- Step 3 got 500 `unsure`, "it may have been done", on all three servers tried, and the payload stayed at 58,300. With 512M it got a 503, and with 1G it worked. With short ASCII names (1 MB of JSON) it worked at 256M.
- In step 4, edits after the restart got 507 on all six servers tried, and on three of them the whole last round did. After 15 s of quiet, at least the next four edits worked. It didn't happen with 512M, with short names, or to a small route.

### For the owner to decide
Each of these was seen, and may be deliberate.
- **After an old copy of the data is restored, a stale edit can get through.** Mia reads revision 2, with Spur at 21,000. A copy at revision 1 is restored, and Ola lowers Spur to 15,000, which is revision 2 again. Mia's replacement then gets 200, and the payload goes from 38,300 to 62,300. A key that was revoked since the copy works again, too.
- **Two track owners can have the same name, and so can their routes.** `GET /routes` then shows two of "Quarry" by "Rail", with different limits, and only the ids differ. The admin approves a team by its id, and only sees its name afterwards.
- **Account names can look alike.** `оla`, with a Cyrillic о, and `ｏla` both join beside `ola`. A manager who pastes one lets in the wrong person.
- **A wagon that's too heavy at any speed can be told that speed is the trouble.** Line takes 22,500 kg an axle and Bridge 4,000, both up to 60 km/h. At 100, Tipper is `unusable` at Line, limited by `speed`. Only at 60 is Bridge named, with `excess_kg` 5,700.
- **A tare that's typed in tonnes is accepted.** With `tare_kg` 22, the payload over 21,000 kg an axle is 83,978, which overloads the track by nearly 22 tonnes.
- **`/healthz` says `ok` while nothing can be saved.** With the data folder removed, moved or replaced under the server, lowering a limit got 503, and planners still got the old payload.

### What else was tried, on the built server
- 25 odd account names, odd invitation codes and key labels, an existing account's name in `ADMIN_NAME`, a logout across a restart, and logging in during 40 wrong guesses.
- Repeated query and JSON fields, decimals, huge revisions, bad UTF-8, conditional and range headers, and one team's cursor on another's lists. The largest route indented to 3.7 MB, and malformed bodies of a few MB, which were refused within 0.2 s.
- Races at the quotas of teams, routes, wagon types and keys, and 32 writes at once with one idempotency key.
- 10,000 edits of four of the largest routes under 16 readers, with kills afterwards. No payload or plan was stale, and no edit was lost.
- Data reached through a link, a data file replaced while in use, writes that fail at a limit on file size, and a flipped bit at seven places in the data. The server either refused to start or had every saved edit.
