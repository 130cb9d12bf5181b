# Route Payload Answers

This HTTP service tells rail freight planners the heaviest load that a wagon type can carry over a route at a chosen speed, and which section sets that limit. For a given load, it also plans how fast each section may be run.

People work in teams. A *track owner* is a team that the admin has approved, and it records routes, which everyone who signs in can read. A route is a list of sections. Each section has a limit on load per metre, and limits on axle load that loosen at lower speeds. Any team records its own wagon types, and only its people and the keys that it gives to its planning tools can see them.

Weights are in whole kilograms, lengths in millimetres and speeds in km/h. [NOTES.md](NOTES.md) has the rules, and [How sure it is](#how-sure-it-is) says what is proved and what is only tested.

## Get a first payload
You need Stet, curl and Python 3. Build the server and start it. The two settings make the admin's account.
```sh
stet build
ADMIN_NAME=admin ADMIN_PASSWORD='admin password' tmp/main
```
It listens on `HOST` and `PORT` (127.0.0.1:8080), and keeps its data in `DATA` (./data). Leave it running, and take the other steps in a second terminal.

**1. Log in.** The helper `api` sends a request with your token, and `field` picks one field from the reply.
```sh
api() { curl -s -H "authorization: Bearer $token" -H 'content-type: application/json' "localhost:8080$@"; }
field() { python3 -c "import json, sys; print(json.load(sys.stdin)['$1'])"; }

token=$(api /login -d '{"name":"admin","password":"admin password"}' | field token)
```
**2. Found a team, and approve it as a track owner,** so that it may record routes. Here the same team also does the planning.
```sh
team=$(api /teams -d '{"name":"Coast Rail"}' | field id)
api /track-owners/$team -X PUT
# {"id":"…","name":"Coast Rail"}
```
**3. Record a route.** This one has two sections. Bridge takes 20,000 kg an axle at up to 120 km/h, and 22,000 kg at up to 80.
```sh
route=$(api /teams/$team/routes -d '{"name":"Coast","sections":[
  {"name":"Plain","max_kg_per_metre":8000,"bands":[{"up_to_kmh":120,"max_axle_kg":22500}]},
  {"name":"Bridge","max_kg_per_metre":8000,"bands":[{"up_to_kmh":120,"max_axle_kg":20000},{"up_to_kmh":80,"max_axle_kg":22000}]}
]}' | field id)
```
**4. Record a wagon type,** with its tare (its empty weight), its axles and its length over the buffers.
```sh
wagon=$(api /teams/$team/wagon-types -d '{"name":"Hopper","tare_kg":22000,"axles":4,"length_mm":14040}' | field id)
```
**5. Ask for the payload** at 100 km/h.
```sh
api "/teams/$team/payload?route=$route&wagon_type=$wagon&speed_kmh=100"
# {"status":"usable","payload_kg":58000,"limited_by":"axle_load","weakest_section":"Bridge","route_revision":1,"computed_at":"…"}
```
At that speed Bridge allows 80,000 kg on four axles. The wagon weighs 22,000 kg, which leaves 58,000 kg for the load. **That's what the track allows, and can be more than the wagon is built for.**

## Read an answer
A payload is rounded down, and of equally weak sections the first is named. `limited_by` is `axle_load`, `metre_load` or `speed`, and is `axle_load` if the two limits tie.

An `unusable` answer has no `payload_kg`. If the tare is too heavy, it has `excess_kg` and names the section that's exceeded most, even if another has no band for the speed.

An answer is reused until the route or the wagon's figures change, and a reused one keeps its `computed_at`.

## Load in steps
If a loader weighs out a fixed amount at a time, add `step_kg`. A usable answer then also has `stepped_payload_kg`, for the loading order.
```sh
api "/teams/$team/payload?route=$route&wagon_type=$wagon&speed_kmh=100&step_kg=1500"
# {"status":"usable","payload_kg":58000,"limited_by":"axle_load","weakest_section":"Bridge","route_revision":1,"computed_at":"…",
#  "stepped_payload_kg":57000}
```
**It's always rounded down** to a multiple of the step. Here 58,500 is nearer, but would overload Bridge. It can be 0, and the answer is then still `usable`. A step changes no other field, not even `computed_at`. The run plan and both sheets ignore it.

## Plan a run
A plan starts from one wagon's load and the train's top speed, and says where the train has to slow. **It gives each section's limit, and leaves braking distances and the train's length to the driver.**
```sh
run="route=$route&wagon_type=$wagon&speed_kmh=100&load_kg=66000"
api "/teams/$team/run-plan?$run"
# {"status":"usable","max_payload_kg":66000,"free_payload_kg":58000,"route_revision":1,"computed_at":"…","steady_speed_kmh":80,
#  "slowings":[{"section":"Bridge","speed_kmh":80,"limited_by":"axle_load","shed_kg":8000}]}

api "/teams/$team/run-plan.csv?$run"
# section,status,speed_kmh,limited_by,shed_kg,excess_kg
# Plain,usable,100,,,
# Bridge,usable,80,axle_load,8000,
```
A section's *planned speed* is the highest, up to `speed_kmh`, at which it allows the load. Its *open speed* is the lower of `speed_kmh` and the top of its fastest band. The plan is `usable` if every section has a planned speed.

| Field | When | What it is |
|-|-|-|
| `steady_speed_kmh` | `usable` | The lowest planned speed |
| `slowings` | `usable` | Each section planned below `speed_kmh`, in route order. Its `limited_by` is `axle_load` if it's below its open speed, and otherwise `speed` |
| `shed_kg` | In an `axle_load` slowing, if the empty wagon could go faster | The least to take off the load to run that section any faster |
| `weakest_section`, `excess_kg`, `limited_by` | `unusable` | The section that the loaded wagon exceeds most at its slowest band (the first of equals), by how much, and which limit (`axle_load` on a tie) |
| `max_payload_kg` | If any load qualifies | The greatest load whose plan is usable |
| `free_payload_kg` | If any load qualifies | The greatest load that every section allows at its open speed |

A plan is reused as an answer is. The sheet has a row for every section, even if the plan is unusable, and a section without a planned speed has its own `limited_by` and `excess_kg` there.

## Bring a new person in
The admin makes an invitation, and passes its code on. It works once, for whoever has it, until its `expires_at`. A join without a good code gets 403 `not_invited`.
```sh
code=$(api /invitations -X POST | field code)

# The new person chooses a name and a password. The reply has their token.
curl -s localhost:8080/join -d "name=ann&password=ann+password&code=$code"

# They can then found a team, or a manager can add them to one.
api /teams/$team/members -d '{"name":"ann","role":"member"}'
```
A name may be an email address, but it's only a name: **nothing checks whose address it is.** So ask someone which name they joined under before you add it.

## Replace the admin
If the admin's password is lost or has leaked, restart with an `ADMIN_NAME` that no account has, and an `ADMIN_PASSWORD` for it. **A new `ADMIN_PASSWORD` alone does nothing.**
```sh
ADMIN_NAME=keeper ADMIN_PASSWORD='keeper password' tmp/main
```
Every earlier admin then becomes an ordinary account, even in sessions that are open, and all unused invitations stop working. Teams, their people and approvals stay, so check what the old admin did. Its password still logs in, and it keeps its place in any team.

A start changes none of this if `ADMIN_NAME` is unset or is any account's name, including an earlier admin's. Nor does it if the new name or password isn't valid: the server logs a warning and runs on. So log in as the new admin to be sure.

## When memory is full
The data is kept in memory. `STET_MEMORY` sets the limit, as in `STET_MEMORY=1G`, and otherwise it's the container's or the machine's. **The server is full at 58% of that,** and new data then gets a 507. The rest is kept free, so that a track owner can still lower a limit, and a team can still correct a wagon type, with or without an `Idempotency-Key`. For the largest route, that takes a limit of **256 MB** or more.

Bands that are added to existing sections come out of that free memory, though it takes tens of thousands of such edits to matter.

## The API
Send a session's token or a team's key as a bearer token. A key works only where it's listed.

| Request | Who | Body or query |
|-|-|-|
| `POST /invitations` | the admin | None. The reply shows `code` once, with `expires_at`, seven days later |
| `POST /join` | anyone with a code | `name`, `password`, `code` |
| `POST /login`, `/logout` | anyone | `name`, `password` |
| `GET`, `POST /teams` | signed in | `name` |
| `GET /teams/:team/members` | the team | |
| `POST /teams/:team/members`, `DELETE …/:id` | its managers | `name`, `role` (`manager` or `member`) |
| `GET`, `POST /teams/:team/keys`, `DELETE …/:id` | its managers | `label`, `password`. The reply shows `key` once |
| `GET /track-owners` | signed in | |
| `PUT`, `DELETE /track-owners/:team` | the admin | |
| `GET /routes`, `GET /routes/:id` | signed in, or a key | |
| `POST /teams/:team/routes`, `PUT`, `DELETE …/:id` | a track owner's team | `name`, `sections`. A PUT also needs the current `revision`, or gets 409 |
| `PUT /teams/:team/routes/:id/sections/:name` | a track owner's team | `bands`, `max_kg_per_metre` and the route's current `revision`. Any other gets 409 `stale_revision` |
| `GET /teams/:team/wagon-types`, `GET …/:id` | the team, or its key | |
| `POST /teams/:team/wagon-types`, `PUT`, `DELETE …/:id` | the team | `name`, `tare_kg`, `axles`, `length_mm`. A PUT also needs the current `revision`, which every reply shows and which starts at 1. Any other gets 409 `stale_revision` |
| `GET /teams/:team/payload` | the team, or its key | `route`, `wagon_type`, `speed_kmh`, and optionally `step_kg`, from 1 to 1,000,000,000 |
| `GET /teams/:team/limits.csv` | the team, or its key | `route`, `wagon_type`, `speed_kmh`. It has a row for each section |
| `GET /teams/:team/run-plan` | the team, or its key | `route`, `wagon_type`, `speed_kmh`, and `load_kg`, from 0 to 1,000,000,000 |
| `GET /teams/:team/run-plan.csv` | the team, or its key | The same. It has a row for each section |
| `GET /healthz` | anyone | |

Every list but that of keys comes in pages. It takes a `limit` from 1 to 200, and `from`, which is the last page's `next`.

A route has up to 1,000 sections with different names, and a section up to 20 bands. A section's name has to fit in a path, so it can't have an ASCII control character such as a tab, or a part that's only `.` or `..` when it's split at `/`, `\` and `;`. Nor can it be just U+FFFD. A band includes its top speed, and can't be stricter than a faster one.

A team has up to 1,000 people, routes and wagon types, and 100 keys. An account founds up to 20 teams.

## If you ran an earlier release
- Earlier releases kept the old admin beside a new one. If you have two, it takes one more new `ADMIN_NAME` to end that.
- They also stored data up to 75% of the memory limit. If yours already takes more than 58%, raise the limit, or an edit of a large route may still be refused.

## How sure it is
A proof covers every input, and a test covers only those that it tries. `stet prove` checks the proofs, and `stet test --scripts` runs the tests.

**These are proved.** The payload that's worked out from the stored figures never overloads any section, and one kilogram more would overload the section that's named. Lowering the speed never lowers it. A plan gives each section the highest speed, up to the train's own, at which it allows the load. Only a track owner's people change its routes, only a team's people and keys read its wagon types, and nobody joins without the admin's invitation.

**These are only tested.** An edit saves the figures that were sent, and the cache gives back what was put in it. Replies and sheets are written out correctly. An invitation works just once, a revoked key stops working, and a new admin ends the old one's rights. A full server still takes a correction.

The rest of this section says exactly where each proof stops. All of them trust Stet's libraries, including the store, the cache, the router and the sign-in that says who is calling.

A section *allows* a load if the loaded wagon, with its weight spread evenly, is within the section's limit per metre and its axle limit at that speed. Nothing checks what the wagon itself is built to carry.

### The answer
**Proved,** for any sections, wagon and speed (src/payload.stet, src/answer.stet):
- The payload is never negative, and every section allows it at that speed.
- The named section wouldn't allow one kilogram more, and `limited_by` is the limit that this would break.
- Lowering the speed never lowers the payload, or makes a usable route unusable.
- If the tare alone exceeds a section's limit, the answer is `unusable` and names such a section. `excess_kg` is exactly how much lighter the wagon would have to be to break no section's limit, and `limited_by` is the limit that sets that.
- Otherwise it's only `unusable` if the named section has no band for the speed, and is then limited by `speed`.
- Of equally weak sections, the first is named.
- With any step, there's a stepped payload exactly when the answer is usable. It's a whole number of steps, is never negative or above the payload, and is less than one step from it.
- Every section allows the stepped payload at that speed, and lowering the speed never lowers it.

### The plan
**Proved,** for any sections, wagon, load and top speed (src/pace.stet, src/run_plan.stet):
- Each section allows the load at its planned speed and at every lower one, and at no higher one up to `speed_kmh`. It only has no planned speed if none of those speeds would do.
- The plan is usable exactly when every section has a planned speed. Each field is what the table in "Plan a run" says, and is there exactly when it says. Neither payload is ever negative. Above 1,000,000,000 kg, the exact `max_payload_kg` is only tested.
- At any speed up to `speed_kmh`, the payload answer is at least the load exactly when the plan is usable and that speed is at most `steady_speed_kmh`.
- A lighter load never lowers a planned speed, or makes a usable plan unusable.

### Replies and their reuse
**Proved** (src/lookup.stet, src/reuse.stet, src/payload_endpoints.stet, src/plan_endpoints.stet, src/state.stet):
- Each request looks up the route and the team's wagon type that it names, in the data as it's stored then. It never finds a route whose owner's approval is withdrawn. Otherwise, if both exist, the look-up never refuses one of the team's people.
- The reply is what the cache returns for that question, and what's put in the cache is the answer or the plan above.
- A step is no part of the question. It only adds that answer's stepped payload, and a reply without a step has none.
- Two questions only share a cache entry if they have the same team, sections, wagon figures and speed, and for a plan, the same load. That rests on a route getting a higher revision whenever it changes, which is proved, and on a deleted route's id never coming back, which is only tested.

**Only tested:** that an edit saves the figures that were sent, that the cache does reuse an answer or a plan, keeps the two kinds apart and gives each back unchanged, that a bad step is refused, and the reply's JSON. The whole server is compared with a plain model over drawn sequences of edits and restarts, and edits are also tried in races and crashes.

### The sheets
**Proved** of the limits sheet's rows (src/limits_sheet.stet): they're made from the route, wagon type and speed that were asked for. Each section has one, in order, with that section's own figures and verdict. Just one is marked weakest, and it has the answer's section, status, payload and `limited_by`. No row allows less than the answer's payload.

**Proved** of the plan's rows (src/plan_sheet.stet): they're made from the route, wagon type, speed and load that were asked for. Each section has one, in order, with its planned speed and any slowing's figures, or else its own `limited_by` and `excess_kg`. The other cells are empty.

**Only tested:** writing those rows as text, and sending it.

### Who gets an account
**Proved** (src/main.stet, src/accounts.stet, src/invitations.stet, src/state.stet):
- Only a caller with the admin's role makes an invitation, or changes when it expires.
- A join makes at most one account, and only with an invitation that's stored and hasn't expired. Using an invitation removes it and no other.
- Nothing but a join signs someone up or adds an account, except that the admin is added from the settings.

**Only tested:** that the invitation's removal is saved with the new account, so that a code works just once; that a join with a good code is accepted; that codes differ, last seven days and aren't stored or logged; that a stranger can't tell which names are taken; and that a code outlasts a refused join or a restart. Joins are also tried in races and crashes. That a code can't be guessed rests on the library's random tokens.

### Who may change what
**Proved** of every change to the stored data (src/state.stet):
- Only an approved track owner's people change its routes, and only a team's people change its wagon types.
- A route or a wagon type is only edited from its current revision, and the edit adds one to it. That trusts the handler to pass on the `revision` that was sent. Deleting either takes no revision, so it can undo a change that its sender hasn't seen.
- Only a caller with the admin's role approves a track owner, or withdraws that. No account's role is ever changed to the admin's (src/main.stet).
- Only a manager changes who is in a team, except that its founder takes the first seat and anyone may leave. A team is never removed.

**Proved** of keys (src/main.stet, src/team_keys.stet): no endpoint that lets a key in can write, and only a team's managers make, list or revoke its keys. Anyone else who asks for one is refused before the team's keys are counted.

**Checked at run time:** the ranges of the figures, that bands loosen, that section names differ, that new ones fit in a path, the quotas, and that a team keeps a manager.

**Only tested:** that allowed changes are accepted, including a lower limit for a section of any accepted name; that a full server takes a lower limit or a corrected wagon type, and takes it once (slow/crowd_out.py tries that after other ways to fill it); that a stale edit's refusal is a 409, and a repeat gets the first reply; that a withdrawn owner's routes aren't listed or shown; that the admin's role goes to a new account in `ADMIN_NAME` and not to those who sign up; that a new admin ends the earlier ones' rights and the unused invitations, over drawn sequences of starts and in crashes; that making a key needs the password; and that a key stops working once it's revoked.

### Other teams' wagon types
**Proved** (src/access.stet, src/privacy.stet):
- A wagon type is only read from the store for one of its team's people or keys.
- When a team adds, changes or deletes a wagon type, outsiders see no difference in their own requests to show, add, replace or delete one. Nor does it change the figures behind their payloads, plans and sheets, or whether those are refused.
- An outsider who asks for a team's list gets the same refusal whatever is in it. Each item in a team's list is that team's own.

Those proofs are of the functions that the handlers call, and trust the handlers to pass the real caller. They say nothing of timing, or of the room in memory and in the cache: all teams share that, so a 507 or a new `computed_at` can show that the server has been busy.

**Only tested:** that the paging of a team's own list, its quota, a repeated write and the other endpoints give nothing away. That test compares what outsiders see with and without a change to a team's wagon types. It has no route in it, and doesn't reach the two requests that record or replace one.
