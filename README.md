# Route Payload Answers

An HTTP service that tells rail freight planners the heaviest load a wagon type can carry over a route at a chosen speed, and which section sets that limit. Weights are whole kilograms, lengths millimetres and speeds km/h. [NOTES.md](NOTES.md) has the open questions and the rules.

## Run it
```sh
stet build
ADMIN_NAME=admin ADMIN_PASSWORD='admin password' tmp/main
```
It listens on `HOST` and `PORT` (127.0.0.1:8080), and keeps its data in `DATA` (./data). Here one team is both track owner and planner:
```sh
api() { curl -s -H "authorization: Bearer $token" -H 'content-type: application/json' "localhost:8080$@"; }
field() { python3 -c "import json, sys; print(json.load(sys.stdin)['$1'])"; }

token=$(api /login -d '{"name":"admin","password":"admin password"}' | field token)
team=$(api /teams -d '{"name":"Coast Rail"}' | field id)
api /track-owners/$team -X PUT
route=$(api /teams/$team/routes -d '{"name":"Coast","sections":[
  {"name":"Plain","max_kg_per_metre":8000,"bands":[{"up_to_kmh":120,"max_axle_kg":22500}]},
  {"name":"Bridge","max_kg_per_metre":8000,"bands":[{"up_to_kmh":120,"max_axle_kg":20000},{"up_to_kmh":80,"max_axle_kg":22000}]}
]}' | field id)
wagon=$(api /teams/$team/wagon-types -d '{"name":"Hopper","tare_kg":22000,"axles":4,"length_mm":14040}' | field id)

api "/teams/$team/payload?route=$route&wagon_type=$wagon&speed_kmh=100"
# {"status":"usable","payload_kg":58000,"limited_by":"axle_load","weakest_section":"Bridge","route_revision":1,"computed_at":"…"}
```
`limited_by` is `axle_load`, `metre_load` or `speed`. An `unusable` answer has no `payload_kg`, and has `excess_kg` if the tare is too heavy. A reused answer keeps its `computed_at`. Payloads are rounded down, and of equally weak sections the first is named.

## The API
Send a session's token or a team's key as a bearer token. A key works only where it's listed.

| Request | Who | Body or query |
|-|-|-|
| `POST /join`, `/login`, `/logout` | anyone | `name`, `password` |
| `GET`, `POST /teams` | signed in | `name` |
| `GET /teams/:team/members` | the team | |
| `POST /teams/:team/members`, `DELETE …/:id` | its managers | `name`, `role` (`manager` or `member`) |
| `GET`, `POST /teams/:team/keys`, `DELETE …/:id` | its managers | `label`, `password`. The reply shows `key` once |
| `GET /track-owners` | signed in | |
| `PUT`, `DELETE /track-owners/:team` | the admin | |
| `GET /routes`, `GET /routes/:id` | signed in, or a key | |
| `POST /teams/:team/routes`, `PUT`, `DELETE …/:id` | a track owner's team | `name`, `sections`. A PUT also needs the current `revision`, or gets 409 |
| `PUT /teams/:team/routes/:id/sections/:name` | a track owner's team | `bands`, `max_kg_per_metre` |
| `GET /teams/:team/wagon-types`, `GET …/:id` | the team, or its key | |
| `POST /teams/:team/wagon-types`, `PUT`, `DELETE …/:id` | the team | `name`, `tare_kg`, `axles`, `length_mm` |
| `GET /teams/:team/payload` | the team, or its key | `route`, `wagon_type`, `speed_kmh` |
| `GET /teams/:team/limits.csv` | the team, or its key | The same. It has a row for each section |
| `GET /healthz` | anyone | |

A list, except of keys, takes `limit`, and `from`, which is the last page's `next`. A route has up to 1,000 sections with different names, and a section up to 20 bands. A band includes its top speed, and can't be stricter than a faster one. A team has up to 1,000 people, routes and wagon types, and 100 keys. An account founds up to 20 teams.

## How sure it is
**Proved,** for any sections, wagon and speed that an answer is worked out from:
- The payload is never negative, and every section allows it at that speed.
- The named section wouldn't allow one kilogram more.
- Lowering the speed never lowers the payload, or makes a usable route unusable.
- If the tare alone exceeds a section's limit, the answer is `unusable` and names such a section. It's only ever `unusable` if the named section refuses the empty wagon at that speed.

**Proved** of every change to the stored data, trusting the library that stores it: only an approved track owner's people change its routes, a route that's edited gets a higher revision, and only a team's people change its wagon types. It's also proved that a wagon type is only read from the store for one of its team's people or keys.

**Checked at run time:** the ranges of the figures, that bands loosen, that section names differ, the quotas, who may change a team's people or approve a track owner, and that a team keeps a manager.

**Only tested:** that an answer is worked out from the route and wagon type that were asked for; that it's reused, and never after either has changed, even in a race or a crash; `limited_by` and `excess_kg`; the CSV; who may manage keys, and that a key changes nothing.
