# Notes

## Rules that must always hold
1. The payload, exact or in steps, never exceeds what any section allows at the chosen speed, and the section named as weakest allows exactly `payload_kg`.
2. Lowering the speed never lowers the payload, or makes a usable route unusable.
3. If the tare alone exceeds a section's limit, the payload answer is `unusable` and names such a section. A payload is never negative.
4. `stepped_payload_kg` is the payload rounded down to a whole number of steps, even if the multiple above is nearer. A step changes nothing else in the answer, not even `computed_at`.
5. No section is planned at a speed at which it doesn't allow the load, or slower than it has to be.
6. A plan agrees with the payload answer. At any speed up to `speed_kmh`, there's a payload of at least `load_kg` exactly when the plan is usable and that speed is at most `steady_speed_kmh`.
7. A lighter load never lowers a planned speed, or makes a usable plan unusable.
8. Once a section or a wagon type has changed, nobody gets an answer or a plan from its old figures.
9. A route or a wagon type is only edited from its current revision, and each edit adds one to that, even if it changes nothing else. Any other revision gets 409, even if the change in between was to another section, or removed this one. Someone who may not make the edit is refused for that first, and for a wagon type even if they sent no `revision`.
10. Only its track owner changes a route's limits, and only the admin says who is a track owner.
11. Only a team's people and keys see its wagon types, and a key changes nothing.
12. Only a team's managers change its keys or who is in it, though anyone but its last manager may leave.
13. Each new account, apart from the admin's, uses up one invitation that the admin made and that hadn't expired, and no invitation makes two.
14. Once a start has made a new admin, no earlier admin invites anyone or says who is a track owner, and no earlier invitation works.
15. A full server doesn't stop a track owner from lowering a limit, or a team from correcting a wagon type's figures, with or without an idempotency key. That's why it's full at 58% of its memory limit, and from then on:
    - A new team, team member, key, route or wagon type gets a 507, and so does a change of role with an idempotency key.
    - Replacing a route or a wagon type may add up to 1 KB to it, or nothing once 62% is used. An edit of one section may always add bands.
    - An edit of a route or a wagon type ignores its idempotency key. So a repeat gets 409 `stale_revision` in place of the first reply if the server is full then, or was at first.

## Other rules
- In the payload answer and the limits sheet, a speed above a section's fastest band is `unusable`, limited by `speed`. Only a run plan slows the train for it.
- A plan's `max_payload_kg` and `free_payload_kg` can be above the 1,000,000,000 that `load_kg` takes.
- An empty `step_kg=` gets a 400, like any other bad step, and isn't taken to mean no step.
- Answers and plans share one cache in memory, so one is also worked out again after a restart, or if the cache was full.
- Reuse goes by a wagon type's figures, and not its id, name or revision. So if an edit is undone, or two of a team's wagon types have the same figures, an answer or a plan can have the earlier `computed_at`.
- Routes don't share sections, so track that two routes use has to be changed in both.
- Section names are compared exactly, so "Bridge", "bridge" and "Bridge " are different sections.
- A stored section whose name doesn't fit in a path still counts in answers. To change its limits, its owner replaces the route, and has to rename it then.
- While a track owner's approval is withdrawn, its routes are kept, but nobody can read, change or plan over them. A repeat of one of its own writes still gets the first reply.
- To someone outside a team, it's as if it didn't exist: a well-formed request under its path gets a 404.
- A manager adds an account to a team without its agreement. Removing it again makes repeats of its earlier writes, in any team, get 409 `already_done`.
- A key belongs to its team, and outlasts the manager who made it.
- A join is checked in this order: a body without a `name` and a `password`, or with a NUL in its code, gets 400; any other bad code gets 403; and only then are the name and the password judged. A refused join leaves its code good.
- An invitation can't be listed, and only a new admin ends it early. A repeat of `POST /invitations` with its idempotency key gets 409 `already_done`, since the code isn't stored.
- Accounts and teams are never deleted. The operator answers for whom they invite.
