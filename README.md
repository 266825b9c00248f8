# Road Notices for Cab Units

An HTTP service that loads each truck's cab unit with the driver reports that it could need before
its next signal, marks the last turnoff that the truck can use before each obstacle, and retracts
the reports that other drivers disprove. SPEC.md has the brief, and NOTES.md the finer rules.

## Running it

    stet build
    ADMIN_NAME=boss ADMIN_PASSWORD='a long password' tmp/main

It listens on `HOST` and `PORT` (127.0.0.1:8080), and keeps its data in the folder `DATA` (data).
In another shell, enter some roads as the admin, report a closure as a driver, and check in:

    token() { sed 's/.*"token":"\([^"]*\)".*/Authorization: Bearer \1/'; }
    send() { curl -s -H 'content-type: application/json' -H "$1" "127.0.0.1:8080$2" -d "$3"; }
    boss=$(send '' /login '{"name": "boss", "password": "a long password"}' | token)
    ann=$(send '' /join '{"name": "ann", "password": "another password"}' | token)

    send "$boss" /roads '{"roads": [
      {"id": "ab", "from": "a", "to": "b", "length_m": 10000, "has_signal": true},
      {"id": "bc", "from": "b", "to": "c", "length_m": 10000},
      {"id": "cd", "from": "c", "to": "d", "length_m": 10000},
      {"id": "lane", "from": "c", "to": "d", "length_m": 12000, "clearance_cm": 390},
      {"id": "ring", "from": "b", "to": "d", "length_m": 30000}]}'
    send "$ann" /notices '{"road": "cd", "at_m": 3000, "hazard": {"kind": "closure"}}'
    send "$ann" /check-in '{"route": {"from": "a", "roads": ["ab", "bc", "cd"], "driven_m": 500},
      "truck": {"height_cm": 410, "weight_kg": 36000}, "capacity": 20, "stored": []}'

The truck is too tall for the lane, so its warning comes 2 km before the ring road:

    {"remove": [],
     "add": [{"id": "…", "version": "…", "hazard": {"kind": "closure"},
              "spot": {"road": "cd", "at_m": 3000}, "warn_at": {"road": "ab", "at_m": 8000},
              "advice": "take_detour",
              "detour": {"turnoff": "b", "roads": ["ring"], "unlisted_roads": 0,
                         "rejoin": "d", "length_m": 30000}}],
     "next_signal": {"road": "cd", "at_m": 10000},
     "left_out": {"hazards": 0, "tips": 0}}

## Closures that start and end

A moderator can give a hazard a `starts_at`, an `ends_at` or both. It's in force from the first up
to the second, and then expires. A check-in that has a `timing` is planned by when the truck could
be on each road. Here the ring road is closed from 22:00 to 5:00, and the truck will be done by 18:00:

    send "$boss" /notices '{"road": "ring", "at_m": 0, "hazard": {"kind": "closure"},
      "starts_at": "2040-06-01T22:00:00Z", "ends_at": "2040-06-02T05:00:00Z"}'
    send "$ann" /check-in '{"route": {"from": "a", "roads": ["ab", "bc", "cd"], "driven_m": 500},
      "truck": {"height_cm": 410, "weight_kg": 36000}, "capacity": 20, "stored": [],
      "timing": {"leaves_at": "2040-06-01T08:00:00Z", "top_speed_kmh": 100,
                 "arrives_by": "2040-06-01T18:00:00Z"}}'

So it gets the same reply as above. If it might arrive at 22:00, or gives no `timing`, it's told
`no_detour_known`.

- `top_speed_kmh` is a whole number from 1 to 200, and `leaves_at` is now unless it's given.
  `arrives_by` is the latest that the truck will finish its route, with any rests and detours.
- A hazard is *ignored* if it starts after `arrives_by`, or ends by the time that the truck could
  first get to its road, at top speed and by any roads at all. It isn't sent, and detours may use
  its road.
- **A truck that runs earlier, faster or later than it said has to check in again.** Its unit may
  lack a hazard that it could now meet, or have a detour that's closed when it gets there.
- A notice, and a unit's entry for it, show whichever times it has. A vote that was seen outside
  them gets 409 `not_in_force`.

## Taking back a report

The driver whose report made a notice can withdraw it from wherever they are, by the `id` that the
report's reply gave:

    curl -s -X POST -H "$ann" "127.0.0.1:8080/notices/$id/withdraw"

Its status becomes `withdrawn`, and each unit that holds it is told to remove it at its next
check-in. Anyone else gets 403, and a notice that has already ended gets 409 `ended`.

- While another driver confirms the notice, by a vote or by their own report of the same thing, the
  reporter gets 409 `confirmed` and it stands. No one driver can take away what another stands by.
- That driver's report of the same thing gets 409 `outdated` if it was seen before the withdrawal.

## Word that arrives late, or twice

- A report is a *copy* if it has a `seen_at`, and every field is as that driver sent it in their last
  report that made or confirmed some notice. A copy changes nothing. It gets 200 with that notice
  while it stands, and otherwise 409 `outdated`.
- **A unit that may send a report twice has to give its `seen_at`.** A report without one can't be
  recognized, and nor can one that was stored before the service knew about copies. If it's sent
  again it's judged as a new report, and may make a new notice.
- A confirmation of a retracted notice that was seen after all its disputes is taken as a report at
  that spot. **The reply then shows another notice,** with 201 if it's new. Any other vote on an ended
  notice gets 409 `ended`.
- A report or a confirmation gets 409 `outdated` if its driver disputed an ended notice of the same
  thing on a later pass.

## Routes

| Route | Who | Body, or what it does |
|-|-|-|
| `POST /join`, `POST /login` | anyone | `name`, `password`. The reply has a bearer `token` |
| `POST /logout` | drivers | Ends the token |
| `PUT /members/:name/role` | the admin | `role`: `moderator` or `driver` |
| `POST /roads` | moderators | Adds or replaces `roads`, as above. A road may also have `one_way` and `limit_kg` |
| `DELETE /roads/:id`, `DELETE /notices/:id` | moderators | Removes it |
| `GET /roads`, `GET /roads/:id/notices` | drivers | A page, by `?limit=` and `?from=`, which is the last page's `next` |
| `GET /roads/:id`, `GET /notices/:id` | drivers | One road, or one notice with its `status`, `confirms` and `disputes` |
| `POST /notices` | drivers | `road`, `at_m`, `hazard`, and `seen_at` if it wasn't just now. A moderator may add `starts_at` and `ends_at` |
| `PUT /notices/:id/times` | moderators | Replaces both `starts_at` and `ends_at` of a standing hazard. `{}` clears them |
| `PUT /notices/:id/vote` | drivers | `verdict` (`confirm` or `dispute`), and the driver's own `road`, `at_m` and optional `seen_at` |
| `POST /notices/:id/withdraw` | its reporter | No body. Takes back a standing notice that no other driver confirms |
| `POST /check-in` | drivers | As above. It saves nothing |
| `GET /healthz` | anyone | Whether the server is up |

- `at_m` is measured from a road's `from` end, and `driven_m` is how far the truck is along its
  route's first road. Times are RFC 3339. A refusal has an `error` code and a `message`.
- A hazard's `kind` is `closure`, `low_bridge` with `clearance_cm`, `weight_limit` with `limit_kg`,
  or `parking_full`, which is a tip.
- `capacity` is how many notices the unit can hold, and `stored` has the `id` and `version` of each
  that it does. The unit makes the removals first, and then the additions.
- A removal's `reason` is `retracted`, `removed`, `expired`, `withdrawn`, `changed`, `no_room` or
  `not_needed`. An addition's `advice` is `take_detour`, `no_detour_known` or `tip`. `left_out`
  counts what was needed and didn't fit, which the driver should be told.
- A detour leaves from the last usable turnoff. But if the way from there comes back through an
  earlier junction where the truck could have turned off, it leaves from that one.
- A hazard is a *spare* if an earlier one that isn't a spare is on the same road, or has a detour
  that skips its road. A hazard with times makes no other a spare. Spares get memory after the other
  hazards, and `left_out.hazards` counts them.

The limits are 200,000 roads, 32 at a junction, 1,000 in a request and 5,000 in a route, and 1,000
notices in a unit or on file for one driver. A check-in that has an obstacle ahead searches the
whole network, which takes about 0.3 s at those sizes, and a `timing` adds about 0.1 s. Every
check-in also reads all the standing notices, at about 1.4 s a million. A moderator has the same
quota as a driver, and an ended notice counts toward it for 30 days.

Four things are left undone on purpose:
- Moderators can't stop an account. They can only remove its notices one by one, and it can report
  each again at once. One address can open 600 accounts an hour, and about 400,000 notices on one
  route get that route's check-ins 507.
- A unit gets the tips on its route, and not those on a detour's own roads.
- A detour lists its first 500 roads at most, and `unlisted_roads` counts the rest. The unit has to
  find those itself, or check in again on the way.
- A hazard can be a spare even though a timed hazard's detour leads to it. Say that bc is closed
  with times and its detour rejoins at e, while de is closed without times and its detour skips fg.
  A closure on fg is then a spare, though a driver who takes the first detour comes to it. A full
  unit leaves it out ahead of farther hazards, and counts it in `left_out`.

There are also limits to what the service can know:
- A driver is an account, and anyone may sign up. So a person with two accounts can retract a report
  that nobody else has confirmed, and one account can close many roads falsely until a moderator
  removes its notices.
- A driver who keeps confirming a false notice can keep it up until a moderator removes it, since
  it takes two disputes from no earlier than their latest pass to retract it.
- Passing the spot is the unit's word. Nothing checks where or when it says that the truck was.
- A `seen_at` that's ahead of the service's clock counts as now. So if a unit's clock is fast, a
  sighting that isn't a copy can count as later than a dispute, withdrawal or removal that followed it.

These gaps are known too, and REVIEWS.md has an example of each:
- Once two drivers' reports are merged, neither can withdraw theirs while the other's counts.
- Giving a driver's notice times doesn't confirm it, so they can still withdraw it.
- Two early disputes retract months of planned works for good, and no list shows the moderator that.
- A report just before a planned closure ends is merged into it, and expires with it.
- A well-confirmed closure outlasts the reopening, until more drivers dispute it than confirm it.
- A sighting of full parking from up to 30 days ago counts as a confirmation of today's tip.
- A detour may not be the shortest from its turnoff, since the route's own roads count as free.
- A tip that a detour skips can take the slot of one that the driver will pass.
- No password can be changed, even the admin's. A new `ADMIN_PASSWORD` is ignored without a word, and
  a new `ADMIN_NAME` adds a second admin, who can't dismiss the first.
- A journal that's cut short after a kill is taken for a torn write, so the log understates the loss.

## What's proved

Of every check-in that's answered:
- It's planned for the route and truck that were sent, with all the stored roads, every standing
  notice on the route, and every other road that a standing notice closes to the truck. The exception
  is a hazard that's ignored for the `timing`, which in this list is no obstacle and closes no road.
- If the truck leaves no earlier, drives no faster and arrives no later than it said, no hazard is
  ignored that's in force at any time when it could be on that hazard's road, by any way at all.
  Without a `timing`, none is ignored.
- Each obstacle and tip ahead on the route gets a warning just when that would be shown by the next
  signal, and nothing else gets one, not even a tip on a detour. So the unit is warned of whatever
  on its route the driver has to act on before then, if it has room.
- A detour is a connected drive from its turnoff to where it rejoins, with no U-turn and no one-way
  road driven backward. Each of its roads is open, high enough and strong enough for the truck, and
  its list, count and length are true.
- An obstacle's detour leaves from the last usable turnoff, or from a usable one that it has moved
  back to, and doesn't trap the truck at a later obstacle that it could have avoided. NOTES.md says
  which turnoffs are usable, and src/journey.stet has the exact terms.
- A detour that has moved back is the end of a drive from the last usable turnoff, and no longer than
  that drive. No road from the one before its new turnoff up to the old one is blocked, or skipped by
  another detour. That the drive was the best from there is only tested.
- No detour comes back through a junction that its turnoff could have moved back to.
- `no_detour_known` is only said if the truck is already on the blocked road, or can't get back to
  its route beyond the obstacle without a U-turn. There may still be a way for a truck that can turn
  round.
- A warning is placed 2 km before the driver has to act, or at the truck if that's nearer. They have
  to act at its turnoff, at the start of a blocked road with no detour, or at a tip's spot. If a
  detour would bypass that place, it moves back to exactly where NOTES.md says.
- No warning is on a road that a detour skips, if the notice's own road comes after that detour
  rejoins. The exception is a warning at the truck, which is shown at once.
- Memory goes first to the hazards that aren't spares, then to the spares, and then to tips, and of
  each the nearest get it first. Nothing is left out while a slot is free, and `left_out` counts
  what didn't fit.
- A unit that does as it's told holds just the ids and versions that were chosen, and no more than
  its `capacity`. Each addition has its warning's hazard, times, spot, place, advice and detour.
  That an entry which the unit already holds is replaced when any of those changes is only tested.
- A retracted or withdrawn notice is never sent, and a unit that holds one is told to remove it. The
  reason is `retracted` or `withdrawn` while the notice is on file. Keeping it there for 30 days is
  only tested. The proof supposes that no notice's id begins with `clearance:` or `limit:`.

Of votes, notices and roads:
- Each driver counts once in a notice's tally, as a confirm or as a dispute. That a reply shows this
  tally as its `confirms` and `disputes` is only tested.
- A vote replaces that driver's vote on that notice, unless they have one from a later pass. It
  changes no other vote, and nobody can vote for another driver.
- A vote retracts a notice just when more drivers then dispute it than confirm it and, while anyone
  still confirms it, two of them passed no earlier than its latest confirmation.
- The check for an ended notice lets a vote through just if the notice stands, or the vote confirms a
  retracted one from after all its disputes. That it's then taken as a report is only tested.
- A copy of a report changes no notice or vote, and is only accepted with a standing notice. Each
  report that's accepted with a `seen_at` is kept to know its copies by. That it stays until its
  driver reports that notice again is only tested.
- No report makes a notice if its driver's vote that counts on a notice of the same thing is a later
  dispute, whether that one stands or has ended. What counts as the same thing is only tested.
- No vote makes a tip expire sooner. A confirmation that counts renews it from its `seen_at`, if
  that's later than the tip was last seen.
- A notice ends only if it's disproved, a moderator removes it, its reporter withdraws it, it's an
  old tip or its `ends_at` has come. It then never stands again. But a late or repeated report can
  make a new notice of the same thing, and which are refused is otherwise only tested.
- A notice's reporter is the driver whose request made it, and never changes. No route or job
  withdraws it for anyone else, or while another driver confirms it.
- The check on a withdrawal passes just for the reporter of a standing notice that nobody else
  confirms. That notice is then withdrawn, and no other changes. A refusal changes no notice.
- The checks on a vote pass just when the voter was on the notice's road, within 1 km of it, while it
  was in force, and isn't disputing it from before both its report and any vote of theirs on it. That
  each vote goes through these checks, with its driver's earlier vote, is only tested.
- What's shown of one notice is the same whoever reported it or cast its votes.
- Only moderators change roads, or set, change or clear a notice's times. That only the admin makes
  someone a moderator is only tested.

The proofs take the store and graph libraries on trust, and are about calls that return. They don't
show that a valid request is accepted, or that a search ends. Nor do they cover reading a request,
handing it to the proved code, or writing the reply as JSON. The store's rules on roads, votes,
reports, reporters, times and endings are also checked at each change.

## What's only tested, or checked at run time

- That a detour has the least driving off the route is tested against a slow model on thousands of
  networks, which also checks its path, its turnoff and any move back.
- That a driver passes each warning in time, whichever detours they take, and that no notice takes
  two slots, are tested on random routes. So is that the hazards that aren't spares are just those
  that a driver comes to who finds the road open at each that has times, and takes each other one's
  detour.
- That every hazard which the rule ignores really is ignored is tested against a slow model on
  random networks, as are the distances behind it.
- The other reasons for a removal, and that an entry's version changes when any part of it does, are
  tested by examples. A version is a 64-bit hash.
- Which late sightings and disputes are `outdated` or `ended`, and what a copy gets, are tested on
  random scenes. So are the part of "no one driver can overrule another" that's about late reports,
  and which refusal a withdrawal gets. How a notice's times bear on merging and on `outdated`, and
  which times are refused, are tested by examples.
- That a tip does expire once its 12 hours are up and a hazard at its `ends_at`, and that a report
  between two notices confirms the older, are tested by examples.
- That no reply of any route tells who reported or voted is tested by playing each scene twice, with
  different drivers, and comparing all that others are sent. How long a reply takes isn't compared.
- That valid requests are accepted, the JSON, who may call each route, that the routes hand on the
  vote and the pass that were sent, merged reports, racing votes and withdrawals, crashes and disk
  faults are tested on a simulated server. test/largest.py runs the real one at its limits.
- The quotas, and that a notice stays on its road, are checked at each change.
