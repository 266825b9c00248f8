# Road Notices for Cab Units

Long-haul truckers warn each other of closures, low bridges and full parking areas, but they often
drive for hours without coverage. This HTTP service loads each truck's cab unit with the reports that
it could need before its next signal. It marks the last turnoff that the truck can use before each
obstacle, and it retracts the reports that other drivers disprove. SPEC.md has the brief, and
NOTES.md has the finer rules.

## Running it

    stet build
    ADMIN_NAME=boss ADMIN_PASSWORD='a long password' tmp/main

It listens on `HOST` and `PORT` (127.0.0.1:8080), and keeps its data in the folder `DATA` (data).
In another shell, enter some roads as the admin, report a closure as a driver, and check in:

    field() { sed "s/.*\"$1\":\"\([^\"]*\)\".*/\1/"; }
    send() { curl -s -H 'content-type: application/json' -H "authorization: ${1:+Bearer $1}" \
      "127.0.0.1:8080$2" -d "$3"; }
    boss=$(send '' /login '{"name": "boss", "password": "a long password"}' | field token)
    ann=$(send '' /join '{"name": "ann", "password": "another password"}' | field token)

    send "$boss" /roads '{"roads": [
      {"id": "ab", "from": "a", "to": "b", "length_m": 10000, "has_signal": true},
      {"id": "bc", "from": "b", "to": "c", "length_m": 10000},
      {"id": "cd", "from": "c", "to": "d", "length_m": 10000},
      {"id": "lane", "from": "c", "to": "d", "length_m": 12000, "clearance_cm": 390},
      {"id": "ring", "from": "b", "to": "d", "length_m": 30000}]}'
    id=$(send "$ann" /notices '{"road": "cd", "at_m": 3000, "hazard": {"kind": "closure"}}' |
      field id)
    send "$ann" /check-in '{"route": {"from": "a", "roads": ["ab", "bc", "cd"], "driven_m": 500},
      "truck": {"height_cm": 410, "weight_kg": 36000}, "capacity": 20, "stored": []}'

The truck is too tall for the lane, so its warning comes 2 km before the ring road:

    {"remove": [],
     "add": [{"id": "…", "version": "…", "hazard": {"kind": "closure"},
              "spot": {"road": "cd", "at_m": 3000}, "warn_at": {"road": "ab", "at_m": 8000},
              "advice": "take_detour",
              "detour": {"turnoff": "b", "roads": ["ring"], "unlisted_roads": 0,
                         "rejoin": "d", "length_m": 30000}}],
     "next_signal": {"road": "cd", "at_m": 10000},
     "left_out": {"hazards": 0, "tips": 0}}

A moderator can say when a closure starts and ends, and a check-in's `timing` can say when the truck
will drive. Here the ring road closes at 22:00, but the truck will be done by 18:00, so it gets the
same reply. Without the `timing` it would be told `no_detour_known`.

    send "$boss" /notices '{"road": "ring", "at_m": 0, "hazard": {"kind": "closure"},
      "starts_at": "2040-06-01T22:00:00Z", "ends_at": "2040-06-02T05:00:00Z"}'
    send "$ann" /check-in '{"route": {"from": "a", "roads": ["ab", "bc", "cd"], "driven_m": 500},
      "truck": {"height_cm": 410, "weight_kg": 36000}, "capacity": 20, "stored": [],
      "timing": {"leaves_at": "2040-06-01T08:00:00Z", "top_speed_kmh": 100,
                 "arrives_by": "2040-06-01T18:00:00Z"}}'

Ann can take her report back from anywhere, as long as no other driver confirms it:

    send "$ann" "/notices/$id/withdraw" ''

## Reports and votes

A report makes a *notice*, or confirms one of the same thing that's already there. Its `kind` is
`closure`, `low_bridge` with `clearance_cm`, `weight_limit` with `limit_kg`, or `parking_full`. The
first three are *hazards*, and the last is only a *tip*. A notice *stands* until it ends, by being
retracted by votes, withdrawn by its reporter, removed by a moderator, or expiring. A tip expires 12
hours after it was last seen. A hazard is *in force* from any `starts_at` that it has up to any
`ends_at`, and then expires.

A *pass* is one time that a driver went by a spot. A report or a vote gives that time as `seen_at`,
since it may wait hours for signal. A vote confirms or disputes a notice, and only the one from each
driver's latest pass counts. A report or a vote that has been overtaken by later events gets 409
`outdated`, and NOTES.md lists the cases.

A *late confirmation* is of a retracted notice, and was seen after all its disputes. It's taken as a
report at that spot, so **its reply shows another notice,** with 201 if that one is new.

A report is a *copy* if it has a `seen_at`, and every field is as that driver sent it in their last
report of some notice. A copy changes nothing. It gets 200 while that notice stands, and otherwise
409 `outdated`.

## Check-ins

A unit sends its `capacity`, which is how many notices it can hold, and the `id` and `version` of
each that it has `stored`. It makes the reply's removals first, and then the additions. It's loaded
up to its *next signal*, which is the end of the first covered road after the next gap in coverage.

An *obstacle* is a hazard or a road's limit that stops this truck on its route. A turnoff is *usable*
if the truck can reach it, and can get from it as far along the route as from anywhere. An obstacle's
detour leaves from the last usable turnoff. But if the way from there comes back through an earlier
junction where the truck could have turned off, the turnoff *moves back* to that junction.

A hazard is a *spare* if an earlier one, which has no times and isn't a spare itself, is on the same
road or has a detour that skips its road. Memory goes first to the hazards that aren't spares, then
to the spares, and then to tips. `left_out` counts the hazards and tips that were needed and didn't
fit, which the driver should be told.

A `timing` has a `top_speed_kmh` from 1 to 200, a `leaves_at` that's now unless it's given, and an
`arrives_by`, which is the latest that the truck will finish, with any rests and detours. A hazard is
*ignored* if it starts after `arrives_by`, or ends by the time that the truck could first get to its
road. It isn't sent, and detours may use its road. So **a truck that runs earlier, faster or later
than it said has to check in again.**

## Routes

| Route | Who | Body, or what it does |
|-|-|-|
| `POST /join`, `POST /login` | anyone | `name`, `password`. The reply has a bearer `token` |
| `POST /logout` | drivers | Ends the token |
| `PUT /members/:name/role` | the admin | `role`: `moderator` or `driver` |
| `POST /roads` | moderators | Adds or replaces `roads`, as above. A road may also have `one_way` and `limit_kg` |
| `DELETE /roads/:id`, `DELETE /notices/:id` | moderators | Removes it |
| `GET /roads`, `GET /roads/:id/notices` | drivers | A page, by `?limit=` and `?from=`, which is the last page's `next` |
| `GET /roads/:id`, `GET /notices/:id` | drivers | One road, or one notice with its `status`, `confirms` and `disputes` |
| `POST /notices` | drivers | `road`, `at_m`, `hazard`, and `seen_at` if it wasn't just now. A moderator may add `starts_at` and `ends_at` |
| `PUT /notices/:id/times` | moderators | Replaces both `starts_at` and `ends_at` of a standing hazard. `{}` clears them |
| `PUT /notices/:id/vote` | drivers | `verdict` (`confirm` or `dispute`), and the driver's own `road`, `at_m` and optional `seen_at` |
| `POST /notices/:id/withdraw` | its reporter | No body. Takes back a standing notice that no other driver confirms |
| `POST /check-in` | drivers | As above. It saves nothing |
| `GET /healthz` | anyone | Whether the server is up |

`at_m` is measured from a road's `from` end, and `driven_m` is how far the truck is along its route's
first road. Times are RFC 3339. A refusal has an `error` code and a `message`. A removal's `reason`
is `retracted`, `removed`, `expired`, `withdrawn`, `changed`, `no_room` or `not_needed`. An addition's
`advice` is `take_detour`, `no_detour_known` or `tip`.

## Limits

- There can be 200,000 roads, with 32 at a junction, 1,000 in a request and 5,000 in a route. A unit
  holds up to 1,000 notices. A driver or a moderator can have 1,000 on file, which includes those
  that ended in the last 30 days.
- At those sizes a check-in with an obstacle ahead takes about 0.3 s, and a `timing` adds about 0.1 s.
  Each million standing notices add about 1.4 s, and about 400,000 on one route get its check-ins 507.
- Anyone may sign up, at 600 accounts an hour from one address, and moderators can't stop an account.
  Two accounts can retract a report that nobody else has confirmed. One can close many roads falsely,
  keep a false notice up by confirming it, and report each again as soon as it's removed.
- No password can be changed. A new `ADMIN_PASSWORD` is ignored without a word, and a new `ADMIN_NAME`
  adds a second admin, who can't dismiss the first.
- Nothing checks where or when a unit says that its truck was.
- A `seen_at` that's ahead of the service's clock counts as now. So if a unit's clock is fast, a
  report or a confirmation that isn't a copy can count as later than a dispute, withdrawal or removal
  that followed it. That covers a confirmation that's sent again: if its driver's dispute has since
  retracted the notice, it makes a new one.
- A unit that may send a report twice has to give its `seen_at`. A report without one, or one that was
  stored before the service knew about copies, is judged afresh and may make a new notice.
- Once two drivers' reports are merged, neither can withdraw theirs while the other's counts.
- A well-confirmed closure outlasts the reopening, until more drivers dispute it than confirm it.
- Full parking that was seen up to 30 days ago counts as a confirmation of today's tip.
- Giving a driver's notice times doesn't confirm it, so they can still withdraw it.
- Two early disputes retract months of planned works for good, and no list shows the moderator that.
- A late confirmation of a retracted closure with times makes one without times, which never expires.
- A report just before a planned closure ends is merged into it, and expires with it.
- A detour may not be the shortest from its turnoff, since the route's own roads count as free.
- A detour lists its first 500 roads at most, and `unlisted_roads` counts the rest. The unit has to
  find those itself, or check in again on the way.
- A unit gets no tips for a detour's own roads, and a tip that a detour skips can take the slot of one
  that the driver will pass.
- A hazard can be a spare even though the detour round a hazard with times leads to it. A full unit
  then leaves it out ahead of farther hazards.
- A journal that's cut short after a kill is taken for a torn write, so the log understates the loss.

## What's proved

These hold for every check-in that's answered:
- It's planned for the route and truck that were sent, with all the stored roads, and every standing
  notice that's on the route or closes another road to the truck, apart from ignored hazards.
- If the truck keeps to its `timing`, no hazard is ignored that's in force when it could be on that
  hazard's road, by any way at all. Without a `timing`, none is ignored.
- Each obstacle and tip ahead gets a warning just when that would be shown by the next signal, and
  nothing else gets one. So the unit is warned of whatever on its route the driver has to act on
  before then, if it has room.
- A detour is a connected drive from its turnoff to where it rejoins, with no U-turn and no one-way
  road driven backward. Each of its roads is open, high enough and strong enough for the truck, and
  its list, count and length are true.
- An obstacle's detour leaves from the last usable turnoff, or from a usable one that it has moved
  back to, and doesn't trap the truck at a later obstacle that it could have avoided.
- A detour that has moved back is the end of a drive from the last usable turnoff, and is no longer
  than that drive. No road from the one before its new turnoff up to the old one is blocked, or
  skipped by another detour. No detour comes back through a junction that it could have moved back to.
- `no_detour_known` is only said if the truck is already on the blocked road, or can't get back to
  its route beyond the obstacle without a U-turn.
- A warning is placed 2 km before the driver has to act, or at the truck if that's nearer. They have
  to act at its turnoff, at the start of a blocked road with no detour, or at a tip's spot. If a
  detour would take them round that place and on to the notice's road, the warning moves back as
  NOTES.md says, until no detour would or it's at the truck.
- Memory is given out in the order above, and within each group the nearest get it first. Nothing is
  left out while a slot is free, and `left_out` counts what didn't fit.
- A unit that does as it's told holds just the ids and versions that were chosen, and no more than
  its `capacity`. Each addition has its warning's hazard, times, spot, place, advice and detour.
- A retracted or withdrawn notice is never sent, and a unit that holds one is told to remove it, with
  that reason while the notice is on file. The proof supposes that no notice's id begins with
  `clearance:` or `limit:`.

These hold for votes, notices and roads:
- Each driver counts once in a notice's tally. A vote replaces that driver's vote on that notice,
  unless they have one from a later pass. It changes no other, and nobody can vote for another driver.
- A vote retracts a notice just when more drivers then dispute it than confirm it and, while anyone
  still confirms it, two of them passed no earlier than its latest confirmation.
- The check for an ended notice lets a vote through just if the notice stands, or the vote is a late
  confirmation. The checks on a pass let it through just if the voter was on the notice's road,
  within 1 km of it, while it was in force, and isn't disputing it from before both its report and
  any vote of theirs on it. That each vote goes through these checks is only tested.
- A copy changes no notice or vote, and is only accepted while its notice stands. Each report that's
  accepted with a `seen_at` is kept to know its copies by. How long it's kept is only tested.
- No report makes a notice if its driver's vote that counts on a notice of the same thing is a later
  dispute, whether that one stands or has ended. What counts as the same thing is only tested.
- No vote makes a tip expire sooner. A confirmation that counts renews it from its `seen_at`, if
  that's later than the tip was last seen.
- A notice ends only if votes disprove it, a moderator removes it, its reporter withdraws it, it's an
  old tip or its `ends_at` has come. It then never stands again, though a report may make a new one.
- A notice's reporter is the driver whose request made it, and never changes. The check on a
  withdrawal passes just for the reporter of a standing notice that nobody else confirms, and no
  route or job withdraws any other. No other notice changes, and a refusal changes none.
- What's shown of one notice is the same whoever reported it or cast its votes.
- Only moderators change roads, or set, change or clear a notice's times.

The proofs take the store and graph libraries on trust, and are about calls that return. They don't
show that a valid request is accepted, or that a search ends. Nor do they cover reading a request,
handing it to the proved code, or writing the reply.

## What's only tested

- Slow models on random networks test that a detour has the least driving off the route from the last
  usable turnoff, and that every hazard which should be ignored is.
- Random routes test that a driver passes each warning in time whichever detours they take, that no
  notice takes two slots, and that a driver comes to just the hazards that aren't spares. That driver
  finds the road open at each hazard with times, and takes each other one's detour.
- Random scenes test which reports and votes are `outdated` or `ended`, that a late confirmation is
  taken as a report, and what a copy or a withdrawal gets.
- Examples test merging, expiry, how long an ended notice is kept, which times are refused and how
  they bear on `outdated`, and the other reasons for a removal. They also test that a unit's entry is
  replaced when any part of it changes, which goes by its version, a 64-bit hash.
- Scenes that are played twice, with different drivers, test that no reply tells who reported or
  voted. They don't compare how long a reply takes.
- A simulated server tests that valid requests are accepted, what the replies show, the order of
  refusals, who may call each route and appoint moderators, races, crashes and disk faults. Its
  scenes are in src/scenes/. test/largest.py runs the real server at its limits.

The quotas, and that a notice stays on its road, aren't proved but are checked at each change.
