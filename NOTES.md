# Notes

README.md explains the terms that are used here.

## Rules that must always hold
1. I'm warned of an obstacle before the last turnoff that my truck can use, or told that no detour
   is known. That holds even if I'll have signal again between the turnoff and the obstacle. A
   hazard that's ignored for my `timing` is no obstacle.
2. A detour never sends me down a road that's closed, too low or too weak for my truck when I could
   be on it, and moving its turnoff back never lengthens my drive.
3. Whichever detours I take, and whichever I ignore and get through, I pass my unit's warning of
   every obstacle and tip still on my way before I have to act on it.
4. If I leave no earlier, drive no faster and arrive no later than I said, no hazard is ignored
   that's in force when I drive on its road, whether on my route or on a detour.
5. My unit is never told to hold more than it has room for. A tip never takes the memory that a
   hazard needs, and a hazard that isn't a spare never loses its slot to a spare or a farther hazard.
6. Each driver counts once on a notice. Nobody else can vote for me or withdraw my report.
7. No one driver can retract or withdraw what another stands by. While anyone confirms a notice, it's
   only retracted if two drivers dispute it who passed no earlier than its latest confirmation.
8. A retracted or withdrawn notice leaves my unit at its next check-in, and never comes back.
9. Once my dispute counts, no earlier sighting of mine brings the same thing back. A `seen_at` that's
   ahead counts as now here too.
10. A copy of my report never makes a notice or changes a vote.
11. Only moderators change the road network, or set or change a notice's times.
12. No reply says who reported or voted.

## Other rules

### Roads and accounts
- A truck has to be lower than a clearance, but may weigh just as much as a limit.
- A notice covers both directions of its road. Enter a divided highway as one-way roads.
- A road's own limit is sent like a notice, with the id `clearance:ROAD` or `limit:ROAD`. It can't be
  voted on.
- A road with standing notices can't be deleted, or have its ends or length changed.
- A token lasts 30 days, and then the driver has to log in again.

### Reports, votes and withdrawals
- A *sighting* is a report or a confirmation. It's of the *same thing* as a notice of the same hazard
  within 200 m on that road, if that was in force at its `seen_at`. But a report with times is only
  the same thing as a notice with exactly those times, even if it was seen outside them.
- A report is its driver's vote to confirm. If the same thing stands, it confirms that notice, and
  gets 200, not 201. Of two, it confirms the one that the service got first.
- A `seen_at` up to 5 minutes ahead counts as now, and a later one gets 400 `future_time`.
- A copy is matched against its driver's last report of each notice, and a late confirmation counts as
  a report. Any that got 200 or 201 replaces the one before, even if it was seen earlier or had no
  `seen_at`. Times are compared as instants, and a `seen_at` that's ahead as it was sent.
- A report's refusals come in this order: 403 for a driver's times, `unknown_road`, `off_road`,
  `bad_times`, `future_time` and `outdated`.
- A vote's come in this order: 404, `ended`, `unknown_road`, `off_road`, `future_time`, `not_at_spot`,
  `outdated` and `not_in_force`. A late confirmation isn't `ended`, but goes through the other checks
  even if it's a copy, and then gets `off_road` if the notice's spot is no longer on its road. The
  retracted notice stays as it is.
- A dispute from before the latest confirmation is accepted, and is counted in `disputes`.
- A withdrawal gets 404 for an unknown id, then 403 for anyone but the driver whose report made the
  notice, even a moderator, then 409 `ended`, and then 409 `confirmed` if another driver's vote that
  counts is to confirm. Disputes and times don't prevent it.
- An ended notice is kept for 30 days, with its votes and reports.

### What is outdated
- A sighting is outdated if it's over 30 days old, even if it's a copy.
- A sighting is outdated by an ended notice of the same thing in these cases, even if that has been
  reported again. A copy that's sent as a report goes by its own notice instead.
  - However it ended, the driver's own vote that counts on it is a later dispute.
  - It was retracted, and two drivers' disputes are from after the sighting.
  - It was removed after the sighting.
  - It was withdrawn after the sighting, by the same driver.
  - It's a hazard that expired, and the sighting is from before its `ends_at`.
- A dispute is outdated if it's from before the report, unless that driver's vote that counts on the
  notice is from no later than the dispute.

### Times
- A hazard is in force at its `starts_at`, but not at its `ends_at`. A null counts as a missing time.
- Times on a tip get 400 `bad_times`, as does an `ends_at` that isn't later than both now and
  `starts_at`, or a time that in UTC is outside the years 0 to 9999. `{}` on a tip does nothing.
- Changing a notice's times keeps its votes, even those that were seen outside the new times.
- A hazard with no `ends_at` never expires, since trucks that take its detour can't confirm it.
  Notices that are due together expire one after another, and each stands until its turn.
- A check-in's `arrives_by` has to be later than both now and `leaves_at`, which may be in the past.
  Its `top_speed_kmh` is a whole number.
- The truck could first get to a road at `leaves_at`, plus the time to drive to its nearer end at top
  speed, without rounding. That's by the shortest way on any roads, in either direction, whatever
  their limits and notices. For the truck's own road it's `leaves_at`.
- An ignored hazard isn't counted in `left_out`, and a unit that holds it is told `not_needed`. Any
  other is planned for as if it had no times, apart from spares.

### Detours and warnings
- A route can't come back to a junction, since a detour could skip a stop. A unit checks in once for
  each part of a round trip, and shares out its memory.
- A U-turn is heading straight back to the junction that the truck came from, even by another road.
- Past an obstacle that has no detour, warnings are planned as if the truck had got through.
- A turnoff moves back to the junction that its detour passes last, of those that count. Warnings'
  places, spares and the next signal follow from the new turnoff. A junction only counts if:
  - The truck hasn't passed it.
  - Leaving the route there by the detour's remaining roads is no U-turn.
  - No road of the route, from any that enters it up to the old turnoff, is blocked for this truck,
    or skipped by a detour as first worked out. The truck's own road is blocked even if its obstacle
    is behind the truck.
- A road is covered if it has `has_signal`. The next signal leaves out covered roads that a detour
  skips, and with no other it's the end of the route. A warning is needed by its place after any move.
- A warning moves if its place is on a road that a detour skips, and the notice's own road comes
  after that detour rejoins. It goes back to 2 km before the turnoff, or to the truck if that's
  nearer. Of several such detours, the one that turns off first decides. It moves again for as long
  as that's true of its new place, but a warning at the truck stays there.
- A place exactly on a junction belongs to the road that leaves it.
- For memory, the nearest notices are those whose spots are nearest, wherever their warnings are
  shown. A reply's additions are in the order in which they got memory.
