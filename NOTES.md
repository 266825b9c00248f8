# Notes

## Rules that must always hold
1. I'm warned of an obstacle before the last turnoff that my truck can use, or told that no detour
   is known. That holds even if I'll have signal again between the turnoff and the obstacle. A
   hazard that's ignored for my `timing` is no obstacle.
2. A detour never sends me down a road that's closed, too low or too weak for my truck when I could
   be on it.
3. A tip never takes the memory that a hazard needs, and a hazard that isn't a spare never loses its
   slot in my unit to a spare or a farther hazard.
4. My unit is never told to hold more than it has room for.
5. Each driver counts once on a notice, and nobody can vote for me.
6. A notice that others have disproved leaves my unit at its next check-in, and no one driver can
   retract what another stands by.
7. Only moderators change the road network.
8. If I take each detour that my unit gives me, I pass its warning of every obstacle and tip still
   on my way before I have to act on it.
9. If I ignore a detour and get through, I still pass every later warning in time.
10. While anyone confirms a notice, it's only retracted if two drivers dispute it who passed no
    earlier than its latest confirmation.
11. If I leave no earlier, drive no faster and arrive no later than I said, no hazard is ignored
    that's in force when I drive on its road, whether on my route or on a detour.
12. Only a moderator sets or changes a notice's times.
13. Nobody else can withdraw my report.
14. A withdrawn notice leaves my unit at its next check-in, and never comes back.
15. Once my dispute counts, no earlier sighting of mine brings the same thing back. A `seen_at`
    that's ahead counts as now here too.
16. A copy of my report never makes a notice or changes a vote.
17. Moving a turnoff back never lengthens my drive, and I still pass each warning in time, whether or
    not I take the detour.

## Other rules
- A truck has to be lower than a clearance, but may weigh just as much as a limit.
- A notice covers both directions of its road. Enter a divided highway as one-way roads.
- A unit isn't sent what's behind its truck, or a bridge or limit that the truck passes.
- A hazard is in force from `starts_at` up to, but not including, `ends_at`. A missing time sets no
  bound, so one without times is always in force.
- A driver who sends times gets 403. Times on a tip get 400 `bad_times`, as does an `ends_at` that
  isn't later than both now and `starts_at`, or a time that in UTC is outside the years 0 to 9999,
  which RFC 3339 can't write. A null counts as a missing time, and `{}` on a tip does nothing.
- Changing a notice's times keeps its votes, even those that were seen outside the new times.
- A check-in's `arrives_by` has to be later than both now and `leaves_at`, which may be in the past.
- A road's earliest time is `leaves_at`, plus the time to drive at top speed from the truck to its
  nearer end, without rounding. That's by the shortest way on any roads, in either direction,
  whatever their limits and notices. For the truck's own road it's `leaves_at`.
- A hazard is ignored just when it ends no later than its road's earliest time, or starts after
  `arrives_by`. Without `timing`, no standing hazard is ignored.
- An ignored hazard isn't sent or counted in `left_out`, detours may use its road, and a unit that
  holds it is told `not_needed`. Any other is planned for as if it had no times, apart from spares.
- A limit that a moderator entered is sent like a notice, with the id `clearance:ROAD` or
  `limit:ROAD`. It can't be voted on.
- A turnoff is usable if the truck can reach it, and can get from it as far along the route as from
  anywhere. So a way round one obstacle doesn't count if it leads to another that could be avoided.
- A detour makes no U-turn: it never heads straight back to the junction that it came from, even by
  another road. It's the one from its turnoff with the least driving off the route.
- Each obstacle's detour is first worked out from its last usable turnoff. If it comes back through an
  earlier junction of the route, that becomes its turnoff, and its remaining roads become the detour.
  Of several such junctions, it's the one that the detour passes last. Warnings' places, spares and
  the next signal follow from the new turnoff. A junction only counts if:
  - The truck hasn't passed it.
  - Leaving the route there by those roads is no U-turn.
  - No road of the route, from any that enters it up to the old turnoff, is blocked for this truck,
    or skipped by a detour as first worked out. The truck's own road is blocked even if its obstacle
    is behind the truck.
- A route can't come back to a junction, since a detour could skip a stop. A unit checks in once for
  each part of a round trip, and shares out its memory.
- Past an obstacle that has no detour, warnings are planned as if the truck had got through.
- Moderators mark the roads that have coverage, and a unit is loaded for the whole of the next gap.
- The next signal is the end of the first covered road after the next gap, leaving out any that a
  detour skips, or else the end of the route. A warning is needed if it's shown by then, going by
  its place after any move.
- A tip is shown 2 km before its spot, and an obstacle with no detour 2 km before the junction where
  its road begins, unless the warning moves.
- A warning moves if its place is on a road that a detour skips, and the notice's own road comes
  after that detour rejoins. It goes back to 2 km before the turnoff, or to the truck if that's
  nearer. Of several such detours, the one that turns off first decides. It moves again for as long
  as that's true of its new place, but a warning at the truck stays there.
- A place exactly on a junction belongs to the road that leaves it.
- Going through the needed hazards, nearest first, one is a spare if an earlier one that isn't a
  spare is on the same road, or has a detour that skips its road. A hazard with times makes no other
  a spare, since the driver may find the road open and carry on, but it can be a spare itself.
- Memory goes first to the hazards that aren't spares, then to the spares, and then to tips. Within
  each, those whose spots are nearest come first, wherever their warnings are shown. A reply's
  additions are in that order.
- A report is its driver's vote to confirm. If the same hazard stands within 200 m on that road, it
  confirms that notice, and gets 200, not 201. Of two, it confirms the one that the service got
  first.
- A report is a copy if it has a `seen_at`, and every field is as that driver sent it in their last
  report that made or confirmed some notice. Times are compared as instants, and a `seen_at` that's
  ahead as it was sent. A confirmation that's taken as a report counts as one here too.
- A copy is matched against its driver's last report of each notice. Any report that got 200 or 201
  for a notice replaces the one before, even if it was seen earlier or had no `seen_at`.
- A copy gets 200 with that notice while it stands, and otherwise 409 `outdated`. A report's 400s and
  403s, and the limit of 30 days, come first.
- A report with times is only the same thing as a notice with exactly those times. It counts as its
  moderator's confirmation even if it was seen outside them.
- A report without times, or a confirmation, is only the same thing as a notice that was in force at
  its `seen_at`. That goes for merging and for `outdated`.
- A vote that was seen outside the notice's times gets 409 `not_in_force`, if nothing else refuses it.
- A voter has to be on the notice's road, within 1 km of it. A driver may change their vote, and
  the one from their latest pass counts. So a reporter can retract what nobody else has confirmed.
- A notice is disproved when more drivers dispute it than confirm it, and at least two of those
  disputes are from no earlier than its latest confirmation. If nobody confirms it any more, one
  dispute is enough. Times are `seen_at`, and only each driver's vote that counts is considered.
- A dispute from before the latest confirmation is accepted, and is counted in `disputes`.
- A confirmation of a retracted notice that was seen later than all its disputes goes through a
  vote's other checks. It's then taken and answered as that driver's report of that hazard at the
  notice's spot, without times, even if the notice had some. The old notice stays as it is. Any other
  vote on an ended notice gets 409 `ended`, ahead of those checks.
- The driver whose report made a notice may withdraw it from anywhere, even if it's disputed or has
  times. A report that only confirmed a notice gives no such right.
- A withdrawal gets 404 for an unknown id, then 403 for anyone but the reporter, even a moderator,
  then 409 `ended`, and then 409 `confirmed` if another driver's vote that counts is to confirm.
- A withdrawn notice has ended, and keeps its votes. A unit that holds it is told `withdrawn`.
- A driver's report or confirmation from before they withdrew the same thing gets 409 `outdated`,
  whether it's of a hazard or a tip. A withdrawal alone makes nobody else's outdated.
- A dispute from before the report gets 409 `outdated`, unless that driver's vote that counts on the
  notice is from no later.
- A report or a confirmation is `outdated` if it's from before the same thing was removed or
  disproved, even if it has been reported again. Here it counts as disproved if two drivers' disputes
  of the retracted notice are both from after that sighting.
- A driver's report or confirmation is `outdated` if their own vote that counts on an ended notice of
  the same thing is a later dispute, however that notice ended.
- A report without times, or a confirmation, is `outdated` if the same hazard has expired. A tip's
  expiry alone makes nothing outdated.
- A report or a confirmation that's over 30 days old is `outdated` too.
- A `seen_at` up to 5 minutes ahead counts as now, and a later one is refused.
- A tip expires 12 hours after it was last seen, and a hazard at its `ends_at`. One with no `ends_at`
  never does, since trucks that take its detour can't confirm it. Notices that are due together
  expire one after another, and each stands until its turn.
- An ended notice is kept for 30 days, with its votes and reports, and counts toward its reporter's
  quota until then.
- A road with standing notices can't be deleted, or have its ends or length changed.
- A token lasts 30 days, and then the driver has to log in again.
- No reply says who reported or voted.
