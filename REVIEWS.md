# Reviews

## 2027-01-07, of 0760f5f

I read the code, and tried the built server over HTTP:
- Misspelled, repeated and null fields, odd names, ids and page cursors, and times at the edges: the
  years 0 and 9999, leap seconds, 5 minutes ahead and 30 days ago.
- A guest, a driver and a dismissed moderator on routes that aren't theirs.
- Reports sent twice, around disputes, removals, withdrawals and changes of times.
- 300 races of reports, votes and withdrawals, and a kill and restart across a hazard's end.
- 200,000 roads with 40-letter names, a route of 5,000 and a full unit of 500-road detours, with and
  without a `timing`. Each check-in took under 2 s, and eight at once under 2.5 s.

### One bug: a withdrawal lets a report come back that its own driver has disputed
The route is ab, bc and cd, each 100 km long, and ring also joins c and d. All of this is at 10,000 m
on cd.
1. Ann reports a closure, seen 30 minutes ago. Bob reports it too, seen 20 minutes ago, and gets 200.
2. Bob disputes it, seen 10 minutes ago. It has 1 confirm and 1 dispute.
3. Ann withdraws it, and gets 200.
4. Bob's unit sends his report of step 1 again, with the same `seen_at`.

**The right answer** is 409 `outdated`, and no notice. Of a driver's votes, the one from their latest
pass counts, and bob's says that the road is open. Nobody stands by the closure. The same copy gets
409 `outdated` if ann disputes in step 3 instead, and changes nothing if she leaves the notice up.
NOTES.md says that a withdrawal makes nobody else's report outdated, but here it's bob's own dispute
that does.

**What it did:** 201, with a new closure that has 1 confirm and no dispute, and never expires. A
truck that checks in at a is sent round it by ring.

### For the owner to decide
I saw each of these. They follow README.md or NOTES.md, but could hurt a driver. The likeliest are
first.
1. **A second copy of a withdrawn report can put the closure back.** With a clock 90 s fast, which is
   within the 5 minutes allowed, ann reports, withdraws at once, and her unit sends the same body
   again. It gets 201. So does a copy with no `seen_at`, or one sent after a moderator moved the
   notice's start to later. A fast clock undoes a moderator's removal in the same way.
2. **Some mistakes can't be withdrawn.** If bob's report is merged into ann's notice, she gets 409
   `confirmed` and he gets 403, so neither can take theirs back from down the road. The ticket gives
   her 200. This is the open question in NOTES.md.
3. **A late confirmation of a real closure is lost.** Two drivers' disputes from two hours ago retract
   it. Dan's confirmation from a minute ago then gets 409 `ended`, and nobody is warned unless his
   unit sends it again as a report.
4. **A driver can end a closure that a moderator has scheduled.** A moderator gives ann's notice
   times, which doesn't count as confirming it. She withdraws it and gets 200.
5. **Accounts are free, and can't be stopped.** Two accounts retract a report that nobody else has
   confirmed, one keeps a false notice up by confirming it between disputes, and a removed notice can
   be reported again at once. From one address, 413 accounts put 413,000 closures on one route in
   under two minutes, and its check-ins got 507. They were answered at 354,000, so the limit is lower
   than README.md's "about half a million".
6. **A unit can lack what a detour leads to.** Full parking on the detour isn't sent, a detour of 600
   roads lists 500, and a full unit left out the spare closure that a timed hazard's detour leads to,
   while it kept a farther one. README.md gives all three as deliberate.
7. **An old sighting counts toward today's tip.** Bob's full parking from 20 days ago confirms ann's
   from just now, though a tip lasts 12 hours. She then can't withdraw it, and two disputes don't
   retract it.

## 2027-01-07, a second look, of 733ed4a

**I found no new bug.** The one above is still there. I read the code, and tried the built server
where that review didn't:
- 2,500 random check-ins against a model that I wrote from NOTES.md, with one-way roads, limits, times
  and small units. They agreed on turnoffs and detours, and in the 2,417 whose reply showed every
  detour, on each warning's place, the next signal, the order of memory and `left_out`.
- Other shapes of 200,000 roads: 32 at every junction, one ring, and 195,000 islands. A check-in took
  under 2 s. While one driver sent 200 at once on a grid, all were answered, and another's took 2 s.
- Data from 72fc36c, before times and withdrawals. It opened with the same versions, and its notices
  could be withdrawn and expire. The old program then refused it, and did it no harm.
- Each data file cut short, altered or missing, two servers on one folder, and writes that fail.
  Nothing was lost without a refusal or a line in the log. But a journal that's cut short after a kill
  is taken for a torn write: it lost 160 of 300 notices, and the log only told of 56 bytes.
- A restart with 40,000 tips due, which expired in about 3 s. Paging while notices are removed.
- Idempotency keys, look-alike names, an admin who demotes themselves, and a driver with the admin's
  name.

### More for the owner to decide
I saw each of these, and none breaks a rule in README.md or NOTES.md. The likeliest to hurt are first.
Unless it says otherwise, the roads are as above.
1. **On a divided highway, the last turnoff can be a turn back to an earlier one.** Take one-way roads
   ab, bc, cd and de of 100 km each, a carriageway back from d to b, ramps between the two, and a
   320 km ring from b to e. With de closed, the only warning is 2 km before d, and its detour goes
   back to b and takes the ring. The truck drives 401 km more than if it had been warned at b.
2. **Two drivers can end months of planned works.** A moderator enters a closure for 90 days. If the
   crew is late, and two drivers dispute it in its first minutes, it's retracted for good. No list
   shows the moderator that. If one disputes and the moderator puts the start back, that dispute
   still counts, and one more retracts it.
3. **A real closure can vanish with a planned one.** Ann reports a closure just before a moderator's
   at that spot ends, as when works overrun. She gets 200, and it expires seconds later with her
   report in it. The next truck is told nothing.
4. **A well-confirmed closure outlasts the reopening.** Twenty drivers confirmed it ten days ago. It
   still stands after twenty dispute it today, and warned trucks don't come by to add to them.
5. **A detour may not be the shortest from its turnoff,** since the route's own roads count as free
   even when they're driven twice. Add a road of 110 km from c to a, and one of 39 km from b to d.
   With cd closed, the truck is sent from c by a and b, which is 249 km, though ring is 150 km.
6. **A driver's own dispute can be refused while their earlier report counts.** Ann reports a closure,
   seen 10 minutes ago. Bob's report from two hours ago is merged into it, and his dispute from one
   hour ago gets 409 `outdated`. She then can't withdraw it, and it stands even after she disputes it.
7. **Two more ways that a second copy of a report makes a closure that never expires.** Ann reports
   and disputes with the same `seen_at`, as for one pass, which retracts it, and the copy gets 201.
   Or a moderator gives her notice a start that's after her sighting, and the copy gets 201 even
   though nothing was withdrawn or disputed.
8. **A leaked password can't be replaced, even the admin's.** No route changes one, and a new
   `ADMIN_PASSWORD` is ignored without a word. A new `ADMIN_NAME` adds a second admin, who gets 403
   for dismissing the first.
9. **A tip that a detour skips takes the slot of one that the driver will pass.** With bc closed and
   bypassed, and room for 2, the unit gets the full parking on bc and not that on cd.
