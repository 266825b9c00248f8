# Reviews

## 2027-01-07, of 0760f5f

I read the code, and tried the built server over HTTP:
- Misspelled, repeated and null fields, odd names, ids and page cursors, and times at the edges: the
  years 0 and 9999, leap seconds, 5 minutes ahead and 30 days ago.
- A guest, a driver and a dismissed moderator on routes that aren't theirs.
- Reports sent twice, around disputes, removals, withdrawals and changes of times.
- 300 races of reports, votes and withdrawals, and a kill and restart across a hazard's end.
- 200,000 roads with 40-letter names, a route of 5,000 and a full unit of 500-road detours, with and
  without a `timing`. Each check-in took under 2 s, and eight at once under 2.5 s.

### One bug: a withdrawal lets a report come back that its own driver has disputed
The route is ab, bc and cd, each 100 km long, and ring also joins c and d. All of this is at 10,000 m
on cd.
1. Ann reports a closure, seen 30 minutes ago. Bob reports it too, seen 20 minutes ago, and gets 200.
2. Bob disputes it, seen 10 minutes ago. It has 1 confirm and 1 dispute.
3. Ann withdraws it, and gets 200.
4. Bob's unit sends his report of step 1 again, with the same `seen_at`.

**The right answer** is 409 `outdated`, and no notice. Of a driver's votes, the one from their latest
pass counts, and bob's says that the road is open. Nobody stands by the closure. The same copy gets
409 `outdated` if ann disputes in step 3 instead, and changes nothing if she leaves the notice up.
NOTES.md says that a withdrawal makes nobody else's report outdated, but here it's bob's own dispute
that does.

**What it did:** 201, with a new closure that has 1 confirm and no dispute, and never expires. A
truck that checks in at a is sent round it by ring.

### For the owner to decide
I saw each of these. They follow README.md or NOTES.md, but could hurt a driver. The likeliest are
first.
1. **A second copy of a withdrawn report can put the closure back.** With a clock 90 s fast, which is
   within the 5 minutes allowed, ann reports, withdraws at once, and her unit sends the same body
   again. It gets 201. So does a copy with no `seen_at`, or one sent after a moderator moved the
   notice's start to later. A fast clock undoes a moderator's removal in the same way.
2. **Some mistakes can't be withdrawn.** If bob's report is merged into ann's notice, she gets 409
   `confirmed` and he gets 403, so neither can take theirs back from down the road. The ticket gives
   her 200. This is the open question in NOTES.md.
3. **A late confirmation of a real closure is lost.** Two drivers' disputes from two hours ago retract
   it. Dan's confirmation from a minute ago then gets 409 `ended`, and nobody is warned unless his
   unit sends it again as a report.
4. **A driver can end a closure that a moderator has scheduled.** A moderator gives ann's notice
   times, which doesn't count as confirming it. She withdraws it and gets 200.
5. **Accounts are free, and can't be stopped.** Two accounts retract a report that nobody else has
   confirmed, one keeps a false notice up by confirming it between disputes, and a removed notice can
   be reported again at once. From one address, 413 accounts put 413,000 closures on one route in
   under two minutes, and its check-ins got 507. They were answered at 354,000, so the limit is lower
   than README.md's "about half a million".
6. **A unit can lack what a detour leads to.** Full parking on the detour isn't sent, a detour of 600
   roads lists 500, and a full unit left out the spare closure that a timed hazard's detour leads to,
   while it kept a farther one. README.md gives all three as deliberate.
7. **An old sighting counts toward today's tip.** Bob's full parking from 20 days ago confirms ann's
   from just now, though a tip lasts 12 hours. She then can't withdraw it, and two disputes don't
   retract it.
