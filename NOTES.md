# Notes

## Open questions about the spec
- **Who is one driver?** One account is, and anyone may sign up. So a person with two accounts can
  retract a report that nobody has confirmed, and one account can close many roads falsely until a
  moderator removes its notices. If that matters, accounts have to be tied to licenses or units.
- **How do we know that a driver passed the spot?** We take the unit's word for where and when.
- **Where is the next signal?** A check-in doesn't say, so moderators mark the roads that have
  coverage, and the service loads the unit for the whole of the next gap.
- **When is a notice disproved?** When more drivers dispute it than confirm it. A closure that many
  confirmed takes as many to clear, or a moderator.
- **Do notices grow old?** Tips do. Hazards don't, since trucks that take the detour never confirm
  them, and a true one would vanish.
- **How early is a warning that has no detour?** It comes before the junction where the blocked road
  begins. A driver might like to hear hours sooner, but no known way round is lost by waiting.
- **Can a route come back on itself?** No. The service isn't told where the stops are, so a detour
  could skip one. A unit checks in once for each part of a round trip, and shares out its memory.

## Rules that must always hold
1. I'm warned of an obstacle before the last turnoff that my truck can use, or told that no detour
   is known. That holds even if I'll have signal again between the turnoff and the obstacle.
2. A detour never sends me down a road that's closed, too low or too weak for my truck.
3. A tip never takes the memory that a hazard needs, nor a far hazard a nearer one's.
4. My unit is never told to hold more than it has room for.
5. Each driver counts once on a notice, and nobody can vote for me.
6. A notice that others have disproved leaves my unit at its next check-in, and no one driver can
   retract what another stands by.
7. Only moderators change the road network.
