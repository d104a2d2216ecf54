# Notes

## Open questions
- **Which street does an express take?** A list of stops doesn't say. The program doesn't guess: a
  `skip:` line sends a route past a stop, and without one the route takes a street of its own.
- **Whose joining or leaving lets strands change order?** The spec could mean any route's. The
  stricter reading is used: two routes swap sides only where one of those two joins or leaves.

## Rules that must always hold
1. Every route passes its stops in exactly the order that I listed them.
2. A bus that skips a stop is never drawn as serving it.
3. Routes that share a stretch each keep a strand of their own, and two of them change order only
   where one joins or leaves the other.
4. Lines run only horizontally, vertically and diagonally, apart from their rounded corners.
5. Minor stops are evenly spaced between the stops that I pin.
6. A stop that I pinned stays where I put it, and never shares its spot with another pin.
7. I never lose my work: my list of routes is never written to, and my arrangement is saved.
