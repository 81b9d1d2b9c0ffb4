# Notes

## Open questions
- **What is "the whole system"?** We took the stricter reading. The chosen faucets have to pass
  while they're all open, and every other faucet has to pass when it's opened by itself. So one
  hopeless faucet blocks every remedy, even if it's closed.
- **Should a plan outlive its connection?** SPEC.md mentions neither storage nor accounts, so
  nothing is saved, and a dropped connection loses the plan. `export` lets the installer keep a copy.
- **May a pipe work as a siphon?** We assume not, since these systems are vented. A faucet fails
  if the way to it climbs above the lowest working level.

## Rules that must always hold
1. Each pipe carries exactly the combined demand of the open faucets beyond it.
2. Pressure is judged with my tank at its lowest working level. A shower that only works when the
   tank is full doesn't pass.
3. Friction comes from my tables. A flow that they don't reach is never guessed at, and never
   passes.
4. I'm offered a remedy only after the whole system passes with that change in place.
5. I can't confirm a remedy that was worked out before I changed the tank, the tables, the
   plumbing or the open faucets.
6. The materials are those of the remedy that I confirmed, and add up to the price that I was
   quoted.
7. A mistyped line never changes my plan, and nor does anybody else.
