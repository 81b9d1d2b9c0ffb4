# Notes

## Open questions
- **What is "the whole system"?** We took the stricter reading. The chosen faucets have to pass
  while they're all open, and every other faucet has to pass when it's opened by itself. So one
  hopeless faucet blocks every remedy, even if it's closed.
- **Should a plan outlive its connection?** SPEC.md mentions neither storage nor accounts, so
  nothing is saved, and a dropped connection loses the plan. `export` lets the installer keep a copy.
- **May a pipe work as a siphon?** We assume not, since these systems are vented. A faucet fails
  if the way to it climbs above the lowest working level.
- **Should the head be judged along the way, too?** Today it's only judged at faucets, and a high
  point is compared with still water. So 30 m of thin pipe across the roof can lose 2 m of head
  where it has only 0.05 m, and a faucet 9 m below still passes. That relies on suction in the pipe,
  and a vent there would let air in. Judging it would fail some houses that pass now.
- **Should entering a new `tank stand` move the tank?** Today it doesn't, since the drop down the
  stand is part of the walk. So `tank stand 2` in the example changes no verdict, and makes the 4 m
  stand a lift of only 2 m. Instead, the pipes that leave the tank could grow to match.
- **Should `remedies` name a friction table that's too short,** as it does a missing price? Today a
  wider size whose table doesn't reach the flow is passed over in silence. And if the present size's
  table doesn't, a wider pipe is offered, though one more row might show that none is needed.

## Rules that must always hold
1. Each pipe carries exactly the combined demand of the open faucets beyond it.
2. Pressure is judged with my tank at its lowest working level. A shower that only works when the
   tank is full doesn't pass.
3. Friction comes from my tables. A flow that they don't reach is never guessed at, and never
   passes.
4. I'm offered a remedy only after the whole system passes with that change in place.
5. I can't confirm a remedy that was worked out before I changed the tank, the tables, the
   plumbing or the open faucets.
6. The materials are those of the remedy that I confirmed, and add up to the price that I was
   quoted.
7. A mistyped line never changes my plan, and nor does anybody else.
8. I never get a verdict, a quote or an export without a warning while a counted line is waiting
   for `refused`.

## Other rules
- An open faucet draws its whole demand, however weak or dry it is. So a head can be negative.
- Friction follows a straight line between a table's rows, and from zero up to its first row. Each
  pipe's loss is rounded up to a millimetre. Velocity head isn't counted.
- A faucet with exactly the head that it needs passes. Any safety margin is the installer's to add.
- The walk starts at the outlet, so the drop down the present stand is part of it. The tank's
  `stand` only says how much a new stand would lift it.
- A pipe ends at its first branch or faucet. To go on from there takes a new pipe.
- Entering a size, friction table, fitting, stand or tank again replaces it. None can be removed.
- A taller stand lengthens each pipe that leaves the tank. That piece is bought, and has friction.
- A pipe is widened whole, to a size with a larger bore, and all of its fittings are bought new.
- Materials leave out adapters between sizes, solder, offcuts and labour. Each pipe's cost is
  rounded to the nearest centavo.
- A stand with no cure is named, and so is a missing price that may hide one. If a plan has too many
  choices to try them all, the reply says so, and its remedies may not be the cheapest. That can
  begin at about 12 pipes in a row.
- Confirming a remedy doesn't change the plan, so the installer may confirm another.
- After a step of the walk or an `undo`, `remedies` needs a new `test`.
- A line that gets an `error` is counted, unless its first word is `test`, `remedies`, `confirm`,
  `show`, `export`, `help`, `quit` or `refused`. One that's too long is always counted.
- Only `refused` sets the count back to zero. The count is no part of the plan, so neither a refused
  line nor `refused` withdraws a test or an offer.
- A command's first word may be in any case. Names are exact, of up to 40 bytes, and no faucet may
  be called `all`. A number with too many decimals is refused, and not rounded.
- A command has to be in UTF-8, though its comment needn't be. A byte order mark before it is skipped.
- An unknown command closes the connection only if no well-formed command came before it. Four hours
  of silence closes it too, between lines or inside one. A line only counts once its newline arrives.
- A plan has at most 16 sizes, each with 100 friction rows and 32 fittings, and 16 stands, 250
  pipes, 120 faucets and 4,000 steps. A line has at most 2,048 bytes. A number can be up to 1,000 m,
  1,000 mm, 10,000 L/min, 1,000,000 pesos or 100 bends.
