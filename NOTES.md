# Notes

## Open questions
- Should suction on a still branch get a warning too? A shower can take the head below zero at a
  high point on another branch, whose own faucet is closed. The ticket only counts the way to the
  faucet that's being judged, so that gets no warning.
- Should `ok the whole system passes, so it needs no remedy` warn of suction? The ticket doesn't list
  that reply, but it's a pass, and may be the only one after a change to the tank or the tables. So
  it does, by rule 15.

## Rules that must always hold
1. Each pipe carries exactly the combined demand of the open faucets beyond it.
2. Pressure is judged with my tank at its lowest working level. A shower that only works when the
   tank is full doesn't pass.
3. Friction comes from my tables. A flow that they don't reach is never guessed at, and never
   passes.
4. I'm offered a remedy only after the whole system passes with that change in place.
5. I can't confirm a remedy that was worked out before I changed the tank, the tables, the
   plumbing or the open faucets.
6. The materials are those of the remedy that I confirmed, and add up to the price that I was
   quoted.
7. A mistyped line never changes my plan, and nor does anybody else.
8. I never get a verdict, a quote or an export without a warning while a counted line is waiting
   for `refused`.
9. When my system fails, `remedies` names every friction table that's too short for a pipe that has
   that size or could be widened to it.
10. No system passes, and no remedy is offered, with a vent whose head is below zero at the lowest
    working level while any faucet is judged, on whichever branch, or whose top is less than 0.2 m
    above the full level.
11. The materials include exactly the vent pipe that the remedy needs, and still add up to its price.
12. Every height and head that a test with `at M` shows is the one for the level that I gave.
13. That level never changes my tank, what `show` and `export` give, or the figures of a later test.
14. I'm never quoted for an earlier test than the last one that I typed without being told.
15. I never get a pass or a remedy that relies on suction without being told.

## Other rules
- The whole system passes when the chosen faucets pass while they're all open, every other
  faucet passes when it's opened by itself, and every vent is good. So one hopeless faucet blocks
  every remedy, even if it's closed.
- No pipe works as a siphon. A faucet fails if the way to it climbs above the lowest working level.
- The head that's left after friction decides a verdict only at faucets and at vents' tees.
  Elsewhere it can only add a warning of suction, and the search doesn't try to avoid one.
- Nothing is saved, so a dropped connection loses the plan.
- An open faucet draws its whole demand, however weak or dry it is. So a head can be negative.
- Friction follows a straight line between a table's rows, and from zero up to its first row. Each
  pipe's loss is rounded up to a millimetre. Velocity head isn't counted.
- A faucet with exactly the head that it needs passes. Any safety margin is the installer's to add.
- The walk starts at the outlet, so the drop down the present stand is part of it. The tank's
  `stand` only says how much a new stand would lift it. Once the plan has a pipe, a `tank` line that
  changes that height is told that the tank hasn't moved. The first `tank` line has none to change.
- A pipe ends at its first branch, faucet or vent. To go on from there takes a new pipe.
- Entering a size, friction table, fitting, stand or tank again replaces it. None can be removed.
  But a `friction` line is refused if its first flow is above the last in that size's table.
- A taller stand lengthens each pipe that leaves the tank. That piece is bought, and has friction.
- A vent carries no flow, has no friction and is never widened, so its size needs no friction table.
- A vent may have the same name as a faucet or a pipe, but not as another vent.
- A vent with a head of exactly zero, or a clearance of exactly 0.2 m, is good. One that's both
  unknown and short reads `UNKNOWN, SHORT`.
- The head to spare is the least at any faucet, or at any vent that has a head. A faucet wins a tie
  with a vent. Between two faucets, or two vents, the name that sorts first wins.
- A pipe is widened whole, to a size with a larger bore, and all of its fittings are bought new.
- Materials leave out adapters between sizes, solder, offcuts and labour. The cost of each pipe, and
  of each vent's extra pipe, is rounded to the nearest centavo.
- A vent's size is named as having no price only if the vent would be short on the present stand or
  on a taller one.
- A stand with no cure is named, and so is a missing price that may hide one. If a plan has too many
  choices to try them all, the reply says so, and its remedies may not be the cheapest. That can
  begin at about 12 pipes in a row.
- A friction table is too short if a pipe of that size, or of a smaller bore, is judged at a flow
  beyond it, with the open faucets or with a closed one alone. A size with no table reaches no flow,
  and a pipe with no faucet beyond it isn't judged. `remedies` names each such size once, with the
  greatest such flow, in the order that the sizes were first entered. Those lines come after the
  missing prices, and before the line about too many choices.
- Confirming a remedy doesn't change the plan, so the installer may confirm another.
- A faucet or a vent's tee that's dry at the lowest working level shows its figures for `at M` if
  that much water reaches it. It still reads `DRY` or `UNKNOWN`.
- `at M` comes once, as a test's last two words, after `all` or at least one faucet. Any other `at`
  in a test is an error. A test that's refused, for its level too, withdraws no test or offer.
- After a step of the walk or an `undo`, `remedies` needs a new `test`.
- A line that gets an `error` is counted, unless its first word is `test`, `remedies`, `confirm`,
  `show`, `export`, `help`, `quit` or `refused`. One that's too long is always counted.
- Only `refused` sets the count back to zero. The count is no part of the plan, so neither a refused
  line nor `refused` withdraws a test or an offer.
- A refused test is any line that gets an `error` and whose first word is `test`, even one that's too
  long. A misspelt first word, as in `tset shower`, is only counted.
- A command's first word may be in any case. Names are exact, of up to 40 bytes, and no faucet may
  be called `all` or `at`.
- A number that's typed with too many decimals is refused, and not rounded, even if the extra ones
  are zeros. Metres and a friction table's losses may have 3, and bores, flows and prices 2.
- A command has to be in UTF-8, though its comment needn't be. A byte order mark before it is skipped.
- An unknown command closes the connection only if no well-formed command came before it. Four hours
  of silence closes it too, between lines or inside one. A line only counts once its newline arrives.
- A plan has at most 16 sizes, each with 100 friction rows and 32 fittings, and 16 stands, 250
  pipes, 120 faucets, 40 vents and 4,000 steps. A line has at most 2,048 bytes. A number that's typed
  can be up to 1,000 m, 1,000 mm, 10,000 L/min or 1,000,000 pesos.
- A `bend` line's count is from 1 to 20, in an old export too. Several lines may add up to more.
