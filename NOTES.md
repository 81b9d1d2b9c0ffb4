# Notes

## Rules that must always hold
1. Each pipe carries exactly the combined demand of the open faucets beyond it.
2. Pressure is judged with my tank at its lowest working level. A shower that only works when the
   tank is full doesn't pass.
3. Friction comes from my tables. A flow that they don't reach is never guessed at, and never
   passes. When my system fails, `remedies` names every table that's too short for a pipe that has
   that size or could be widened to it.
4. No system passes with a vent whose head is below zero while any faucet is judged, on whichever
   branch, or whose top is less than 0.2 m above the full level.
5. I'm offered a remedy only after the whole system passes with that change in place.
6. I can't confirm a remedy that was worked out before I changed the tank, the tables, the
   plumbing or the open faucets.
7. The materials are exactly those that the remedy I confirmed needs, with its vent pipe, and add up
   to the price that I was quoted.
8. A mistyped line never changes my plan, and nor does anybody else.
9. I never get a verdict, a quote or an export without a warning while a counted line is waiting
   for `refused`. Nor am I quoted for an earlier test than the last one that I typed without being
   told.
10. I never get a pass or a remedy that relies on suction without being told.
11. Every height and head that a test with `at M` shows is the one for the level that I gave. That
    level never changes my tank, what `show` and `export` give, or the figures of a later test.

## Other rules
### The plan
- Entering a size, friction table, fitting, stand or tank again replaces it. None can be removed.
- Once the plan has a pipe, a `tank` line that changes the stand's height is told that the tank
  hasn't moved. The first `tank` line has no height to change.
- Names are exact. A vent may have the same name as a faucet or a pipe, but not as another vent. No
  faucet may be called `all` or `at`.
- Several `bend` lines may add up to more than 20 of a fitting.

### Tests
- An open faucet draws its whole demand, however weak or dry it is. So a head can be negative.
- A faucet with exactly the head that it needs passes. Any safety margin is the installer's to add.
- Velocity head isn't counted.
- A vent carries no flow, has no friction and is never widened, so its size needs no friction table.
- A vent that's both unknown and short reads `UNKNOWN, SHORT`.
- `at M` comes once, as a test's last two words, after `all` or at least one faucet. Any other `at`
  in a test is an error.
- A faucet or a vent's tee that's dry at the lowest working level shows its figures for `at M` if
  that much water reaches it. It still reads `DRY` or `UNKNOWN`.

### Remedies
- After a step of the walk or an `undo`, `remedies` needs a new `test`.
- One hopeless faucet blocks every remedy, even if it's closed.
- A pipe is widened whole, to a size with a larger bore, and all of its fittings are bought new.
- The head to spare is the least at any faucet, or at any vent that has a head. A faucet wins a tie
  with a vent. Between two faucets, or two vents, the name that sorts first wins.
- Materials leave out adapters between sizes, solder, offcuts and labour. The cost of each pipe, and
  of each vent's extra pipe, is rounded to the nearest centavo.
- After its offers, `remedies` names the stands with no cure, then the missing prices, then the
  friction tables that are too short. Last, it says if there were too many choices to try them all,
  which can begin at about 12 pipes in a row.
- A vent's size is named as having no price only if the vent would be short on the present stand or
  on a taller one.
- A friction table is too short if a pipe of that size, or of a smaller bore, is judged at a flow
  beyond it, with the open faucets or with a closed one alone. A size with no table reaches no flow,
  and a pipe with no faucet beyond it isn't judged. Each such size is named once, with the greatest
  such flow, in the order that the sizes were first entered.
- Confirming a remedy doesn't change the plan, so the installer may confirm another.

### Lines and connections
- A line that gets an `error` is counted, unless its first word is `test`, `remedies`, `confirm`,
  `show`, `export`, `help`, `quit` or `refused`. One that's too long is always counted.
- A refused test is any line that gets an `error` and whose first word is `test`, even one that's too
  long. A misspelt first word, as in `tset shower`, is only counted.
- A command's first word may be in any case. The command has to be in UTF-8, though its comment
  needn't be. A byte order mark before it is skipped.
- A number that's typed with too many decimals is refused, and not rounded, even if the extra ones
  are zeros. Metres and a friction table's losses may have 3, and bores, flows and prices 2.
- An unknown command closes the connection only if no well-formed command came before it. Four hours
  of silence closes it too, between lines or inside one. A line only counts once its newline arrives.

### Limits
- A plan has at most 16 sizes, each with 100 friction rows and 32 fittings, and 16 stands, 250
  pipes, 120 faucets, 40 vents and 4,000 steps.
- A line has at most 2,048 bytes, and a name 40. A number that's typed can be up to 1,000 m,
  1,000 mm, 10,000 L/min or 1,000,000 pesos.
