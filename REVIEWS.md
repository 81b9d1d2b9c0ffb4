# Reviews
These describe the program as it was. The bug and gaps 1, 3, 9 and 13 have since been dealt with, and
so has gap 11's friction table. The owner has decided that the other gaps stay as they are.

## 2027-01-08, at e685ce2: no bug found

### What was tried
All of it was sent to the built server. "The house" is examples/house.txt.
- 7,470 random plans with vents, against a new model that tries every combination of sizes. Each
  plan was exported, entered again and tested at a random level. Every height, head and verdict
  matched, and so did each cheapest price and head to spare. The 9,449 remedies' materials added up,
  and each remedy passed when it was entered as a new plan.
- About 3,800 buildings of up to 48 pipes, with and without vents, against the true cheapest cure.
  The price was exact whenever the reply didn't say that there were too many choices.
- Odd numbers and names, every misuse of `at`, lines at the length limit, CRLF, UTF-16, and a file
  that was sent twice, cut short or had no last newline.
- The greatest lengths, flows and prices, and the largest plans. `remedies` took up to 9 s, or 18 s
  with eight such plans at once on four cores.
- Strangers' protocols, a slow reader, and stopping the server during a dialogue.

### Gaps for the owner to decide
README.md or NOTES.md allows each of these, but each could hurt an installer. The worst is first.
1. **After a mistyped test, `remedies` cures the test before it, and doesn't say so.** On the house,
   send `test shower`, `test shower basin snk`, `remedies` and `confirm 1`. The second gets an error,
   but the last two have no warning and don't name the open faucets. They sell a 1 m stand for
   $1,166.50, while the cheapest cure for the three faucets that he meant costs $2,676.00. That's
   easy to miss when a file is piped in. Should those replies name the open faucets?
2. **`refused` stops the warning though the plan is still wrong.** Send the house with `rise 1,4` for
   `rise 1.4`, and then `refused`. The weak shower now gets a plain `ok PASS`, and `export` gives the
   wrong house with no warning.
3. **A faucet can pass on suction.** Send README.md's roof without its `vent` line. It passes, though
   the head at the end of `run` is -0.951 m. Should a head below zero get a note where there's no
   vent?
4. **A new stand that's typed into the file gets no note.** Change the house's `tank stand 0.3` to
   `tank stand 1`, as he might after building remedy 1, and leave the drops alone. The shower still
   fails, and he's offered another cure for $1,813.50. The note that the tank hasn't moved only
   comes when a second `tank` line follows a pipe.
5. **A file that's cut short can pass.** The house, cut just before `faucet shower`, gets `ok PASS`
   from `test all`. Nothing says that `riser` leads to no faucet.
6. **With `at M`, a row's verdict can contradict its figures.** On README.md's roof,
   `test shower at 1.2` shows the vent with a head of 0.099, and `AIR`. Only the last line hints that
   verdicts are for the lowest level. This is the open question in NOTES.md.
7. **A search with too many choices can overcharge.** It was cut short on 1,075 of those buildings,
   and said so. Six were over 5% too dear, and the worst was quoted $32,383.50 for a $30,572.00 cure.
8. **Nothing is saved.** When the server stops, he gets `error the server is stopping`, and has no
   chance to `export`.

## 2027-01-08, at 90a340c: one small bug

### What was tried
This review looked where the one above didn't, and sent everything to the built server.
- 5,535 buildings with up to 16 sizes of copper, plastic and steel, whose prices and friction don't
  follow their bores, against the true cheapest cure. No cure was missed, and the price was exact
  whenever the reply didn't say that there were too many choices.
- 5,000 dialogues that changed the tables, the tank and the walk in any order, with `undo`, tests and
  remedies in between. Each ended with the same replies as its `export` on a new connection.
- Every Unicode character as a faucet's name, through `show`, `test` and `export`. Other ways to
  write a number, a 50 MB line, lines after `quit`, and the server's own replies sent back to it.
- 400 rows of 250 equal pipes, which are full of ties. `remedies` took under 3 s. Also 4,000 `undo`s
  in a row, and 24 of the largest plans at once, which didn't hold up a small one.
- A server that was paused, or slowed until a dialogue took 33 s, and one that strangers had filled.
  No plan was lost.

### Bug
1. **A price with three decimals is accepted if the last is 0, so `5.200` is quoted as $5.20.**
   - Input: the house with `stand 4 5.200` for `stand 4 5200`, as someone who marks thousands with a
     point would write it. Then `test shower`, `remedies` and `confirm 1`.
   - Right answer: the line is refused, and the quote ends
     `ok $1,166.50 in materials for a 1 m stand; 1 line was refused, see 'refused'`. NOTES.md says
     that a number with too many decimals is refused, and the program's own error says that a price
     has up to 2. That's what happens with `stand 4 5.255`.
   - What it did: it answered `ok 4 m stand, $5.20`, listed the dearest remedy as the cheapest, and
     ended `ok $356.70 in materials for a 4 m stand`, with no warning. That remedy costs $5,551.50.

   It's a small bug, since Mexico usually marks thousands with a comma, and `5,200` is refused. Other
   numbers take extra zeros too, as in `size a 14.500`. If the owner wants that, NOTES.md should say so.

### More gaps for the owner to decide
README.md or NOTES.md allows each of these. The worst is first.

9. **A stand can be sold that only works by suction.** This is gap 3, but here he pays for it. After
   the house's tables and tank, send `pipe main cu13`, `drop 0.3`, `length 6`, `rise 1.1`,
   `length 0.3`, `drop 4` and `faucet shower 8 0.8`. The shower is `DRY`, and the first remedy is a
   1 m stand with "2.394 m to spare". On that stand, the head at the top of the rise is -0.509 m.
10. **A search with too many choices can overcharge by far more than gap 7 found.** With mixed
    materials it was cut short on 757 buildings, and said so. The worst, of 36 pipes and 12 sizes,
    was quoted $12,492.00 on the present stand, where a $9,866.20 cure passes. That's 27% too dear.
    One of only 13 pipes was 13% too dear. The 5% in README.md's tests is no guide to such plans.
11. **A friction table that's continued on a second line loses its first line.** After the house,
    send `friction cu13 24:52 28:70`. The reply, `ok friction of cu13, up to 28 L/min`, reads as if
    the table grew. But the shower's friction goes from 0.851 to 2.134, and the cheapest cure from
    $1,166.50 to $1,813.50. A second stand of the same height likewise replaces the first, even if
    it's dearer. Should a reply say that it replaced something?
12. **One hopeless faucet makes the others look hopeless too.** After the house, send `goto main`,
    `pipe up cu13`, `rise 6.5`, `faucet roof 4 0.5` and `test shower`. `remedies` ends
    `no remedy was found in your tables for shower, roof`, though a 1 m stand cures the shower.
    Should it say which faucet blocks the remedies?
13. **`bend elbow 90` is ninety elbows.** If he writes that in the house's `riser`, meaning the angle,
    the first remedy costs $4,067.00 and buys `90 cu19 elbow`. The count is shown, with no warning.
