# Reviews

## 2027-01-08, at e685ce2: no bug found

### What was tried
All of it was sent to the built server. "The house" is examples/house.txt.
- 7,470 random plans with vents, against a new model that tries every combination of sizes. Each
  plan was exported, entered again and tested at a random level. Every height, head and verdict
  matched, and so did each cheapest price and head to spare. The 9,449 remedies' materials added up,
  and each remedy passed when it was entered as a new plan.
- About 3,800 buildings of up to 48 pipes, with and without vents, against the true cheapest cure.
  The price was exact whenever the reply didn't say that there were too many choices.
- Odd numbers and names, every misuse of `at`, lines at the length limit, CRLF, UTF-16, and a file
  that was sent twice, cut short or had no last newline.
- The greatest lengths, flows and prices, and the largest plans. `remedies` took up to 9 s, or 18 s
  with eight such plans at once on four cores.
- Strangers' protocols, a slow reader, and stopping the server during a dialogue.

### Gaps for the owner to decide
README.md or NOTES.md allows each of these, but each could hurt an installer. The worst is first.
1. **After a mistyped test, `remedies` cures the test before it, and doesn't say so.** On the house,
   send `test shower`, `test shower basin snk`, `remedies` and `confirm 1`. The second gets an error,
   but the last two have no warning and don't name the open faucets. They sell a 1 m stand for
   $1,166.50, while the cheapest cure for the three faucets that he meant costs $2,676.00. That's
   easy to miss when a file is piped in. Should those replies name the open faucets?
2. **`refused` stops the warning though the plan is still wrong.** Send the house with `rise 1,4` for
   `rise 1.4`, and then `refused`. The weak shower now gets a plain `ok PASS`, and `export` gives the
   wrong house with no warning.
3. **A faucet can pass on suction.** Send README.md's roof without its `vent` line. It passes, though
   the head at the end of `run` is -0.951 m. Should a head below zero get a note where there's no
   vent?
4. **A new stand that's typed into the file gets no note.** Change the house's `tank stand 0.3` to
   `tank stand 1`, as he might after building remedy 1, and leave the drops alone. The shower still
   fails, and he's offered another cure for $1,813.50. The note that the tank hasn't moved only
   comes when a second `tank` line follows a pipe.
5. **A file that's cut short can pass.** The house, cut just before `faucet shower`, gets `ok PASS`
   from `test all`. Nothing says that `riser` leads to no faucet.
6. **With `at M`, a row's verdict can contradict its figures.** On README.md's roof,
   `test shower at 1.2` shows the vent with a head of 0.099, and `AIR`. Only the last line hints that
   verdicts are for the lowest level. This is the open question in NOTES.md.
7. **A search with too many choices can overcharge.** It was cut short on 1,075 of those buildings,
   and said so. Six were over 5% too dear, and the worst was quoted $32,383.50 for a $30,572.00 cure.
8. **Nothing is saved.** When the server stops, he gets `error the server is stopping`, and has no
   chance to `export`.
