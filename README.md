# Rooftop Tank Pressure Planner
This program tells an installer whether gravity alone will give the top floor a decent shower. You
describe the rooftop tank, and then walk down the pipes to each faucet. It works out the pressure
from your own friction tables. If a faucet is weak, it compares the prices of a taller stand and of
wider pipes, and lists the materials for the remedy that you choose.

It's a TCP server that you talk to a line at a time. Each connection has its own plan, and **the
server saves nothing**, so `export` a plan to keep it. There's no sign-in or encryption.

## Curing a weak shower
Build the server and start it, from this folder:

    stet build
    tmp/main --listen 127.0.0.1:7070

[examples/house.txt](examples/house.txt) describes a house with a weak shower upstairs. In another
terminal, these bash commands send that house, test its shower, ask for remedies and confirm the
first one:

    exec 3<> /dev/tcp/127.0.0.1/7070
    { cat examples/house.txt; printf 'test shower\nremedies\nconfirm 1\nquit\n'; } >&3
    tail -n 19 <&3

```text
  pipe   size  L/min  friction
  main   cu13   8.00     0.546
  bath   cu13   8.00     0.180
  riser  cu13   8.00     0.125
  faucet  judged  height  friction   head  needs
  basin   alone    2.450     0.201  2.249  0.500  good
  shower  open     1.050     0.851  0.199  0.800  WEAK, though a full tank hides it
  sink    alone    5.050     0.656  4.394  1.000  good
ok FAIL at shower, with the tank down to 0.15 m
  1  $1,166.50  0.051 m to spare at shower  a 1 m stand
  2  $1,614.00  0.517 m to spare at shower  a 1.5 m stand
  3  $1,813.50  0.079 m to spare at shower  main in cu19, bath in cu19, riser in cu19
  4  $2,261.50  0.982 m to spare at shower  a 2 m stand
  5  $5,551.50  2.844 m to spare at shower  a 4 m stand
ok 5 remedies, cheapest first; 'confirm' one by its number
  1 stand of 1 m      $1,100.00
  0.7 m of cu13 pipe     $66.50
ok $1,166.50 in materials for a 1 m stand
ok goodbye
```

The shower needs a head of 0.8 m, and has only 0.199 m when the tank is low. The cheapest cure is a
1 m stand, with the pipe that reaches it.

To plan a house of your own, copy that file and put in your own tables and measurements. You can
also connect with any line client, such as nc or telnet, and type `help`.

## The commands
Send one command on each line. Blank lines, and anything after `#`, are ignored. A reply is any
number of indented lines, and then one that begins with `ok` or `error`. M is in metres, FLOW in
litres a minute and PRICE in pesos. Pressure is a head in metres of water: 10 m is 1 kg/cm².

| Command | What it gives or does |
|-|-|
| `size SIZE BORE_MM [PRICE]` | A pipe size, and its price a metre. No remedy buys what has no price. |
| `friction SIZE FLOW:LOSS ...` | Metres of head lost in 100 m of that size, at rising flows. The whole table goes on one line. |
| `fitting SIZE KIND M [PRICE]` | A bend, tee, valve or heater, and its equivalent length of pipe |
| `stand M PRICE` | A stand that could replace the present one |
| `tank stand M low M full M` | The present stand's height, and the lowest working level and full level above the outlet |
| `pipe NAME SIZE` | Starts a pipe or a branch where you stand, which at first is the tank's outlet |
| `length M`, `drop M`, `rise M` | Follows it on the level, straight down or straight up. Each adds to its length. |
| `bend KIND [COUNT]` | Passes a fitting. COUNT is how many, from 1 to 20, and not their angle. |
| `faucet NAME FLOW M` | A faucet here, with its demand and the head that it needs |
| `vent NAME SIZE M` | An air vent (jarro de aire) that rises M straight up from here |
| `back`, `goto PIPE` | Backs out to where this pipe began, or returns to the end of any pipe |
| `undo`, `show` | Takes back the walk's last step, or draws the plumbing so far |
| `test FAUCET ...`, `test all` | Opens those faucets together, and judges the whole system |
| `test FAUCET ... at M`, `test all at M` | The same test, showing the heights and heads for M of water above the outlet |
| `remedies` | Compares the cures for the last test |
| `confirm NUMBER` | Lists that remedy's materials |
| `export` | The commands that enter this plan again |
| `refused` | Lists the first 20 refused lines, and sets their count back to zero. |
| `help`, `quit` | Lists the commands, or hangs up |

**A pipe ends at its first branch, faucet or vent.** To go on from there, start a new pipe.

**A new `tank stand` doesn't move the tank,** since the drop down the stand is part of the walk. That
height only says how much a new stand would lift the tank. If you raise the stand, add its extra
height to the walk too, as a `drop` at the start of each pipe that leaves the tank, and give each
vent that you raised its new height. Make these changes in your file or an `export`, and send that
on a new connection.

**A friction table goes on one line.** A second `friction` line for a size replaces its table, and
is refused if it begins above that table's last flow, since it was probably meant to continue it.

[NOTES.md](NOTES.md) has the finer rules and the limits.

## Reading a test
A test is judged with the tank at its lowest working level. The faucets that you name are judged
while they're all open, and each of the others is judged alone. The system passes if every faucet
and every vent is `good`.

A faucet's head is its height below the water, less the friction on the way. A pipe's friction is
for its length plus its bends' equivalent lengths, and is rounded up to a millimetre. Your table is
read on a straight line between its rows, or from zero below the first, and rounded up.

| Verdict | What it means |
|-|-|
| `WEAK` | The faucet has less head than it needs. |
| `DRY` | The way to the faucet climbs above the water. No pipe works as a siphon. |
| `UNKNOWN` | A flow on the way is beyond your friction tables, or the way to a vent's tee is dry. |
| `AIR` | The vent's head is below zero, so it would draw air. |
| `SHORT` | The vent's clearance is below 0.2 m, so it could spill. |

### Air vents
A vent's clearance is the height of its top above the full level. Its head is taken at its tee, which
is the last point on the way to it that has a faucet at or beyond it. That's its foot, unless it
stands on a spur that feeds no faucet. Such a spur counts only for the clearance, even if it climbs
above the water.

The head is the least that's left at the tee while any faucet in the plan is judged, on whichever
branch. A pipe that then carries no flow loses nothing. If no pipe on the way to the vent feeds a
faucet, its head is `-`, and only its clearance is judged.

Here a shower is fed by 20 m of thin pipe across the roof, with the example house's tables and tank:

    exec 3<> /dev/tcp/127.0.0.1/7070
    { sed '/^tank/q' examples/house.txt; cat; } >&3 << END
    pipe run cu13
    drop 0.3
    length 20
    vent edge cu13 1.8
    pipe down cu19
    drop 3
    faucet shower 8 0.8
    test shower
    remedies
    confirm 1
    quit
    END
    tail -n 15 <&3

```text
  faucet  judged  height  friction   head  needs
  shower  open     3.450     1.439  2.011  0.800  good
  vent    head  clearance
  edge  -0.951      0.300  AIR
ok FAIL at vent edge, with the tank down to 0.15 m
  1  $1,718.50  0.166 m to spare at vent edge  a 1.5 m stand, vent edge raised 1.1 m
  2  $2,413.50  0.632 m to spare at vent edge  a 2 m stand, vent edge raised 1.6 m
  3  $3,146.50  0.196 m to spare at vent edge  run in cu19
  4  $4,412.00  0.887 m to spare at vent edge  a 1 m stand, run in cu19, vent edge raised 0.6 m
  5  $5,893.50  2.494 m to spare at vent edge  a 4 m stand, vent edge raised 3.6 m
ok 5 remedies, cheapest first; 'confirm' one by its number
  1 stand of 1.5 m    $1,500.00
  2.3 m of cu13 pipe    $218.50
ok $1,718.50 in materials for a 1.5 m stand, vent edge raised 1.1 m
ok goodbye
```

### Checking with a gauge
End a test with `at M` to see the heights and heads for the water that's in the tank today. M can be
anything from the lowest working level to the full level. In the example house, `test shower at 0.9`
gives:

```text
  heights and heads are for 0.9 m of water
  pipe   size  L/min  friction
  main   cu13   8.00     0.546
  bath   cu13   8.00     0.180
  riser  cu13   8.00     0.125
  faucet  judged  height  friction   head  needs
  basin   alone    3.200     0.201  2.999  0.500  good
  shower  open     1.800     0.851  0.949  0.800  WEAK, though a full tank hides it
  sink    alone    5.800     0.656  5.144  1.000  good
ok FAIL at shower, with the tank down to 0.15 m
```

**Every verdict is still for the lowest working level,** in the rows and in the last line. This
shower has enough head today, but not when the tank is low, so it fails. A vent can likewise show a
head above zero and read `AIR`. The level isn't kept. The test counts as your last one, and
`remedies` then works at the lowest level too.

## Choosing a remedy
`remedies` offers the cheapest cure that it finds on the present stand and on each taller one, which
may include wider pipes. It uses the last test's open faucets, with the tank and the tables as they
are now. It names any missing price or short friction table that may hide a remedy, and says if
there were too many choices to be sure of the cheapest.

A taller stand adds its extra height to each pipe that leaves the tank, as that pipe's first drop.
That piece is bought, and has friction. The stand lifts the water and not the vents, so a remedy
raises each vent that would be short by just what it lacks, in the vent's own size.

## Warnings
An `ok` reply can end with any of these three warnings, in this order.

### Suction
The head that's left after friction decides a verdict only at faucets and at vents' tees. So a long,
thin pipe across the roof can lose more head than it has there, and a faucet far below still passes.
Air can collect in that pipe, so you get a warning:

```text
ok PASS, with the tank down to 0.15 m; relies on suction in run
```

A system relies on suction in a pipe if the head is below zero after one of its `length`, `drop`,
`rise` or `bend` steps, on the way to a faucet while that faucet is judged. That's with the tank at
its lowest working level, also in a test with `at M`. The pipe's loss so far is for the lengths and
bends walked so far, rounded up to a millimetre. A taller stand's extra drop is its pipe's first step.

The warning names the first such pipe that you entered. It's added to a pass, to the row of a remedy
that would leave the system so, to that remedy's `confirm` and to the reply that no remedy is needed,
but never to a `FAIL`. It changes no verdict, offer, price or head to spare. If the house has a vent
there, enter it.

**Suction on a still branch gets no warning.** A shower can take the head below zero at a high point
on another branch, whose own faucet is closed, and you won't be told.

### A refused test
A `test` that gets an `error` leaves the one before it in force, with its offers. Until a `test` is
accepted, every `ok` reply to `remedies` and `confirm` adds `; your last test was refused, so this is
for the one before`. Asking `refused` doesn't stop that.

### Refused lines
A line that gets an `error` is left out and the next ones are still obeyed, so one typo in a file
can make it a different house. The replies to `test`, `remedies`, `confirm` and `export` then end
with a warning, such as `; 4 lines were refused, see 'refused'`.

`refused` lists those lines. They're numbered from the start of the connection, with blank ones and
comments too, so the numbers match your file. Asking stops the warning and withdraws no test or
offer, but it doesn't mend the plan. Correct your file, and send it again on a new connection.

## What's proved and what's only tested
The proofs cover what's worked out from a command once it has been read. `stet prove --list-claims`
prints exactly what they say.

**Proved**
- **The plan** is what you entered and walked, through any `back`, `goto` or `undo`. No step moves a
  faucet, a vent or a branch that's already there. A line that gets an `error` changes neither the
  plan, the test nor the offers.
- **Flows and heads** are worked out by the rules above, also for `at M`. Each pipe carries exactly
  the combined demand of the open faucets beyond it.
- **A system passes** exactly when every faucet and vent is good at the lowest working level. One
  that fails gets the same `FAIL` whatever `at M` says.
- **A test is the worst case.** With fewer faucets open or more water, a good faucet stays good, a
  good vent draws no air, and a pass that didn't rely on suction still doesn't.
- **Offers** are cheapest first, and a system that passes gets none. For one that fails, the present
  stand and each taller one either has an offer or is listed with no cure found. Every friction
  table that's too short is found.
- **A remedy's materials** are just what it needs, at your tables' prices, and add up to its price.
  `confirm` gives the remedy with that number, and only for the plan that it was worked out for.
- **The warnings** of a refused test and of counted lines are never left off. The first pipe that
  relies on suction is found, and a pass or a `confirm` ends with the warning for it.

**Checked on every call:** each remedy is put in place, and every faucet and vent is judged again,
before it's offered. It's proved that no offer skips that check.

**Only tested**
- Reading a line is only tested. That includes its numbers, which lines are taken for a `test`, which
  errors are counted, and that most valid commands are accepted.
- So is writing a reply: that its rows and lists show what was worked out, the word `PASS`, the names
  after `FAIL`, the warnings' words and counts, suction in a remedy's row, `show` and `export`.
- So are the head to spare, the missing prices and the reason that a faucet fails.
- So is the search: that it finds a cure if there is one, finds the cheapest, and only widens pipes.
- So are the connection, its timeouts, the limits on tables and lines, that installers can't reach
  each other's plans, and that no input causes a crash or a hang.

The tests compare the replies to `test`, `remedies` and `confirm` with those of a
[plain model](src/model.tests), on thousands of small random houses. The model shares no code with
the program, and tries every combination of sizes. On 40 random buildings of up to 44 pipes, where
there are often too many choices, the price is checked to be within 5% of the cheapest. Other plans
can be much further out. On the largest plans, the tests check that replies come, and not that their
figures are right. `stet test --scripts` runs all the tests.
