# Rooftop Tank Pressure Planner
A TCP dialogue that follows the pipes from a rooftop tank to each faucet, and finds whether a
taller stand or a wider pipe cures a weak shower.

    stet build
    tmp/main --listen 127.0.0.1:7070

Connect with any line client, such as nc or telnet, and type `help`. Or send it the house in
[examples/house.txt](examples/house.txt), from bash:

    exec 3<> /dev/tcp/127.0.0.1/7070
    { cat examples/house.txt; printf 'test shower\nremedies\nconfirm 1\nquit\n'; } >&3
    tail -n 19 <&3

```text
  pipe   size  L/min  friction
  main   cu13   8.00     0.546
  bath   cu13   8.00     0.180
  riser  cu13   8.00     0.125
  faucet  judged  height  friction   head  needs
  basin   alone    2.450     0.201  2.249  0.500  good
  shower  open     1.050     0.851  0.199  0.800  WEAK, though a full tank hides it
  sink    alone    5.050     0.656  4.394  1.000  good
ok FAIL at shower, with the tank down to 0.15 m
  1  $1,166.50  0.051 m to spare at shower  a 1 m stand
  2  $1,614.00  0.517 m to spare at shower  a 1.5 m stand
  3  $1,813.50  0.079 m to spare at shower  main in cu19, bath in cu19, riser in cu19
  4  $2,261.50  0.982 m to spare at shower  a 2 m stand
  5  $5,551.50  2.844 m to spare at shower  a 4 m stand
ok 5 remedies, cheapest first; 'confirm' one by its number
  1 stand of 1 m      $1,100.00
  0.7 m of cu13 pipe     $66.50
ok $1,166.50 in materials for a 1 m stand
ok goodbye
```

A line that gets an `error` is left out and the next ones are still obeyed, so one typo in a file
can make it a different house. The replies to `test`, `remedies`, `confirm` and `export` then end
with a warning, such as `; 4 lines were refused, see 'refused'`. Asking `refused` stops the warning
but doesn't mend the plan, so correct your file and send it again on a new connection.

A `test` that gets an `error` leaves the one before it in force, with its offers. Until a `test` is
accepted, every `ok` reply to `remedies` and `confirm` adds `; your last test was refused, so this is
for the one before`. Asking `refused` doesn't stop that.

## The dialogue
Send one command on each line. Blank lines, and anything after `#`, are ignored. A reply is any
number of indented lines, and then one that begins with `ok` or `error`. M is in metres, FLOW in
litres a minute and PRICE in pesos. Pressure is a head in metres of water: 10 m is 1 kg/cm².

| Command | What it gives or does |
|-|-|
| `size SIZE BORE_MM [PRICE]` | A pipe size, and its price a metre. No remedy buys what has no price. |
| `friction SIZE FLOW:LOSS ...` | Metres of head lost in 100 m of that size, at rising flows. The whole table goes on one line. |
| `fitting SIZE KIND M [PRICE]` | A bend, tee, valve or heater, and its equivalent length of pipe |
| `stand M PRICE` | A stand that could replace the present one |
| `tank stand M low M full M` | The present stand's height, and the lowest working level and full level above the outlet |
| `pipe NAME SIZE` | Starts a pipe or a branch where you stand, which at first is the tank's outlet |
| `length M`, `drop M`, `rise M` | Follows it on the level, straight down or straight up. Each adds to its length. |
| `bend KIND [COUNT]` | Passes a fitting. COUNT is how many, from 1 to 20, and not their angle. |
| `faucet NAME FLOW M` | A faucet here, with its demand and the head that it needs |
| `vent NAME SIZE M` | An air vent (jarro de aire) that rises M straight up from here |
| `back`, `goto PIPE` | Backs out to where this pipe began, or returns to the end of any pipe |
| `undo`, `show` | Takes back the walk's last step, or draws the plumbing so far |
| `test FAUCET ...`, `test all` | Opens those faucets together. Each of the others is judged alone, and then the vents are judged. |
| `test FAUCET ... at M`, `test all at M` | The same test, showing the heights and heads for M of water above the outlet |
| `remedies` | The cheapest cure for the last test, on the present stand and on each taller one, with any vents raised to suit. It names any missing price or short friction table that may hide one, and says if there were too many choices to be sure. |
| `confirm NUMBER` | Lists that remedy's materials |
| `export` | The commands that enter this plan again |
| `refused` | Lists the first 20 refused lines, and sets their count back to zero. Lines are numbered from the start of the connection, blank ones and comments too, so the numbers match your file. |
| `help`, `quit` | Lists the commands, or hangs up |

**A new `tank stand` doesn't move the tank,** since the drop down the stand is part of the walk. If
you raise the stand, add its extra height to the walk too, as a `drop` at the start of each pipe
that leaves the tank, and give each vent that you raised its new height. A pipe can't grow once it
has a branch, a faucet or a vent, so make these changes in your file or an `export`, and send that
on a new connection.

**A friction table goes on one line.** A second `friction` line for a size replaces its table, and
is refused if it begins above that table's last flow, since it was probably meant to continue it.

Each connection has its own plan, and **the server saves nothing**, so `export` a plan to keep it.
There's no sign-in or encryption. [NOTES.md](NOTES.md) has the finer rules and the limits.

## Suction
**The head that's left after friction decides a verdict only at faucets and at vents' tees.** Any
other high point on the way just has to be no higher than the water. So a long, thin pipe across the
roof can lose more head than it has there, and a faucet far below still passes. Air can collect in
that pipe, so you get a warning:

```text
ok PASS, with the tank down to 0.15 m; relies on suction in run
```

A system relies on suction in a pipe if the head is below zero after one of its `length`, `drop`,
`rise` or `bend` steps, on the way to a faucet while that faucet is judged. That's with the tank at
its lowest working level, also in a test with `at M`. The pipe's loss so far is for the lengths and
bends walked so far, rounded up to a millimetre. A taller stand's extra drop is its pipe's first step.

The warning names the first such pipe that you entered. It's added to a pass, to the row of a remedy
that would leave the system so, to that remedy's `confirm` and to the reply that no remedy is needed,
but never to a `FAIL`. It changes no verdict, offer, price or head to spare. If the house has a vent
there, enter it.

**Suction on a still branch gets no warning.** A shower can take the head below zero at a high point
on another branch, whose own faucet is closed, and you won't be told.

Where a line has several warnings, suction comes first, then a refused test, and the count of
refused lines last.

## Checking with a gauge
End a test with `at M` to see the heights and heads for the water that's in the tank today. M can be
anything from the lowest working level to the full level. In the example house, `test shower at 0.9`
gives:

```text
  heights and heads are for 0.9 m of water
  pipe   size  L/min  friction
  main   cu13   8.00     0.546
  bath   cu13   8.00     0.180
  riser  cu13   8.00     0.125
  faucet  judged  height  friction   head  needs
  basin   alone    3.200     0.201  2.999  0.500  good
  shower  open     1.800     0.851  0.949  0.800  WEAK, though a full tank hides it
  sink    alone    5.800     0.656  5.144  1.000  good
ok FAIL at shower, with the tank down to 0.15 m
```

**Every verdict is still for the lowest working level,** in the rows and in the last line. This
shower has enough head today, but not when the tank is low, so it fails. A vent can likewise show a
head above zero and read `AIR`. The level isn't kept. The test counts as your last one, and
`remedies` then works at the lowest level too.

## Air vents
**A vent's head is taken at its tee,** which is the last point on the way to it that has a faucet at
or beyond it. That's its foot, unless it stands on a spur that feeds no faucet. Such a spur counts
only for the clearance, even if it climbs above the water.

**The faucets on every branch count.** The head is the least that's left at the tee, with the tank
at its lowest working level, while any faucet in the plan is judged, whether open with the others or
closed and alone. A pipe that then carries no flow loses nothing. If no pipe on the way to the vent
feeds a faucet, its head is `-`, and only its clearance is judged.

Here a shower is fed by 20 m of thin pipe across the roof, with the example house's tables and tank:

    exec 3<> /dev/tcp/127.0.0.1/7070
    { sed '/^tank/q' examples/house.txt; cat; } >&3 << END
    pipe run cu13
    drop 0.3
    length 20
    vent edge cu13 1.8
    pipe down cu19
    drop 3
    faucet shower 8 0.8
    test shower
    remedies
    confirm 1
    quit
    END
    tail -n 15 <&3

```text
  faucet  judged  height  friction   head  needs
  shower  open     3.450     1.439  2.011  0.800  good
  vent    head  clearance
  edge  -0.951      0.300  AIR
ok FAIL at vent edge, with the tank down to 0.15 m
  1  $1,718.50  0.166 m to spare at vent edge  a 1.5 m stand, vent edge raised 1.1 m
  2  $2,413.50  0.632 m to spare at vent edge  a 2 m stand, vent edge raised 1.6 m
  3  $3,146.50  0.196 m to spare at vent edge  run in cu19
  4  $4,412.00  0.887 m to spare at vent edge  a 1 m stand, run in cu19, vent edge raised 0.6 m
  5  $5,893.50  2.494 m to spare at vent edge  a 4 m stand, vent edge raised 3.6 m
ok 5 remedies, cheapest first; 'confirm' one by its number
  1 stand of 1.5 m    $1,500.00
  2.3 m of cu13 pipe    $218.50
ok $1,718.50 in materials for a 1.5 m stand, vent edge raised 1.1 m
ok goodbye
```

A vent's clearance is the height of its top above the full level. The system only passes if every
vent is `good`.

| Verdict | What it means |
|-|-|
| `AIR` | Its head is below zero, so it would draw air. |
| `UNKNOWN` | The way to its tee is dry, or beyond your friction tables while some faucet is judged. |
| `SHORT` | Its clearance is below 0.2 m, so it could spill. |

A taller stand lifts the water and not the vents. So a remedy raises each vent that would be short
by just what it lacks, and buys that pipe in the vent's own size.

## What's proved
The proofs cover what's worked out from a command: the plan, the figures, the verdicts and the
remedies. It's only tested that the command is read correctly, that a reply's rows and lists show
what was worked out, and that no input causes a crash or a hang.

**The plan**
- Each pipe's length, drop, highest point and bends are those of the parts that were walked in it,
  which are kept in order. Pipes, faucets and vents are joined where the walk stood, through any
  `back`, `goto` or `undo`.
- A step is refused only if it names something unknown, reuses a name, needs a pipe while you're at
  the tank, adds to a pipe that has ended, or goes past a limit. Those steps are always refused.
- No step moves a faucet, a vent or a branch that's already there.
- A command that's accepted changes the plan as it says, and in no other way. One that's refused
  changes nothing.
- A friction table for a known size is refused exactly when that size has one already, and all of
  the new one's flows are beyond it.

**Refused lines**
- A line that gets an `error` changes neither the plan, the test nor the offers.
- While the count of refused lines is above zero, every `ok` reply to `test`, `remedies`, `confirm`
  and `export` ends with the warning. Only an `error` raises the count, and only `refused` lowers
  it. Which errors are counted is only tested.
- `refused` sets the count to zero, and leaves the plan, the test and the offers alone.
- From a `test` that gets an `error` until one that doesn't, every `ok` reply to `remedies` and
  `confirm` says so, just before any count. Which lines are taken for a `test` is only tested.

**The verdict**
- Each pipe carries exactly the combined demand of the open faucets beyond it.
- An open faucet is judged with all the open ones running, and a closed one by itself.
- A friction table is read on the straight line between its rows, or from zero below the first, and
  rounded up. It gives no figure past its last row.
- A pipe loses head at that rate over its length plus its bends' equivalent lengths, rounded up to a
  millimetre. One with no flow loses nothing.
- A faucet passes exactly when the lowest working level, plus the drops, less those losses, is at
  least what it needs, and the way there stays within the tables and never climbs above that level.
  The full level makes no difference.
- A faucet that passed still passes when some of the open ones are shut, or the water is higher.
- A vent's tee is the last point on the way to it that has a faucet at or beyond it. The vent's head
  is the least that's left there while any faucet in the plan is judged. It's unknown exactly when
  the way to the tee is dry, or beyond the tables for some faucet. A vent with no tee has no head.
- A vent is good exactly when its top is at least 0.2 m above the full level, and it either has a
  known head of zero or more, or has no tee.
- No faucet, on any branch, pulls air into a good vent while that faucet is judged. That stays true
  when some of the open faucets are shut, or the water is higher.
- A system passes exactly when every faucet passes and every vent is good.

**A test with `at M`**
- The faucets' heights and friction, and the vents' heads, are worked out by the rules above with
  the water at M.
- Whatever M is, a faucet's row reads `good` exactly when it passes at the lowest working level, and
  a system that fails there gets the same `FAIL` as without `at`.
- It's only answered if M is from the lowest working level to the full level. It changes which
  faucets are open and withdraws the offers, and changes nothing else.

**Suction**
- The pipe that's found for a pass or an offer relies on suction, as described above, and no earlier
  one does. If none is found, every head after a step on the way to a faucet is known, and is zero
  or more, while that faucet is judged. That stays true when some of the open faucets are shut, or
  the water is higher.
- A test that passes, the reply that no remedy is needed, and a `confirm` each end with the warning
  for what was found, before any other warning. The warning's words, and its place in a remedy's
  row, are only tested.

**Remedies**
- A remedy is tried with the last test's open faucets, at the tank's lowest working level. If you've
  changed the tank or the tables since that test, it uses the new ones.
- A taller stand adds its extra height to the drop and the length of each pipe that leaves the tank,
  as that pipe's first step.
- A remedy leaves every vent's top at least 0.2 m above the lifted tank's full level. One that it
  raises ends exactly there, and none is lowered, moved or widened.
- Offers are cheapest first, and any new stand is a taller one from the tables.
- A system that passes is offered nothing. For one that fails, the present stand and each taller one
  either has an offer or is listed with no cure found. That doesn't prove that there's no cure.
- A remedy's materials are its stand, the pipe that reaches it, each replaced pipe with all of its
  fittings, and the pipe that raises each vent. There's no more or less of anything, each is at the
  tables' price, to the nearest centavo, and their costs add up to the price of the remedy.
- A friction table is found to be too short exactly when a pipe of that size, or of a smaller bore,
  is judged at a flow beyond it. It's found with the greatest such flow.
- `confirm` accepts just the numbers on the latest list, gives the remedy with that number, and only
  does so for the plan that the list was worked out for.

**Checked on every call:** each remedy is put in place and every faucet and vent is judged again
before it's offered. It's proved that no offer skips that check.

**Only tested:**
- The rest of how replies are written, including the word PASS, the names after FAIL, a vent's row,
  the head to spare, the reason that a faucet fails, and the notes about missing prices.
- The lines that name the short tables, and their order. The note that the tank hasn't moved. The
  lines that `refused` lists, and the count as it's printed.
- That the search finds a cure when there is one, finds the cheapest, and only uses wider pipes.
- `show`, `export`, and the limits on tables and lines.
- That a valid command is accepted, unless it's a step of the walk, `friction`, `undo` or `confirm`.
- That a number with too many decimals, or a bend's count above 20, is refused.
- The connection: that each line reaches its own installer's plan and no other, and timeouts.

The replies to `test`, `remedies` and `confirm` are compared with a plain model, on hundreds of
random houses of up to five pipes, with and without vents, on forked roofs with three vents and five
faucets, and on roofs that wind up and down. So are tests with `at M`, at random levels. The model, in
[src/model.tests](src/model.tests), shares no code with the program, and tries every combination of
sizes. On 40 random buildings of up to 44 pipes and no vents, where there are often too many
choices, the price is checked to be within 5% of the cheapest. Other plans may be further out. On
the largest plans, the tests check that replies come, and not that their figures are right.
