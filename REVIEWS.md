# Reviews

## 2027-01-07, of commit 92163af

Two bugs, both at the scale of README.md's Size section. No sign was ever sent a wrong line.

### What was tried
All of it ran on the built broker.
- 424 generated networks with loops, ties and repeated exit names, each with 8 signs and 120 steps of
  `OPEN`, `QUEUE`, `RANGE`, `DIVERT`, `CLEAR`, or a kill and a restart with other options and fewer
  exits. Every line matched an independent model.
- Odd names and messages, values at their limits, a line cut short, batches that end in a bad line or
  a closed connection, SIGTERM during a batch, and a second broker on the same data. All as documented.
- Data that's emptied, damaged, doubled, replaced or removed while in use, or reached through a link,
  and odd network files. No confirmed change was lost without a word.
- About 100,000 roads and 9,000 signs, with far incidents and with a limit on memory.

Both bugs use this network, a grid of 99,224 roads of 200 m with 19,844 exits. There are 9,025 signs,
`SIGN eX_Y 0` for each X and Y from 30 to 124, which read all that they're sent and `PING` now and then.

    awk 'function r(n, a, b) { print "road", n, a, b, 200; if ((x + y) % 5 == 0) print "exit X" n, n, 50 }
    BEGIN { for (x = 0; x < 158; x++) for (y = 0; y < 158; y++) { p = x "_" y
      if (x < 157) { q = x+1 "_" y; r("e" p, p, q); r("w" p, q, p) }
      if (y < 157) { q = x "_" y+1; r("n" p, p, q); r("s" p, q, p) } } }' > grid.roads

### Bug 1: with signs connected, it accepts incidents until none can be cleared, and cuts signs off
**Input.** Start with `STET_MEMORY=512M`, and connect the signs, which brings it to about 150 MB. For
i from 0 to 30, with X = 40 + 8 × (i mod 10) and Y = 40 + 4 × (i div 10), send the line below. Then
send `CLEAR n0`.

    OPEN n<i> e<X>_<Y> 100 1000 8000 - Crash

**Right answer.** README.md says that an `OPEN` gets `ERR down` once about half of memory is used, and
that incidents can still be cleared when the broker has taken all that fit. NOTES.md says that `DIVERT`
and a shorter `RANGE` are still taken. So some `OPEN` should be refused, the signs should stay
connected, and `CLEAR n0` should get `OK` and reach each warned sign, as SPEC.md and rule 4 require.

**What it did.** All 31 got `OK`, with the process at about 390 MB, and the last cut off 15 signs. From
then on every change had its connection reset, with no reply and no effect: `CLEAR`, `QUEUE n3 0`,
`RANGE n3 0 -`, `DIVERT n3 -` and `PUBLISH`. It was the same 90 s later, and for an operator who had
signed in at the start. `LIST` still gave 31, and the other signs still got `PONG`, so they go on
showing warnings that nobody can take down. The log has `task stopped: Memory`. A restart got it going.

It isn't only that size or that grid:
- With README.md's `STET_MEMORY=2G`, and 12000 in place of 8000, all of 91 incidents got `OK`. By then
  1,597 signs had been cut off, and `CLEAR` was reset.
- On a grid of uneven roads with 9,000 signs spread over it, every change was reset after 60 incidents
  of 10 km or 9 of 1,000 km at 512M, and after 33 of 1,000 km at 1G. None ever got `ERR down`.

### Bug 2: shortening a far incident's queue by a metre holds up every other change for 15 s
**Input.** With no limit on memory, connect the signs and send these. After each `OK`, time another
operator's `PUBLISH x e0_157 0 0 Crash`, which is in range of no sign, and then clear it.

| Request | The other operator's `OK` came after |
|-|-|
| `OPEN far e156_156 100 0 1000000 - Fog` | 20.6 s, a wait that README.md warns of |
| `QUEUE far 10`, and then `QUEUE far 0` | 0.5 s and 0.7 s |
| `QUEUE far 3000` | 19.0 s, which it warns of too |
| `QUEUE far 2990` | **16.4 s** |
| `QUEUE far 2980` | **16.3 s** |
| `QUEUE far 2979` | **15.5 s** |

**Right answer.** About half a second for each of the last three. README.md says that the long wait only
comes again "once the queue has moved by a few km", or with a new diversion, or when other incidents'
queues cover some 500 exits. NOTES.md says that a long warning distance doesn't otherwise slow changes
elsewhere. Here the queue moved by 21 m in all, and no other incident had one.

**What it did.** The warnings were right, but those three reports held up the city for 48 s. With the
exits and signs placed at random, each of ten reports in a row took about 20 s, over three minutes in
all, though eight moved the queue by only 10 to 230 m. On an uneven grid each took 0.3 to 0.5 s.

### For the owner to decide
README.md or NOTES.md gives each of these, so they aren't counted as bugs, but they could hurt a driver.
The first three use the network of TICKET.md's cases, and 1 and 2 its `--warning-distance 12000`.
1. **An exit may lie beyond a nearer incident.** After `PUBLISH c m 19000 0 Crash` and
   `PUBLISH d m 11000 1000 Fire`, a sign at `m 7000` gets `WARN c 12000 0 C 9000 Crash`, though the only
   way to C is through the fire and its queue. Should an exit have to come before every queue on the way?
2. **The operator isn't told when a diversion is unused.** With c alone and `QUEUE c 7000`, `DIVERT c B`
   gets `OK` and is listed, but that sign suggests A. This is NOTES.md's open question. Nor does a start
   log that a saved diversion's exit has gone from the network.
3. **With the default options, a long queue outgrows its warnings.** After
   `PUBLISH c m 19000 6000 Crash`, a sign at `m 12900`, 100 m before the back of the queue, gets `OK 0`.
   So does one inside the queue at `m 13500`. Should there be a lead by default?
4. **Signs need no token.** With `STET_MEMORY=128M`, one caller filled the port's 3,020 places, and the
   next sign got `ERR full`.
5. **A network file that's cut short is accepted** if its last line still parses. `road m a b 20`, cut
   from `road m a b 20000`, loads as a road of 20 m. Only the report at the start can give it away.

## 2027-01-07, a second review, of commit 8f032b0

Three more bugs, numbered on from the last review's, which are still open. Each makes warnings late in
a large city. No sign was sent a wrong line, and no confirmed change was lost.

### What was tried
All of it ran on the built broker. The times are from 4 cores, with up to three brokers at once.
- 207 generated grids and rings, with up to 200 incidents, and up to 1,800 exits on one sign's drives.
  The signs sent no `PING`, which could have hidden a missed wake. All 282,000 lines that 44,000 changes
  caused matched an independent model.
- 8,600 changes over 400 s, with 4,500 signs and others coming and going. Memory and open files stayed
  level, each sign ended up showing what a new one did, and a kill lost nothing.
- A write that really fails and later works, a sign that reads nothing during 30,000 changes, both
  ports full with few files allowed, and other files in the data folder. All as documented.
- Filling memory with names of 36 and 64 bytes and no signs, and then restarting and clearing. A
  million roads. SIGTERM and a kill during a slow start. Persian, Japanese and emoji. All held.
- Many ordinary incidents at once, with 9,000 signs, `--warning-distance 12000`, and `PING`.

The bugs use the last review's grid.roads and its 9,025 signs, with no limit on memory. Before
connecting the signs, send this for i from 0 to 99, with X = 35 + 9 × (i mod 10) and
Y = 35 + 9 × (i div 10). A sign then has 11 warnings on average, or 49 at `--warning-distance 12000`.

    PUBLISH n<i> e<X>_<Y> 100 500 Crash

A *hold* is the time until a sign at `e0_157 0`, far from all of those, hears of another operator's
`OPEN y e0_157 100 0 100 - Crash`. On a quiet broker that takes under 10 ms.

### Bug 3: a PUBLISH or CLEAR that's near no sign holds up the whole city, for up to a minute
**Input.** Send `PUBLISH k e156_0 100 0 Crash`, `QUEUE k 500` and `CLEAR k`, and time the hold after each.
That corner is in range of no sign, and none was sent a line.

**Right answer.** Milliseconds. README.md says that a change costs some 4 µs "for each warning on each
sign near it", and no sign is near this one.

**What it did.**

| Options | Open incidents | `PUBLISH` | `QUEUE` | `CLEAR` |
|-|-|-|-|-|
| the defaults | the 100 | **3.2 s** | 0.02 s | **2.7 s** |
| the defaults | 998, with X = 30 + 3 × (i mod 32) and Y = 30 + 3 × (i div 32) | **31 s** | 0.02 s | **28 s** |
| `--warning-distance 12000` | the 100 | **64 s** | 0.03 s | **64 s** |

In the last row's city, four operators then each sent `PUBLISH k<j> e156_<j> 100 0 Crash` at once, for j
from 0 to 3. One got `OK` after 54 s and one after 107 s. **The other two got `ERR down`.**

It happens even on an expressway of 200 m roads that's joined to nothing else. With the default options,
an `OPEN` there with a `least` of 50 km held up nobody, and one of 100 km held up the city for 2 s. NOTES.md
says that a long warning distance only does that while the incident's own signs work out their drives.

### Bug 4: signs that only check the line can make warnings a minute late
**Input.** With `--warning-distance 12000`, have each sign send `PING` every 30 s, evenly spread, which is
300 a second in all. Now and then time the hold, and then `CLEAR y`. Make no other change.

**Right answer.** Each `PING` gets its `PONG`, and the hold stays at milliseconds. README.md offers `PING`
to any sign that "wants to check the line", and gives no cost or limit for it.

**What it did.** The first two holds were 14 s and **70 s**, and their clears took 43 s and 15 s to reach the
sign. Later ones were quick, but after four minutes only 22,000 of 73,000 `PING`s had been answered, so a
sign would take its line for dead. One `PING` from each sign, with nothing changed, is 51 s of work.
- With just the first 30 incidents and a `PING` every 10 s, the delay grew for as long as it ran, and
  after three minutes a clear took 74 s. With no `PING`s it stayed under 10 ms. In two like runs the log
  blamed the disk: `a sync still hasn't finished after another 30 s … Check the disk`.
- With the default options and the 100 incidents, a `PING` every 30 s did no harm. One every 2 s made
  warnings 7 to 16 s late.

### Bug 5: at `--warning-distance 12000`, a change takes ten times as long as README.md says
**Input.** With that option, send `PUBLISH c e77_77 100 500 Crash`, wait for its warnings, and send
`QUEUE c 510`. It reaches 6,359 signs, which have 358,430 warnings among them.

**Right answer.** About 4 s, by README.md's 4 µs for each warning, and three times that where drives tie.

**What it did.** The last sign heard after **46 s**, which is 127 µs for each warning, and other operators
waited as long. The same change took 6.8 s with the default options, when each incident was opened with
a `least` of 12000, though the signs' warnings are the same.

### More on bug 2
Another incident's queue sets it off too. With none of the 100 open, send that bug's `OPEN far`, and then
`PUBLISH d e156_156 50 0 Crash`. `QUEUE d 1000`, `QUEUE d 2000` and `QUEUE d 3000` gave holds of 0.5 s,
**24 s** and **29 s**. Far's own queue never moved, and d's covers well under README.md's 500 exits.

### For the owner to decide
These follow the last review's five. README.md or NOTES.md allows each.

6. **A Hebrew or Arabic message is refused if it has a right-to-left mark** (U+200F), which is invisible
   and can come with pasted text. The reply is just `ERR bad_request`, the connection closes, and no sign
   is warned. Should the mark be left out, and the incident taken?
7. **A restart can leave every sign unserved for minutes.** With 600 incidents on an uneven grid, a start
   with `--warning-distance` raised to 1000000 took 271 s to listen. Until then no incident can be cleared.
