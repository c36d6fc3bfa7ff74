# Operating the broker

README.md says how to start the broker, and gives its protocol and limits. This page is for whoever
keeps it running.

## Recovery

After a crash or a power failure, start the broker again with the same options. It has every change
that it confirmed, and each sign gets its warnings when it subscribes again.

If a data file has been cut short, as by an unfinished copy, the broker starts without the changes
that were lost, even confirmed ones. So an incident may be missing, have an old queue, or be back
after it was cleared. Check with `LIST`. The log has a line like this, which a crash during a write
can cause too, but it says nothing if the cut falls exactly between two changes:

    journal: state has 1679 valid bytes. The 78 bytes after them weren't complete lines, so they're being removed. They were saved in state.torn

There are two cases in which it won't start, and exits with 4. If it was last stopped cleanly, it
knows that changes are missing, and says `the journal state in data is cut short`. Copy the folder
again, or remove its state.end to start without them. If the cut reaches what the file began with,
it says `the journal is damaged`, and the folder has to be restored from a backup.

## Upgrades

The broker opens data that an earlier one saved. Incidents from before there were settings have `- -`,
and those from before there were diversions have none. Those earlier brokers can't read what this one
saves, so copy the data folder first if you may go back to one.

## Checking the network

At every start, before it listens, the broker writes on standard error how many roads and exits it
loaded. Then it lists each loose junction, where roads only start or only end, in the order of their
names by bytes. This is examples/city.roads, with `U1` typed for `u1` as the start of upper-2:

    network: roads 8, exits 5
    network: no road enters U1
    network: no road enters l0
    network: no road leaves l2
    network: no road enters u0
    network: no road leaves u1

Real networks have edges, so the broker starts all the same. Check that each junction that's listed
is an edge of yours, as l0, l2 and u0 are here. Any other is a break, and no warning gets back across
it to the signs before it. Check the numbers too, since a file that's cut short has too few. A slip
that leaves no junction loose won't show, such as a road that's joined to the wrong junction, where
other roads still enter and leave both that one and the right one.

## Sizes

With 100,000 roads, 10,000 signs and 1,000 incidents spread over the city, the broker used 170 MB,
and a change reached its sign in under a millisecond. A 1,000 km queue in that city takes 0.3 s.
Allow two file descriptors for each sign, and 200 more. Operators' changes are saved one at a time,
each with a sync of the disk. All these times are from 4 cores, of which the broker uses one.

A change costs some 20 µs for each sign that hears of it, and 1.5 µs for each warning that those signs
have. Other changes wait meanwhile. A sign with no news costs next to nothing, and so does a `PING`.
These are from a grid of 99,224 roads, where all drives tie, with 9,025 signs close together:

| With 100 incidents among the signs | Default options | `--warning-distance 12000` |
|-|-|-|
| Warnings on all the signs | 97,000 | 442,000 |
| Memory | 230 MB | 430 to 600 MB |
| A `PUBLISH` or `CLEAR` that's near no sign | 6 ms | 30 ms |
| A `QUEUE` in the middle, until its last sign hears | 0.06 s | 0.7 s |

With just one incident at 1,000 km, each change to it reached all those signs in 0.3 to 0.4 s,
however far its queue moved. An uneven grid and rings 1,000 km around took about as long.

## Memory

Set STET_MEMORY, as in `STET_MEMORY=2G`. The broker allows 16 KB for each sign, and for each of its
warnings 1,200 bytes and three times the name and message, which is more than they take when it's
quiet. On that grid an incident takes 1 MB at 12 km, and 4 MB if it reaches every road. The broker
also keeps 400 bytes spare for each road.

It counts all of that toward [the limits on memory](README.md#limits), and the log says why when it
refuses a change or a sign. If incidents alone take half of memory, few signs will fit until some are
cleared. With 512M, the 9,025 signs left room for 15 incidents of 8 km, and with 2G for 109 of 12 km.

A restart maps each open incident again before it serves any sign. With 1,000 incidents 600 m apart on
the grid and a warning distance of 15 km, that took four minutes, and each `PUBLISH` a third of a
second. A restart doesn't check memory, so allow more if you raise `--warning-distance` or `--lead`
while incidents are open.
