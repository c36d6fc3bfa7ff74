# Notes

## Rules that must always hold
1. A sign is warned only while its traffic can reach the incident within that incident's own warning
   distance.
2. Every connected sign whose traffic can do so is warned, and is told the shortest driving distance.
3. A suggested exit is ahead of the sign, on a shortest drive to the incident, and outside every
   queue, even if it's a diversion. If any such exit has the name of the incident's diversion, it's
   the furthest of those. Otherwise no such exit is further on, and of those that are as far, its name
   is the first by bytes.
4. Every connected sign that was warned, dropped or not, hears `CLEAR` when the incident clears, and
   never before.
5. Any change that an operator has been told is done stays done, even after a crash.
6. Only an operator can publish, change or clear an incident.
7. The order of the network file's lines never changes what a sign is told.
8. With a lead, every connected sign up to that far behind the back of the queue, and within 1,000 km
   of the incident, is warned, however the queue changes.
9. A diversion changes only the exit in its own incident's warnings, and never who is warned.
10. A diversion ends when its incident clears.
11. However many incidents and signs the broker has accepted, an operator can clear an incident, and
    rule 4 still holds.
12. A `PING` while nothing changes, or a change that's near no sign, doesn't make any warning late, and
    one incident's long warning distance doesn't slow changes elsewhere. The one exception is a queue
    that jams or frees incidents' last exits. Each of those has its exits searched again, so with
    many of them it may hold up the city, as README.md measures, even if it's near no sign.

## Other rules
- A sign that's level with an incident is warned, at distance 0. One that's past it is warned only if
  a loop leads back within the warning distance.
- A queue reaches its full length up every road that feeds it, and spoils the exits there even for
  signs that are out of its incident's range. An exit that's level with the back of a queue, or with
  the sign, isn't suggested.
- A queue may shrink, but an incident's place and message are fixed. To change them, publish a new
  incident and clear the old one. A name is free again once its incident has cleared.
- Incidents never expire, and any operator may change or clear any of them.
- A `PONG` comes after any update that the sign was due.
- A sign that reads slowly may never hear of a short incident. Once its connection can hold no more,
  it's disconnected if it reads nothing for a minute. Otherwise a subscribed sign may stay silent
  forever, but an operator is disconnected after 10 silent minutes.
- When memory is very short, a sign may be refused before its `SIGN` is read, and may then see a reset
  in place of `ERR full`. The log reports only the first refusal, until another sign has got in.
- If the disk is full, or memory is far past the broker's limits, a `CLEAR`, a `DIVERT` or a `RANGE`
  that doesn't lengthen the distance may use the store's small reserve. A shorter `QUEUE` may not.
- A dropped warning counts toward memory in full, until its incident clears or its sign leaves.
- To change the network, restart the broker. It won't start (exit code 2) if an open incident's road
  is gone or is too short for it.
- A batch's replies may be held while more of its requests are waiting, so a crash can lose the `OK`s
  of changes that were saved.
- A request that has waited a minute behind other operators' requests gets `ERR down`, and never runs.
- The store rewrites its files a minute after a start, and now and then afterward. A slow disk then
  holds up the whole broker, so replies and warnings may be late, and so may that `ERR down`.
- A public address that has sent 30 wrong tokens gets `try_later`, and one more try every 2 seconds.
  A token of 16 bytes or more is always checked. Local and private addresses aren't limited.
