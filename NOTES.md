# Notes

## Rules that must always hold
1. A sign is warned only while its traffic can reach the incident within that incident's own warning
   distance.
2. Every connected sign whose traffic can do so is warned, and is told the shortest driving distance.
3. A suggested exit is ahead of the sign, on a shortest drive to the incident, and outside every
   queue, even if it's a diversion. If any such exit has the name of the incident's diversion, it's
   the furthest of those. Otherwise no such exit is further on, and of those that are as far, its name
   is the first by bytes.
4. Every connected sign that was warned, dropped or not, hears `CLEAR` when the incident clears, and
   never before.
5. What an operator has been told is done stays done, even after a crash.
6. Only an operator can publish, change or clear an incident.
7. The order of the network file's lines never changes what a sign is told.
8. With a lead, every connected sign up to that far behind the back of the queue, and within 1,000 km
   of the incident, is warned, however the queue changes.
9. A diversion changes only the exit in its own incident's warnings, and never who is warned.
10. A confirmed diversion survives a crash, and ends when its incident clears.
11. However many incidents and signs the broker has accepted, an operator can clear an incident, and
    every connected sign that was warned hears of it.
12. A `PING` while nothing changes, or a change that's near no sign, doesn't make any warning late.

## Other rules
- A sign that's level with an incident is warned, at distance 0. One that's past it is warned only if
  a loop leads back within the warning distance. A sign at exactly that distance is warned.
- An incident's warning distance is the larger of its `least` and its queue plus its `lead`, but at
  most 1,000 km. It's measured to the incident. With no lead it's just `least`, so a sign near the
  back of a very long queue may not be warned.
- A setting of `-` is saved as that, and follows the options that the broker is running with. So while
  there's a `--lead`, no incident can be without a lead.
- A warned sign that falls out of range gets `DROP`, and `WARN` again if it comes back. It's still
  owed one `CLEAR`, but only on that connection.
- In one update, clears come first, then drops, then warnings.
- A `PONG` comes after any update that the sign was due.
- When memory is too short for a longer queue, `OPEN` and a `RANGE` that lengthens the present distance
  get `ERR down`. Any other `RANGE` is taken, and so is `DIVERT`.
- A sign that's refused for memory is disconnected at once, and when memory is very short that may be
  before its `SIGN` is read. The log says so once, until another sign has got in.
- A dropped warning counts toward memory in full, until its incident clears or its sign leaves.
- `DIVERT` takes any exit that the network has, even one that's in a queue or on no sign's way.
- A diversion whose exit has gone from the network at a restart is kept and listed, and applies again
  if the exit comes back. Until then a new `DIVERT` to it gets `ERR no_such_exit`.
- One incident's long warning distance doesn't slow changes elsewhere in the city, unless they jam or
  free one of its last exits. README.md says how long that takes.
- A queue reaches its full length up every road that feeds it.
- An exit in any incident's queue isn't useful, even if that incident is out of the sign's range.
- An exit that's level with the sign, or with the back of a queue, isn't suggested.
- An exit may lie beyond a nearer incident, which has its own warning.
- A sign gets a warning for each incident in range, and chooses which to show.
- Signs need no token, so anyone who can reach their port can fill it.
- A sign that reads slowly skips to the latest warnings. It may never hear of a short incident, or
  of a `DROP` that's out of date, but it always gets the clear for one that it was sent. Once its
  connection can hold no more, it's disconnected if it reads nothing for a minute.
- A queue may shrink. An incident's place and message are fixed, so to change them, publish a new
  incident and clear the old one. A name is free again once its incident has cleared.
- Incidents never expire, and any operator may change or clear any of them.
- To change the network, restart the broker. It won't start (exit code 2) if an open incident's road
  is gone or is too short for it.
- A subscribed sign may stay silent forever. An operator is disconnected after 10 silent minutes.
- A batch's replies may be held while more of its requests are waiting, so a crash can lose the `OK`s
  of changes that were saved.
- A request that has waited a minute behind other operators' requests gets `ERR down`, and never runs.
- The store rewrites its files a minute after a start, and now and then afterward. A slow disk then
  holds up the whole broker, so replies and warnings may be late, and so may that `ERR down`.
- A public address that has sent 30 wrong tokens gets `try_later`, and one more try every 2 seconds.
  A token of 16 bytes or more is always checked. Local and private addresses aren't limited.
- There may be 1,000 open incidents and 256 operators' connections. A distance is at most 1,000 km.
  A name is at most 64 bytes and isn't `-`, and a message is 1 to 256 bytes, with runs of spaces
  closed up. Neither may have control characters, or marks that change the direction of text.
