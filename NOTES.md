# Notes

## Open questions
- **What if a queue outgrows the warning distance?** SPEC.md measures that distance to the incident,
  and so does the broker. So a sign near the back of a very long queue isn't warned. Measuring to the
  back of the queue would help those drivers, but would break the spec's first rule. Until the owner
  decides, set the distance well above the longest queue that's expected.
- **Which way does a queue grow where roads merge?** An operator gives one length, so the broker
  takes the queue to reach that far up every road that feeds it. That may rule out an exit that's
  really free, but it never suggests one that's stuck.
- **Is an exit useful if it's inside another incident's queue?** SPEC.md speaks of one queue. The
  broker says no, and suggests an earlier exit.

## Rules that must always hold
1. A sign is warned only if its traffic can reach the incident within the warning distance.
2. Every connected sign whose traffic can do so is warned, and is told the shortest driving distance.
3. A suggested exit is ahead of the sign, on the way to the incident, and before the back of the
   queue. It's the last such exit that isn't inside any queue.
4. Every connected sign that was warned hears when the incident clears.
5. What an operator has been told is done stays done, even after a crash.
6. Only an operator can publish, change or clear an incident.
