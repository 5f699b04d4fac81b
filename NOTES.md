# Notes

## Open questions about the spec
None.

## Rules that must always hold
These are in a classroom's words. To have a stripe is to be connected in its tree, even if that's too deep to be in time.

1. My center never has more children than its upload capacity allows, and nor does the institute.
2. My center relays only the stripe that it was assigned.
3. My center refuses a parent whose advertised ancestry includes my center.
4. A packet that reaches me late never counts as played, and one that reaches me in time counts once.
5. When one center departs, I lose at most one stripe: the one that it relayed.
6. On a network that loses nothing, once things are quiet, I get every stripe that has a place to spare. With loss, a spare place may never be found.
7. When centers arrive while things are quiet, and nobody departs, I get back every stripe that I had. That goes for several arrivals with no message lost, and for one arrival with any one message lost. README.md gives the limit for a crowd.
8. A place that's kept for a displaced center counts against its relay's capacity, and is never kept for good.
9. A run over a limit is refused before it takes any memory to speak of, and no run within the limits is refused for its size.
10. A node resends only packets that it holds, in a stripe that it relays, to its own children, and never more than its allowance from one beat to the next.
11. On a network that loses nothing, if the trees have settled before the lecture and no center comes or goes, nothing is resent. A tree has settled once every center in it has heard its true ancestry.
12. Without `--repair`, nobody asks for a packet or resends one. `--repair 0` is that same run, seed for seed, reported with repair's columns.
13. In its own stripe, a trusted relay never hangs under a center that isn't trusted. A trusted center of capacity 0 is a watcher and not a relay, so only its note changes.
14. With repair, I go on looking for a parent for as long as a packet could still be played.

## Other rules
These are the ones that neither SPEC.md nor README.md gives.

### Options
- A center arrives at most once and departs at most once, in that order, before the lecture ends. The institute never fails.
- A `--trust` that names no center is refused after the limits, the arrivals and the departures have been checked.
- `--feeds`, `--repair`, each capacity and each center's number have to fit in 32 bits, and a time of tens of thousands of years isn't read as a time at all.
- The exit code is 2 for a wrong option, 3 if the report can't be written, and 102 if the system refuses it memory.

### Trees
- Stripes are assigned largest capacity first, trusted or not, each to the stripe with the least capacity so far. So a stripe that loses too many relays stays short of places, and the watchers that lose the race for one go without.
- Messages other than packets use no capacity, and are delayed and lost as packets are.
- Silence is timed separately in each tree, and a parent whose packets arrive, resent or not, isn't silent.
- The news that a branch is cut off, or is back, moves down it one level at each beat.
- A kept place is timed from when the seeker first hears that it displaced someone, and lasts even if that center has settled elsewhere. A stronger seeker takes it only if no place is free and no child is weaker than the center that it's kept for.
- A displaced center waits for a displacer that's cut off, but has a place, for as long as a place is kept. The wait starts again if it's sent on to another. A displacer that doesn't answer within a round trip is asked again at the next beat, until the wait ends or it has been silent for as long as a neighbor may be.
- A seeker that has given up on an answer, and hasn't asked anyone since, asks for the place again if it hears that it displaced a center. Any other late offer is refused.
- Every beat before the trees freeze tends them, and a beat exactly then can only ask for packets. A message that arrives exactly then still counts, and after that only packets and requests for them are delivered.

### Packets and the report
- A packet that arrives exactly at its deadline is in time, and a resent one has its original deadline. A late packet is still passed on, so it shows as late further down too.
- A classroom's numbers cover just the packets that it was present for, from sending to deadline. So its timeline ends `--delay` before it departs, and the time that a latecomer spends finding parents counts as missing.
- The average is rounded down, so any gap shows.
- Centers that have departed aren't counted in a tree.
- `resent` counts a packet whether or not it arrived, and "Classrooms with no gap" is out of those that attended any packet.

### Repair
- Unused allowance isn't saved up. A request that arrives exactly at a beat draws on the allowance that's ending.
- A center goes by the ancestry that it last accepted for its depth, even one that's cut off. It doesn't ask a parent that it drops at that beat, and a new parent doesn't let it ask for a packet again any sooner.
- Once a child has asked a latecomer for a packet from before it arrived, the latecomer goes on asking for it, even if the child goes.
- A request is one message for each stripe. A parent answers requests as they arrive, and what it leaves out has to be asked for again.
