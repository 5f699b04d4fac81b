# Notes

## Open questions about the spec
None.

## Rules that must always hold
1. My center never has more children than its upload capacity allows, and nor does the institute.
2. My center relays only the stripe that it was assigned.
3. My center refuses a parent whose advertised ancestry includes my center.
4. A packet that reaches me late never counts as played, and one that reaches me in time counts once.
5. When one center departs, I lose at most one stripe: the one that it relayed.
6. On a network that loses nothing, once things are quiet, I get every stripe that has a place to spare. With loss, a spare place may never be found.
7. When centers arrive while things are quiet, and nobody departs, I get back every stripe that I had. That goes for several arrivals with no message lost, and for one arrival with any one message lost. README.md gives the limit for a crowd.
8. A place that's kept for a displaced center counts against its relay's capacity, and is never kept for good.
9. A run over a limit is refused before it takes any memory to speak of, and no run within the limits is refused for its size.
10. A node resends only packets that it holds, in a stripe that it relays, to its own children, and never more than its allowance from one beat to the next.
11. On a network that loses nothing, if the trees have settled before the lecture and no center comes or goes, nothing is resent.
12. Without `--repair`, nobody asks for a packet or resends one. `--repair 0` is that same run, seed for seed, reported with repair's columns.
13. In its own stripe, a trusted relay never hangs under a center that isn't trusted. A center of capacity 0 isn't a relay.
14. With repair, I go on looking for a parent for as long as a packet could still be played.

## Other rules
- Each stripe has ten packets a second, and the length is rounded up to a whole packet.
- A packet's deadline is `--delay` after the institute sends it. One that arrives exactly then is in time.
- Having a stripe means being connected in its tree. An arrival, or trust, may push a classroom deep enough to be late.
- Lost packets are only sent again with `--repair`. A late packet is still passed on, so it shows as late further down too.
- Stripes are assigned once, before the start, and with no search: largest capacity first, trusted or not, each to the stripe with the least capacity so far. So a stripe that loses too many relays stays short of places.
- In its own stripe, a trusted relay is stronger than every center that isn't trusted. Otherwise, the stronger is the one that can feed more children in that stripe. A center that only watches a stripe can feed none, so every relay is stronger than it, and trust does nothing for it there.
- A trusted center of capacity 0 stays a watcher, and only its note says `trusted`.
- A `--trust` that names no center is refused after the limits, the arrivals and the departures have been checked.
- A kept place is timed from when the seeker first hears that it displaced someone. It lapses at the first beat that's more than 800ms and ten round trips later, even if the displaced center has settled elsewhere long before. A round trip is twice `--max-latency`.
- A stronger seeker takes a kept place only if none is free and no child is weaker than the center that it's kept for. That counts as displacing the center, so the seeker keeps a place for it in turn. The center is sent on when it asks, even by a relay that's cut off.
- A displaced center waits just as long for a displacer that has a place but is cut off. The wait starts again if it's sent on to another.
- If a displacer doesn't answer within a round trip, the center asks it again at the next beat. It gives up when that wait ends, or sooner if the displacer has been silent for as long as a neighbor may be.
- A seeker that has given up on an answer, and hasn't asked anyone since, asks for the place again if it hears that it displaced a center. Any other late offer is refused.
- Classrooms don't take turns at a stripe that's short of places. The watchers that lose the race for a place go without.
- Capacity counts children. Control messages don't use any, and they're delayed and lost as packets are.
- A neighbor is taken for gone after 800ms of silence plus twice `--max-latency`, which is all that a node knows of the network. Each tree is timed separately, and a parent whose packets arrive, resent or not, isn't silent.
- A relay that knows it's cut off from the institute takes no new children until it hears that it's back. That news moves down a tree one level every 200ms.
- The institute never fails. A center arrives at most once and departs at most once, in that order, before the lecture ends.
- A classroom's numbers cover just the packets that it was present for, from sending to deadline. So its timeline ends `--delay` before it departs, and the time that a latecomer spends finding parents counts as missing.
- The stripes in time are counted for each packet number, and the report gives the fewest and the average. The average is rounded down, so any gap shows.
- Without repair, or with `--repair 0`, the trees freeze when the lecture ends. Every beat before they freeze tends them. A message that arrives exactly then still counts, and after that only packets and requests for them are delivered.
- A tree shows only the links that both ends agree on when the trees freeze. Centers that have departed aren't counted in it.
- `--feeds`, `--repair`, each capacity and each center's number have to fit in 32 bits, and a time of tens of thousands of years isn't read as a time at all. The exit code is 2 for a wrong option, 3 if the report can't be written, and 102 if the system refuses it memory.

With `--repair N`:
- From one beat to the next, a center may resend N packets on top of feeding its children, and the institute N in each stripe. Unused allowance isn't saved up. A request that arrives exactly at a beat draws on the allowance that's ending.
- At each beat, a center asks its present parent in each stripe for the packets that it lacks, that are overdue, and whose deadlines haven't passed. It doesn't ask a parent that it drops at that beat.
- A packet is overdue once it's older than `--max-latency` times the center's depth, going by the ancestry that it last accepted, even one that's cut off. The institute's children are at depth 1. So a tree has only settled once every center in it has heard its true ancestry.
- A center doesn't ask for the same packet again until more than twice `--max-latency` has passed, even if it has a new parent.
- A latecomer asks for a packet that was sent before it arrived only once a child has asked it for that packet. That holds from then on, even if the child goes.
- A request is one message for each stripe, and is delayed and lost like any other. It uses no capacity, and doesn't break a child's silence. One from a center that isn't a child is ignored.
- A parent answers requests as they arrive, earliest packet first, until its allowance is spent. It skips any packet that it lacks or whose deadline has passed, and what it leaves out has to be asked for again.
- A resent packet is played or late by its original deadline. A relay passes its first copy to every child, and that uses none of its allowance.
- Asking and resending go on, at the same beats, after the lecture ends and until the last deadline.
- If N is above 0, the trees freeze at the last packet's deadline, or when the lecture ends if that's later. A beat exactly then asks for packets, but doesn't tend the trees. The report's heading still says "at the end of the lecture".
- `repaired` counts the packets that a classroom attended and played whose first copy had been resent, by its parent or further up. `resent` counts those that the center itself resent, whether or not they arrived.
- "Classrooms with no gap" is out of those that attended any packet. A late packet is a gap.
- `--delay` is at most 60s, even if N is 0. That limit is checked after the other four.
