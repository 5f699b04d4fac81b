# Notes

## Open questions about the spec
None.

## Rules that must always hold
1. My center never has more children than its upload capacity allows, and nor does the institute.
2. My center relays only the stripe that it was assigned.
3. My center refuses a parent whose advertised ancestry includes my center.
4. A packet that reaches me late never counts as played, and one that reaches me in time counts once.
5. When one center departs, I lose at most one stripe: the one that it relayed.
6. Once things are quiet, I get every stripe that has a place to spare.
7. On a network that loses nothing, when one center arrives while things are quiet, I have every stripe that I had again once things are quiet.
8. A place that's kept for a displaced center counts against its relay's capacity, and is never kept for good.
9. A run over a limit is refused before it takes any memory to speak of, and no run within the limits is refused for its size.

## Other rules
- Each stripe has ten packets a second, and the length is rounded up to a whole packet.
- A packet's deadline is `--delay` after the institute sends it. One that arrives exactly then is in time.
- Lost packets aren't sent again. A late packet is still passed on, so it shows as late further down too.
- Stripes are assigned once, before the start, and with no search: strongest center first, each to the stripe with the least capacity so far. So a stripe that loses too many relays stays short of places.
- A weaker relay is one that can feed fewer children in that stripe. A center that only watches a stripe can feed none, so every relay is stronger than it.
- A kept place is timed as a silent child's is, from when the seeker first hears that it displaced someone. It lapses then even if the displaced center has settled elsewhere long before.
- A stronger seeker takes a kept place only if none is free and no child is weaker than the center that it's kept for. That counts as displacing the center, so the seeker keeps a place for it in turn.
- A displaced center waits for a displacer that has a place but is cut off, for as long as it would wait for a silent parent.
- Classrooms don't take turns at a stripe that's short of places. The watchers that lose the race for a place go without.
- Capacity counts children. Control messages don't use any, and they're delayed and lost as packets are.
- A neighbor is taken for gone after 800ms of silence plus twice `--max-latency`, which is all that a node knows of the network. Each tree is timed separately, and a parent whose packets arrive isn't silent.
- A relay that knows it's cut off from the institute takes no new children until it hears that it's back. That news moves down a tree one level every 200ms.
- The institute never fails. A center arrives at most once and departs at most once, in that order, before the lecture ends.
- A classroom's numbers cover just the packets that it was present for, from sending to deadline. So its timeline ends `--delay` before it departs, and the time that a latecomer spends finding parents counts as missing.
- The stripes in time are counted for each packet number, and the report gives the fewest and the average. The average is rounded down, so any gap shows.
- A tree shows only the links that both ends agree on when the lecture ends. A message that arrives exactly then still counts, and after that only packets are delivered. Centers that have departed aren't counted in it.
- `--feeds`, each capacity and each center's number have to fit in 32 bits, and a time of tens of thousands of years isn't read as a time at all. The exit code is 2 for a wrong option, 3 if the report can't be written, and 102 if the system refuses it memory.
