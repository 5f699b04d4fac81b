# Notes

## Open questions about the spec
- **What is "how many stripes a classroom received"?** It changes during a lecture, so it's counted for each packet number, and the report gives the fewest and the average.
- **What is a "weaker" relay?** Here it's one that can feed fewer children in that stripe. A center that only watches a stripe can feed none, so every relay is stronger than it.
- **Who goes without when a stripe has too few places?** Here it's whichever watchers lose the race for a place.
  - Nothing shares the shortage out. With `--centers 12 --capacity 2,2,0`, three centers get all three stripes and five get just one. Taking turns would even that out, but interrupt more classrooms.
  - A watcher that's displaced has no priority, so it can lose the stripe for good to one that was waiting. See center 4 with `--centers 4 --stripes 1 --feeds 1 --capacity 1,0,0,0 --arrive 1=10s --seed 2`. The newcomer could keep a place for it instead.
- **Should stripes be assigned so that everyone is reached whenever that's possible?** Here they're assigned once, by the quick rule below. `--centers 7 --stripes 2 --feeds 1 --capacity 3,3,2,2,2,0,0` leaves a center without stripe 2, though 3+3 and 2+2+2 would reach everyone. And a stripe that loses its only relay is left with just the institute's feeds, however much the others have to spare.
- **Should a run that's too large be refused?** Here there's no limit. `--length 24h` takes 100 MB, but `--length 300d` passes 2 GB within a second and keeps growing.

## Rules that must always hold
1. My center never has more children than its upload capacity allows, and nor does the institute.
2. My center relays only the stripe that it was assigned.
3. My center refuses a parent whose advertised ancestry includes my center.
4. A packet that reaches me late never counts as played, and one that reaches me in time counts once.
5. When one center departs, I lose at most one stripe: the one that it relayed.
6. Once things are quiet, I get every stripe that has a place to spare.

## Other rules
- Each stripe has ten packets a second, and the length is rounded up to a whole packet.
- A packet's deadline is `--delay` after the institute sends it. One that arrives exactly then is in time.
- Lost packets aren't sent again. A late packet is still passed on, so it shows as late further down too.
- Stripes are assigned before the start, strongest center first, each to the stripe with the least capacity so far. They aren't reassigned, so a stripe that loses too many relays stays short of places.
- Capacity counts children. Control messages don't use any, and they're delayed and lost as packets are.
- A neighbor is taken for gone after 800ms of silence plus twice `--max-latency`, which is all that a node knows of the network. Each tree is timed separately, and a parent whose packets arrive isn't silent.
- A relay that knows it's cut off from the institute takes no new children until it hears that it's back. That news moves down a tree one level every 200ms.
- The institute never fails. A center arrives at most once and departs at most once, in that order, before the lecture ends.
- A classroom's numbers cover just the packets that it was present for, from sending to deadline. So its timeline ends `--delay` before it departs, and the time that a latecomer spends finding parents counts as missing.
- The average is rounded down, so any gap shows.
- A tree shows only the links that both ends agree on when the lecture ends. A message that arrives exactly then still counts, and after that only packets are delivered. Centers that have departed aren't counted in it.
- Counts and capacities on the command line have to fit in 32 bits. The exit code is 2 for a wrong option, 3 if the report can't be written, and 102 if the system refuses it memory.
