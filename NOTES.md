# Notes

## Open questions about the spec
- **What is "how many stripes a classroom received"?** It changes during a lecture, so it's counted for each packet number, and the report gives the fewest and the average.
- **What is a "weaker" relay?** Here it's one that can feed fewer children in that stripe. A center that only watches a stripe can feed none, so every relay is stronger than it.
- **Who goes without when a stripe has too few places?** Here it's whichever watchers ask last. Nothing shares the shortage out, so one center may go without several stripes.

## Rules that must always hold
1. My center never has more children than its upload capacity allows, and nor does the institute.
2. My center relays only the stripe that it was assigned.
3. My center refuses a parent whose advertised ancestry includes my center.
4. A packet that reaches me late never counts as played, and one that reaches me in time counts once.
5. When one center departs, I lose at most one stripe: the one that it relayed.
6. Once things are quiet, I get every stripe that has a place to spare.
