# Reviews

## 2027-01-07, at 95e3702 (after `--trust`)
**No bug found.**

### What I tried
- The 24 given cases, and README.md's two sample reports and its `--trust` example.
- 40,000 generated runs of the built program, with 2 to 70 centers, with and without trust and repair. They were calm, or had one arrival, one departure, many of both, or up to 95% loss. None panicked, and the reports kept rules 1, 2 and 13 of NOTES.md. So did the lossless ones for rules 5, 6, 7 and 11, where each applies.
- 30,000 more in which a relay, usually trusted, arrives at a full tree, with latencies from 1us to 2s. Rules 6, 7 and 13 held.
- About 70 odd options: empty, signed, huge and repeated values, times at each end of the lecture, and a closed output.
- Large runs: 500,000 centers, 500,000 stripes, 30,000 `--trust` options, a chain of 3,000, and repair that can't keep up. I didn't run a billion packets.

### For the owner to decide
These follow from rules that are written down, so I don't count them as bugs, but each could hurt a user.
1. **Trusting small centers can make classrooms late for the whole lecture.** `--centers 300 --capacity 6,4,1` has no gap. Add `$(seq -f '--trust %g' 3 3 300)`, which trusts those of capacity 1, and the trees go from 6 levels to as many as 26, so 143 classrooms get late packets. README.md only warns that the tree gets deeper.
2. **One arrival can make a classroom late for good.** In `--centers 3 --stripes 1 --feeds 1 --capacity 1,0,2 --min-latency 50ms --max-latency 50ms --delay 100ms --arrive 3=10s`, center 2 is pushed down a level and plays nothing after 10s, though center 3 has a free place from which it would be in time. Should rule 7's "I have every stripe that I had" mean in time? Today it means connected.
3. **A stripe that's short of places leaves the same classroom out to the end.** In `--centers 7 --stripes 2 --feeds 1 --capacity 3,3,2,2,2,0,0`, center 1 never gets stripe 2, though another assignment would reach everyone. In `--capacity 3 --crash 1=5s --crash 4=5s`, center 20 never gets stripe 1 back.
4. **A center of capacity 0 is noted as `trusted`, and gains nothing.** In `--centers 4 --stripes 1 --feeds 1 --capacity 2,0,0,0 --trust 4 --arrive 4=1s`, it plays nothing while two untrusted watchers are fed. TICKET.md says "whatever their capacities", and this is the open question in NOTES.md.
5. **One node with very many children is slow.** `--centers 100000 --stripes 1 --length 10s` took 22s, and 212s with `--feeds 100000`. README.md says "several times slower". At 10,000 centers it was twice as slow.
