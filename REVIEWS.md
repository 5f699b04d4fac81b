# Reviews

## 2027-01-07, at 95e3702 (after `--trust`)
**No bug found.**

### What I tried
- The 24 given cases, and README.md's two sample reports and its `--trust` example.
- 40,000 generated runs of the built program, with 2 to 70 centers, with and without trust and repair. They were calm, or had one arrival, one departure, many of both, or up to 95% loss. None panicked, and the reports kept rules 1, 2 and 13 of NOTES.md. So did the lossless ones for rules 5, 6, 7 and 11, where each applies.
- 30,000 more in which a relay, usually trusted, arrives at a full tree, with latencies from 1us to 2s. Rules 6, 7 and 13 held.
- About 70 odd options: empty, signed, huge and repeated values, times at each end of the lecture, and a closed output.
- Large runs: 500,000 centers, 500,000 stripes, 30,000 `--trust` options, a chain of 3,000, and repair that can't keep up. I didn't run a billion packets.

### For the owner to decide
These follow from rules that are written down, so I don't count them as bugs, but each could hurt a user.
1. **Trusting small centers can make classrooms late for the whole lecture.** `--centers 300 --capacity 6,4,1` has no gap. Add `$(seq -f '--trust %g' 3 3 300)`, which trusts those of capacity 1, and the trees go from 6 levels to as many as 26, so 143 classrooms get late packets. README.md only warns that the tree gets deeper.
2. **One arrival can make a classroom late for good.** In `--centers 3 --stripes 1 --feeds 1 --capacity 1,0,2 --min-latency 50ms --max-latency 50ms --delay 100ms --arrive 3=10s`, center 2 is pushed down a level and plays nothing after 10s, though center 3 has a free place from which it would be in time. Should rule 7's "I have every stripe that I had" mean in time? Today it means connected.
3. **A stripe that's short of places leaves the same classroom out to the end.** In `--centers 7 --stripes 2 --feeds 1 --capacity 3,3,2,2,2,0,0`, center 1 never gets stripe 2, though another assignment would reach everyone. In `--capacity 3 --crash 1=5s --crash 4=5s`, center 20 never gets stripe 1 back.
4. **A center of capacity 0 is noted as `trusted`, and gains nothing.** In `--centers 4 --stripes 1 --feeds 1 --capacity 2,0,0,0 --trust 4 --arrive 4=1s`, it plays nothing while two untrusted watchers are fed. TICKET.md says "whatever their capacities", and this is the open question in NOTES.md.
5. **One node with very many children is slow.** `--centers 100000 --stripes 1 --length 10s` took 22s, and 212s with `--feeds 100000`. README.md says "several times slower". At 10,000 centers it was twice as slow.

## 2027-01-07, at ab6ec74 (a second look, at what the first left out)
**No bug found.**

### What I tried
- 14,000 generated runs of 8 to 400 centers, with many arrivals and departures, no loss, and latencies from 1us to 2s. None panicked or broke rule 13, and every tree came to hold as many centers as it had places for (rule 6). The slowest, three chains on a 2s network, took over 15 simulated minutes.
- Each center in turn crashing, and then leaving, in seven lectures of 20 to 300 centers. Nobody lost a stripe but the one that it relayed (rule 5). The longest gap that mended was 2.8s.
- 3,000 generated runs with loss, arrivals and departures, against builds from before `--trust` and before `--repair`. The reports were the same, byte for byte (rules 12 and 14).
- The fourth limit: `--centers 1157 --stripes 1 --length 24h` is 999,648,000 packets. It took 259s and 1 GB, and no classroom had a gap.
- Over 250,000 small runs in which several relays arrive together, and 11,000 in which one arrives on a network that loses messages.
- Repair at 1% to 10% loss on three networks, lectures of three hours at up to 30% loss, and up to 30,000 centers with barely enough places.
- 75 odd spellings of options, bytes that aren't UTF-8, and a full disk.

### For the owner to decide
These follow from written rules or from gaps that README.md names, so I don't count them as bugs. The first two are the harm that kept places were added to prevent, in cases that rule 7 leaves out. Both need a stripe that's short of places.
1. **Relays that arrive together can leave a watching classroom dark for good, with no loss.** In `--centers 8 --stripes 1 --feeds 1 --capacity 0,0,0,1,1,0,2,1 --length 15s --seed 79 --arrive 4=10s --arrive 5=10s --arrive 7=10s --arrive 8=10s --max-latency 200ms`, only center 1 has the stripe until 10s. Then four relays arrive and it plays nothing more, while centers 2 and 3, which were waiting, get places. It asks its displacer at once and is turned away, and the place that's kept for it lapses before it finds it. That happened in 1 of 9,463 runs with the default latencies, and in 31 with `--max-latency 400ms`. Should rule 7 cover several arrivals?
2. **So can one arrival, with a little loss.** In `--centers 3 --stripes 1 --feeds 1 --capacity 1,0,0 --arrive 3=0s --arrive 1=10s --loss 1 --seed 51`, center 2 plays nothing after 10s, and center 3 gets its place. That happens on 2 of the first 1,000 seeds, and on 21 with `--loss 5`. It happens with `--repair` too.
3. **Repair can't mend a crash in the lecture's last second, however long `--delay` is.** `--crash 10=29s --repair 100 --delay 10s` gives nine classrooms a gap, and with `10=28s` nobody has one. The trees are frozen at the end, so the orphans spend ten seconds with no parent to ask.
4. **Repair does little where latency varies widely, and nothing says why.** In `--centers 100 --length 2m --loss 1 --max-latency 300ms --repair 100`, no classroom is free of gaps, and late or missing packets only fall from 12,368 to 10,341. From depth 4 down, a packet's deadline passes before it's overdue, so it's never asked for. With `--delay 4s`, no classroom has a gap.
5. **With loss, a very deep tree doesn't fill, though it has a place to spare.** `--centers 200 --stripes 1 --feeds 1 --capacity 1 --length 1h --loss 5` reaches 108 of 200 after an hour. Without loss it reaches all 200 in a 30s lecture. Rule 6 doesn't say that it needs a network that loses nothing.
6. **README.md understates some costs.** It says that time and memory grow with centers × stripes × length, and that a long chain is "several times slower".
   - `--centers 3000 --stripes 1 --feeds 1 --length 10m --min-latency 1ms --max-latency 1ms` took 4s, and 110s with `--capacity 1`.
   - `--centers 1000 --length 1s` took under 0.1s, and 17s with `--lead-in 1h`. The fourth limit doesn't count the lead-in.
   - `--centers 1000 --length 10m` took 5s and 20 MB, and 27s and 200 MB with `--max-latency 60s`, which is one key from `60ms`.
