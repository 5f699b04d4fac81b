# Lecture over several trees

A coaching institute streams a live lecture to many small centers, but can only afford to feed a few of them itself. So the centers pass the lecture on to each other. This program simulates that, on a network that delays and loses messages, and reports how much of the lecture each classroom got in time. Use it to see what a crash, a slow network or a lack of upload capacity would cost.

## The words that it uses
- A **center** is one **classroom**, and centers are numbered from 1. A **node** is a center or the institute.
- The lecture is divided into **stripes**, which are sent side by side. Each stripe is a series of numbered dummy **packets**, ten a second.
- Each stripe travels down its own **tree**, from the institute at the top, and from each **parent** to its **children**. A node's **ancestry** is the line of nodes from the top down to it. The institute's children are at **depth** 1.
- A center receives every stripe, but passes on only the one that it's assigned. It's a **relay** in that stripe and a **watcher** in the others, so its departure interrupts only one stripe.
- A center's **capacity** is how many children it can feed, and it has a **place** for each. With none, it's a watcher in every stripe. The institute has `--feeds` places in each stripe.
- A packet's **deadline** is `--delay` after the institute sends it. A packet is **played** if it arrives by then, **late** if it arrives afterward, and **missing** if it never does. A classroom with a late or missing packet has a **gap**.
- A **beat** comes every 200ms. That's when nodes check their timers, and tell their neighbors that they're still there.
- A message takes from `--min-latency` to `--max-latency`, and a **round trip** is twice `--max-latency`.

## Running a lecture
Build the program with `stet build`, which writes tmp/main. With no options it runs 20 centers for 30 simulated seconds, and `--help` lists the options. The same options always give the same report, and `--seed` chooses other latencies and losses.

This run has eight centers and two stripes, and center 1 crashes after four seconds:

    $ tmp/main --centers 8 --stripes 2 --feeds 1 --capacity 3 --length 10s --crash 1=4s
    Trees at the end of the lecture, as parent (children/capacity) -> children

    Stripe 1 reaches 7 of 7
      institute (1/1) -> 7
        7 (3/3) -> 3 5 8
          3 (1/3) -> 4
          5 (2/3) -> 2 6

    Stripe 2 reaches 7 of 7
      institute (1/1) -> 6
        6 (3/3) -> 2 4 8
          4 (1/3) -> 7
          8 (2/3) -> 3 5

    Stripes in time for playback, out of 2

    center  relays  fewest  average  late  missing  gaps in  timeline                   note
         1       1       2     2.00     0        0  -        ========.................  crashed at 4s
         2       2       1     1.89     0       11  1        ==========111============
         3       1       2     2.00     0        0  -        =========================
         4       2       2     2.00     0        0  -        =========================
         5       1       2     2.00     0        0  -        =========================
         6       2       2     2.00     0        0  -        =========================
         7       1       2     2.00     0        0  -        =========================
         8       2       1     1.90     0       10  1        ==========111============

    Each timeline mark is 400ms, and shows the fewest stripes in time.
    = is all of them, + is more than 9, and . is away.

The report begins with the trees. The line `7 (3/3) -> 3 5 8` says that center 7 has filled its three places, and feeds centers 3, 5 and 8.

Then it has a row for each classroom. `relays` is the center's assigned stripe. The packets that share a number carry one moment of the lecture, and `fewest` and `average` say how many stripes of a moment were played. `late` and `missing` count packets, and `gaps in` lists the stripes that those packets were in. Here center 1 was relaying stripe 1 to centers 2 and 8, so they lost that stripe for about a second, until they found new parents.

A center that crashes just falls silent. `--leave 1=4s` has it say goodbye first, and `--arrive 4=5s` keeps center 4 away until then. `--capacity 6,4,0` gives the centers those capacities in turn, and `--loss 1` loses 1% of all messages.

## Sending lost packets again
With `--repair N`, a center asks its parents for overdue packets at each beat, until their deadlines pass. From one beat to the next, each center may resend N packets on top of feeding its children, and the institute N in each stripe. That's their *allowance*. With repair and a longer delay, the same crash costs nobody a packet:

    $ tmp/main --centers 8 --stripes 2 --feeds 1 --capacity 3 --length 10s --crash 1=4s --repair 2 --delay 2s | tail -n 15
    center  relays  fewest  average  late  missing  repaired  resent  gaps in  timeline                   note
         1       1       2     2.00     0        0         0       0  -        =====....................  crashed at 4s
         2       2       2     2.00     0        0        11       0  -        =========================
         3       1       2     2.00     0        0         0       0  -        =========================
         4       2       2     2.00     0        0         0       0  -        =========================
         5       1       2     2.00     0        0         0      11  -        =========================
         6       2       2     2.00     0        0         0       0  -        =========================
         7       1       2     2.00     0        0         0      10  -        =========================
         8       2       2     2.00     0        0        10       0  -        =========================

    Each timeline mark is 400ms, and shows the fewest stripes in time.
    = is all of them, + is more than 9, and . is away.

    Resent by the institute: 0
    Classrooms with no gap: 8 of 8

`repaired` counts the packets that a classroom played whose first copy had been resent, by its parent or further up, and `resent` counts those that the center itself resent. `--repair 0` is for comparison: it's the run without the option, seed for seed, reported with these columns and totals.

The trees *freeze*, or stop changing, when the lecture ends, and the report shows them as they were then. With `--repair` above 0, they freeze at the last packet's deadline if that's later. Until then centers go on looking for parents, so `--crash 10=29s --repair 100 --delay 10s` gives nobody a gap.

Repair adds about a third to the time of a large run with 1% loss. If the allowance can't keep up with the losses and `--delay` is long, centers ask for hundreds of packets at each beat. A run can then be ten or more times slower, and take another 10 KB for each center in each stripe.

### Choosing a delay
A packet is only overdue once it's older than `--max-latency` × the center's depth. So **a center never asks if its depth × `--max-latency` is `--delay` or more**, however quick most messages are. Just above that depth, it asks too late for most answers to be played.

Take the depth of the deepest tree in the report, and choose a `--delay` of at least

    depth × max-latency + tries × (2 × max-latency + 200ms)

Each try takes a round trip and up to a beat. Allow about three, since a request or its answer can be lost too, and a packet can be lost again further down. To mend a crash, add the time to notice it and find another parent, which is about a second and a few round trips.

For example, `--centers 100 --length 2m --loss 1 --max-latency 300ms --repair 100` leaves every classroom with a gap. Its trees are five deep, and with the default delay of 1s nobody asks from depth 4 down. The sum above is 5 × 300ms + 3 × 800ms = 3.9s, and with `--delay 4s` no classroom has a gap.

## Trusting a center
`--trust CENTER`, which can be repeated, moves a center toward the institute in the stripe that it relays, where it never hangs under a center that isn't trusted. With the default options, `--crash 10=10s` gives nine classrooms a gap, since center 10 hangs directly under the institute. If you add `--trust 1 --trust 19`, those two centers get the institute's places in that stripe, and only one classroom has a gap.

Between trusted centers, capacity decides. In the other stripes a trusted center is a watcher like any other, and trust doesn't change its stripe or its capacity. Its `note` begins with `trusted`. A center of capacity 0 relays nothing, so trusting it only changes its note. If it could take another center's place, that one might have nowhere to go.

**Trusting small centers can make classrooms late.** It makes a tree deeper, and packets may then not reach the bottom by their deadlines. `--centers 300 --capacity 6,4,1` has no gap, but 152 classrooms have one if every third center, each of capacity 1, is trusted. Here `--repair 0` only adds the count:

    $ tmp/main --centers 300 --capacity 6,4,1 --repair 0 | tail -n 1
    Classrooms with no gap: 300 of 300
    $ tmp/main --centers 300 --capacity 6,4,1 --repair 0 $(seq -f '--trust %g' 3 3 300) | tail -n 1
    Classrooms with no gap: 148 of 300

Trust doesn't protect everyone from a crash either, since a large center that isn't trusted can still have many classrooms below it.

## How the trees form
Stripes are assigned once, by a quick rule, which can leave a stripe short of places where another assignment wouldn't. `--centers 7 --stripes 2 --feeds 1 --capacity 3,3,2,2,2,0,0` leaves a center without stripe 2, though 3+3 and 2+2+2 would reach everyone.

After that, a node knows only what its neighbors tell it. A *seeker* is a center that's asking for a place. An *advert* is a parent's message that gives or confirms a place, and lists its ancestry. A node is *cut off* if its ancestry doesn't start at the institute.
- **Finding a parent.** A center asks the institute for a place in each tree. A full node refers it to a child that has reported an *opening* in its branch, which is a place that the seeker could win.
- **Displacing.** A full node gives its weakest child's place to a stronger seeker, and sends that child to the seeker. A trusted relay is stronger than any center that isn't trusted, and otherwise the one that can feed more in that stripe is. If the seeker has a free place, it keeps one for that child, and only a stronger center can take it first. That one keeps a place in turn, and the child is sent on to it. The child waits for its displacer if that one is cut off, and asks again if it gets no answer. If it doesn't come, the place opens at the first beat after 800ms and ten round trips, which is 2s by default.
- **Reattaching.** Parents send an advert at each beat, and children report back. A neighbor that's silent for 800ms and a round trip is taken for gone. A center that loses its parent keeps its own children, and asks its former ancestors, nearest first.

### When an arrival can cost a classroom its stripe
When centers arrive while things are quiet, and nobody departs, each classroom is connected again in every stripe that it had, though it may be deep enough to be late. That goes for several arrivals with no message lost, and for one arrival with any one message lost. Beyond these two limits, a stripe that's short of places can go to a center that was waiting, for good:
- **A crowd of relays.** Relays that displace each other in turn get their places back one at a time, about a round trip apart, and a classroom waits only 800ms and ten round trips. So more than about ten relays that arrive together in one stripe can outlast it. With every latency 1s, relays of capacity 1, 2, 3 and so on that arrive 200ms apart cost nobody the stripe if there are eleven, but a classroom loses it if there are twelve. Such an order is rare: it didn't happen in 300 random runs with 50 relays arriving.
- **Several lost messages.** Two can be enough, such as the first two that tell the newcomer of its place. `--centers 3 --stripes 1 --feeds 1 --capacity 1,0,0 --arrive 3=0s --arrive 1=10s` leaves center 2 without the stripe on none of the first 1,000 seeds with `--loss 5`, and on 11 with `--loss 10`.

## Limits
A run is refused, with exit code 2, for the first of these limits that it breaks:
1. `--length` is at most 24h.
2. `--lead-in` is at most 24h.
3. Centers × stripes is at most 500,000.
4. Centers × stripes × packets in a stripe is at most 1,000,000,000. The length is rounded up to a whole packet.
5. With `--repair`, even 0, `--delay` is at most 60s.

### What a run costs
There's no limit on running time. Time and memory grow with centers × stripes × length. 10,000 centers for two minutes took 84s and 70 MB, and a run at the fourth limit takes at least 1 GB. They also grow with four things that the limits leave out of that product. These examples were measured on one busy machine, so go by their ratios.
- **The depth of the trees.** Each beat carries every center's whole ancestry, so a chain's time and memory grow with the square of its length. `--centers 3000 --stripes 1 --feeds 1 --length 10m --min-latency 1ms --max-latency 1ms` took 9s and 22 MB, and 144s and 144 MB with `--capacity 1`.
- **The children of one node.** A node searches them for each message, so its time grows with the square of their number. `--centers 100000 --stripes 1 --length 10s` took 38s, and 12 minutes with `--feeds 100000`.
- **The time before and after the lecture.** The trees are tended throughout `--lead-in`, and with repair throughout `--delay` too, so time grows with centers × stripes × those. `--centers 1000 --length 1s` took 0.1s, and 30s with `--lead-in 1h`. `--centers 125000 --stripes 4 --length 100ms --lead-in 0s --repair 1` took 19s, and 11 minutes with `--delay 60s`.
- **The latency.** Each message is held until it arrives, so memory grows with centers × stripes × latency, and a longer queue is slower too. `--centers 1000 --length 10m` took 10s and 20 MB, and 48s and 200 MB with `--max-latency 60s`.

## What's proved
A rule that's *proved* holds for every input, and `stet prove` checks the proof. One that's *tested* has held for the examples and the generated lectures that `stet test` tries.

### The four rules of SPEC.md
1. **No center takes more children than its upload capacity allows.** This is proved for any messages in any order, and so is that each center has its planned capacity throughout a run. A test also counts the copies of each packet that cross the network.
2. **Each center relays only its assigned stripe.** This is proved of each center, and of everything that a run puts on the network. The same test checks the stripe of each copy.
3. **A center refuses a parent whose advertised ancestry includes itself.** This is proved for every advert, including one from a parent that it already has. A loop can still form on ancestry that's out of date, and that it's then broken is only tested.
4. **Late packets never count as played.** This is proved from the time at which the network delivers a packet to the numbers in the classroom's row. That the network's times are right, and that the rows are laid out properly, are only tested. For that, a plain model works each row out again from the messages.

The proofs are about calls that return. None says that a run ends, that it has enough memory, or that any classroom gets the lecture. That each message which isn't lost reaches its node, and that each reply is sent, are only tested.

### Of one node
These are proved for any messages in any order.
- No center has more children and kept places together than its capacity, and the institute never has more than its feeds in a stripe.
- A center acts as a parent only in its assigned stripe. It sends the first copy of each of those packets to each child, and uploads no other packet unless it's asked to resend it.
- A center advertises the ancestry that it last accepted from its parent, with itself added, or just itself if it has no parent. The institute advertises just itself.
- A center never takes or keeps a parent on an advert whose ancestry includes the center. It takes no new child that's in its own ancestry, and none while it's cut off.
- In its own stripe, a center gives a seeker a place if one is free and not kept, or if a child is weaker, unless the center is cut off or hangs under that seeker. That the institute gives places too is only tested.
- A seeker displaces a child only if it's stronger, and every place is taken or kept. The child is then sent to the seeker, and the seeker is told whom it displaced. That the weakest child is the one to go, and that both are told again later, are only tested.
- A center asks for a place with its true strength. Trust counts in its own stripe, if it can feed a child, and nowhere else. It outweighs any capacity, and if both centers are trusted or neither is, capacity decides. A center that can feed nobody is never the stronger one.
- When a full node refers a trusted seeker to an opening further down, it's always to a trusted child. That a trusted relay never hangs under a center that isn't trusted is only tested. So are which opening is picked, and where a node that's cut off sends a seeker.
- When a relay first hears that it has displaced a center, it keeps a free place for that center, if it has one. Only that center can take the place, or a stronger one when no other place is free. Neither is refused, unless the relay is cut off or hangs under the one that asks. That the displaced center comes for the place in time, and that a stronger one passes it on, are only tested.
- A relay notes who took a kept place. While it has that note, the center's first request gets a place, is told to ask again, or is sent to a center that took its place, even if the relay is cut off, unless it hangs under that center. How long the note lasts is only tested.
- At a beat, a kept place lapses exactly if it was kept more than 800ms and ten round trips ago. No message extends it. How long the displaced center waits, and that it asks again, are only tested.
- A center marks a packet as played exactly when its first copy arrives by the deadline. Any other packet that arrives is marked late, and a mark never changes.
- A message about one stripe doesn't change a center's links in another, or make it send anything in another.
- At a beat, a node drops a neighbor exactly if it was last heard more than 800ms and a round trip ago. A parent is heard by its packets and adverts, and a child by its requests for a place and its reports, but not by its requests for packets. That each beat comes with the right time and round trip is only tested.
- Apart from such a silence, a center loses its parent only if that parent turns it away or advertises a loop.
- A node resends only to its own child, in a stripe that it relays. It sends the first of the requested packets that it holds and whose deadlines haven't passed, as many as its allowance has room for. Each is counted and taken from the allowance, and passing on a first copy takes nothing. That the allowance is renewed just once a beat is only tested.
- A center asks only its present parent, and only for packets that it lacks. It picks those that are overdue for its depth and not past their deadlines, earliest first. It skips just two kinds: those that it asked for within a round trip, and those from before it arrived that no child has asked it for. That the request is then sent, and that the center is given the right arrival time, are only tested.
- A packet is marked as repaired exactly when its first copy is in time and says that it was resent. A relay's copies say so exactly if its own did.

### Of a whole run
A run's *plan* is all that's settled before it starts.
- Options that are over a limit are refused before any center is assigned a stripe, and no run is started with them. A `--trust` that names no center is refused too. Any other run is accepted if it has no `--arrive`, `--crash` or `--leave`, and with those, that's only tested. So are reading the options, and which limit the message names.
- The plan has the capacities, feeds, stripe count, delay and length that the options give, and trusts just the centers that they name. Each node has its capacity, allowance, stripe, trust and deadlines from that plan, from start to end. That the run uses the given loss, latencies, lead-in, seed, arrivals and departures is only tested.
- No center acts as a parent outside its planned stripe, and no node sends more copies of a packet at once than its planned capacity, or resends more packets at once than the allowance. That the institute sends each packet just once, and on time, is only tested.
- With no allowance, nobody asks for a packet or resends one. That the allowance is the N of `--repair N`, and 0 without that option, is only tested.
- The time at which the trees are to freeze is the end of the lecture if there's no allowance. Otherwise it's no earlier than that, or than any packet's deadline. That it's no later, and that the trees are tended until then, are only tested.
- A center is given only messages that are addressed to it, each with the time at which the network delivered it. That the network's times are right is only tested.

### Of the report
- `fewest`, `average` and each timeline mark count just the packets that the center marked as played, repaired or not. `late`, `missing` and `repaired` count just those, and `resent` is the center's own count. Each packet that a classroom attended is counted exactly once as played, late or missing, so a late one is never also played. This stops at the text of each cell, so the headings, the layout, the cells for `gaps in` and `note`, and the two closing lines of `--repair` are only tested.
- The links that the trees are drawn from are exactly those that both ends agree on, between nodes that remain, and they keep to the planned capacities and stripes. Who remains, and the drawing itself with its counts, are only tested.

## What's only tested
The generated lectures in these tests trust some, all or none of their centers.
- On a network that loses nothing, with latencies of up to 2s, one departure costs the others no packet outside the stripe that it relayed.
- On such a network, when one center arrives while things are quiet, every center that had a stripe gets it back, given enough `--delay`. A center that's pushed further down a tree can otherwise be late from then on.
- So it does when up to eight relays arrive close together, at a stripe that has watchers waiting. When one relay arrives, every center is connected again if any one message is lost. That's tried for each message in two small lectures, and for those that concern the newcomer in generated ones.
- On a network that loses nothing, each tree comes to hold as many centers as it has places for. On a fast one, that's tested after many departures too.
- With up to 60% loss, and centers coming and going, the printed rows agree with a plain model that takes all but `resent` from the traffic, and the printed trees agree with the nodes' own links.
- With up to 60% loss, and centers coming and going, no trusted relay is offered a place in its own stripe below a center that isn't trusted. Trusting every center gives the same run as trusting none.
- If the trees have settled, the network loses nothing and no center comes or goes, nothing is resent.
- With up to 60% loss, and centers coming and going, no node resends more than its allowance from one beat to the next. Those lectures give every message the same latency, and another checks the institute when requests are spread over the beat. Asking goes on until the last deadline, and only packets and requests for them are delivered after the trees freeze.
- With no loss, and time and allowance to spare, a departure at any moment of the lecture costs no packet to any center that has a place afterward.
- `--repair 0` gives the same traffic as no `--repair`. With 100 centers for two minutes at 1% loss, `--repair 2 --delay 2s` leaves at least 95 with no gap.
- The simulated network, when each message is sent, how stripes are assigned, reading the options, arrivals and departures, and the exit codes.

## What's checked as it runs
A run stops with a panic if a node is given a stripe or a packet number that the lecture doesn't have, or the institute is sent a message that's meant for a child. Only a bug could cause those, and that none does is only tested.

## Finding your way around the code
Everything here is in src/, unless it says otherwise.
- main.stet is the command. It turns the options (options.stet) into a plan (plan.stet), runs that (simulation.stet, over network.stet), and prints the report (report.stet and tally.stet).
- center.stet and institute.stet are the two kinds of node, and protocol.stet has their messages. promises.stet spells out what's proved about each message that a center receives.
- relay.stet is a parent's side of a tree, and uplink.stet is a child's. displacement.stet follows one displacement through both.
- schedule.stet has the deadlines, playback.stet records what arrived, and requester.stet decides what to ask for again.
- A module's tests are in the .tests file of the same name. Those of whole runs and of the command go on, by subject, in `simulation_*.tests` and `main_*.tests`. Their shared helpers are in lectures.tests, runs.tests and nodes.tests.
- The scripts in the project's test/ folder try the built program, and `stet test --scripts` runs them too. The one in slow/ is run by hand.

NOTES.md has the rules that must always hold, and the smaller choices that were made where SPEC.md is silent.
