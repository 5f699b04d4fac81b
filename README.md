# Lecture over several trees

Simulates an institute that streams a live lecture to many centers, but feeds only a few itself. The lecture is divided into stripes of numbered dummy packets, and each stripe has its own tree. A center receives every stripe and relays just one, so when it departs, only that stripe is interrupted.

Build it with `stet build`, which writes tmp/main. With no options it runs 20 centers for 30 simulated seconds, and `--help` lists the options.

    tmp/main --capacity 6,4,0 --arrive 4=10s --leave 1=20s
    tmp/main --centers 500 --loss 1 --delay 200ms --seed 7
    tmp/main --centers 100 --length 2m --loss 1 --repair 2 --delay 2s
    tmp/main --centers 8 --stripes 2 --feeds 1 --capacity 3 --length 10s --crash 1=4s

In the last of those, center 1 was relaying stripe 1 to centers 2 and 8:

    Trees at the end of the lecture, as parent (children/capacity) -> children

    Stripe 1 reaches 7 of 7
      institute (1/1) -> 7
        7 (3/3) -> 3 5 8
          3 (1/3) -> 4
          5 (2/3) -> 2 6

    Stripe 2 reaches 7 of 7
      institute (1/1) -> 6
        6 (3/3) -> 2 4 8
          4 (1/3) -> 7
          8 (2/3) -> 3 5

    Stripes in time for playback, out of 2

    center  relays  fewest  average  late  missing  gaps in  timeline                   note
         1       1       2     2.00     0        0  -        ========.................  crashed at 4s
         2       2       1     1.89     0       11  1        ==========111============
         3       1       2     2.00     0        0  -        =========================
         4       2       2     2.00     0        0  -        =========================
         5       1       2     2.00     0        0  -        =========================
         6       2       2     2.00     0        0  -        =========================
         7       1       2     2.00     0        0  -        =========================
         8       2       1     1.90     0       10  1        ==========111============

    Each timeline mark is 400ms, and shows the fewest stripes in time.
    = is all of them, + is more than 9, and . is away.

`fewest` and `average` count stripes, `late` and `missing` count packets, and `gaps in` lists the stripes that those packets were in.

A run is refused, with exit code 2, for the first of these limits that it breaks:
1. `--length` is at most 24h.
2. `--lead-in` is at most 24h.
3. Centers × stripes is at most 500,000.
4. Centers × stripes × packets in a stripe is at most 1,000,000,000. A stripe has ten packets a second, and the length is rounded up to a whole packet.
5. With `--repair`, even 0, `--delay` is at most 60s.

There's no limit on running time. Time and memory grow with centers × stripes × length. 10,000 centers for two minutes take about a minute and 70 MB, and a run at the fourth limit takes at least 1 GB. A node with thousands of children, or a chain of thousands of relays, makes a run several times slower.

## Trusting a center
`--trust CENTER`, which can be repeated, moves a center toward the institute in the stripe that it relays, where it never hangs under a center that isn't trusted. With the default options, `--crash 10=10s` gives nine classrooms a gap, since center 10 hangs directly under the institute. If two other centers in that stripe are trusted, they get the institute's places, and only one classroom has a gap:

    tmp/main --crash 10=10s --trust 1 --trust 19

Between trusted centers, capacity decides. In the other stripes a trusted center is a watcher like any other, and trust doesn't change its stripe or its capacity. Its `note` begins with `trusted`. Trusting small centers makes a tree deeper, and a large center that isn't trusted can still have many classrooms below it.

A center of capacity 0 relays nothing, so trusting it only changes its note. If it could displace another center, that one might have nowhere to go.

## Sending lost packets again
With `--repair N`, a center asks its parents for overdue packets at each beat, which is five times a second, until their deadlines pass. From one beat to the next, each center may resend N packets on top of feeding its children, and the institute N in each stripe. Add `--repair 2 --delay 2s` to the run above, and the crash costs nobody a packet:

    center  relays  fewest  average  late  missing  repaired  resent  gaps in  timeline                   note
         1       1       2     2.00     0        0         0       0  -        =====....................  crashed at 4s
         2       2       2     2.00     0        0        11       0  -        =========================
         3       1       2     2.00     0        0         0       0  -        =========================
         4       2       2     2.00     0        0         0       0  -        =========================
         5       1       2     2.00     0        0         0      11  -        =========================
         6       2       2     2.00     0        0         0       0  -        =========================
         7       1       2     2.00     0        0         0      10  -        =========================
         8       2       2     2.00     0        0        10       0  -        =========================

    Each timeline mark is 400ms, and shows the fewest stripes in time.
    = is all of them, + is more than 9, and . is away.

    Resent by the institute: 0
    Classrooms with no gap: 8 of 8

`repaired` counts the packets that a classroom played whose first copy had been resent, by its parent or further up, and `resent` counts those that the center itself resent. `--repair 0` is for comparison: it's the run without the option, seed for seed, reported in this form.

Repair adds about a third to the time of a large run with 1% loss. If the allowance can't keep up with the losses and `--delay` is long, centers ask for hundreds of packets at each beat. A run can then be ten or more times slower, and take another 10 KB for each center in each stripe.

What to ask for is decided in src/requester.stet, and NOTES.md has the exact rules.

## How the trees form
Stripes are assigned once, by a quick rule, which can leave a stripe short of places where another assignment wouldn't. `--centers 7 --stripes 2 --feeds 1 --capacity 3,3,2,2,2,0,0` leaves a center without stripe 2, though 3+3 and 2+2+2 would reach everyone.

After that, a node knows only what its neighbors tell it.
- **Finding a parent.** A center asks the institute for a place in each tree. A full node refers it to a child that has reported an opening in its branch.
- **Displacing.** A full node gives its weakest child's place to a stronger seeker, and sends that child to the seeker. A trusted relay is stronger than any center that isn't trusted, and otherwise the one that can feed more is. If the seeker has a free place, it keeps one for that child, and only a stronger center can take it first. If the child doesn't come, the place opens after about a second.
- **Reattaching.** Parents advertise their ancestry five times a second, and children report back. An orphan keeps its own children, and asks its former ancestors, nearest first.

Those rules are in src/relay.stet (a parent's side), src/uplink.stet (a child's side), src/center.stet and src/institute.stet. src/simulation.stet runs them over src/network.stet.

## What's proved
The proofs are about calls that return. None says that a run ends, that it has enough memory, or that any classroom gets the lecture. That each message which isn't lost reaches its node, and that each reply is sent, are only tested.

A *seeker* is a center that's asking for a place. An *advert* is a parent's message that gives or confirms a place, and lists its ancestry. A node is *cut off* if its ancestry doesn't start at the institute. A *beat* comes every 200ms, and a *round trip* is twice `--max-latency`.

Of one node, for any messages in any order:
- No center has more children and kept places together than its capacity, and the institute never has more than its feeds in a stripe.
- A center acts as a parent only in its assigned stripe. It sends the first copy of each of those packets to each child, and uploads no other packet unless it's asked to resend it.
- A center advertises the ancestry that it last accepted from its parent, with itself added, or just itself if it has no parent. The institute advertises just itself.
- A center never takes or keeps a parent on an advert whose ancestry includes the center. It takes no new child that's in its own ancestry, and none while it's cut off. A loop can still form on stale ancestry, and that it's then broken is only tested.
- In its own stripe, a center gives a seeker a place if one is free and not kept, or if a child is weaker, unless the center is cut off or hangs under that seeker. That the institute gives places too is only tested.
- A seeker displaces a child only if it's stronger, and every place is taken or kept. The child is then sent to the seeker, and the seeker is told whom it displaced. That the weakest child is the one to go, and that both are told again later, are only tested.
- A center asks for a place with its true strength. Trust counts in its own stripe, if it can feed a child, and nowhere else. It outweighs any capacity, and if both centers are trusted or neither is, capacity decides. A center that can feed nobody is never the stronger one.
- When a full node refers a trusted seeker to an opening further down, it's always to a trusted child. That a trusted relay never hangs under a center that isn't trusted is only tested. So are which opening is picked, and where a seeker is sent if its kept place was taken or the node is cut off.
- When a relay first hears that it has displaced a center, it keeps a free place for that center, if it has one. Only that center can take the place, or a stronger one when no other place is free. Neither is refused, unless the relay is cut off or hangs under the one that asks. That the displaced center comes for the place in time, and that a stronger one passes it on, are only tested.
- At a beat, a kept place lapses exactly if it was kept more than 800ms and a round trip ago. No message extends it.
- A center marks a packet as played exactly when its first copy arrives by the deadline. Any other packet that arrives is marked late, and a mark never changes.
- A message about one stripe doesn't change a center's links in another, or make it send anything in another.
- At a beat, a node drops a neighbor exactly if it was last heard more than 800ms and a round trip ago. A parent is heard by its packets and adverts, and a child by its requests for a place and its reports, but not by its requests for packets. That each beat comes with the right time and round trip is only tested.
- Apart from such a silence, a center loses its parent only if that parent turns it away or advertises a loop.
- A node resends only to its own child, in a stripe that it relays. It sends the first of the requested packets that it holds and whose deadlines haven't passed, as many as its allowance has room for. Each is counted and taken from the allowance, and passing on a first copy takes nothing. That the allowance is renewed just once a beat is only tested.
- A center asks only its present parent, and only for packets that it lacks. It picks those that are overdue for its depth and not past their deadlines, earliest first. It skips just two kinds: those that it asked for within a round trip, and those from before it arrived that no child has asked it for. That the request is then sent, and that the center is given the right arrival time, are only tested.
- A packet is marked as repaired exactly when its first copy is in time and says that it was resent. A relay's copies say so exactly if its own did.

Of a whole run:
- Options that are over a limit are refused before any center is enrolled, and no run is started with them. A `--trust` that names no center is refused too. Any other run is accepted if it has no `--arrive`, `--crash` or `--leave`, and with those, that's only tested. So are reading the options, and which limit the message names.
- The plan has the capacities, feeds, stripe count, delay and length that the options give, and trusts just the centers that they name. Each node has its capacity, allowance, stripe, trust and deadlines from that plan, from start to end. That the run uses the given loss, latencies, lead-in, seed, arrivals and departures is only tested.
- No center acts as a parent outside its planned stripe, and no node sends more copies of a packet at once than its planned capacity, or resends more packets at once than the allowance. That the institute sends each packet just once, and on time, is only tested.
- With no allowance, nobody asks for a packet or resends one. That the allowance is the N of `--repair N`, and 0 without that option, is only tested.
- A center is given only messages that are addressed to it, each with the time at which the network delivered it. That the network's times are right is only tested.

Of the report:
- `fewest`, `average` and each timeline mark count just the packets that the center marked as played, repaired or not. `late`, `missing` and `repaired` count just those, and `resent` is the center's own count. Each packet that a classroom attended is counted exactly once as played, late or missing, so a late one is never also played. This stops at the text of each cell, so the headings, the layout, the cells for `gaps in` and `note`, and the two closing lines of `--repair` are only tested.
- The links that the trees are drawn from are exactly those that both ends agree on, between nodes that remain, and they keep to the planned capacities and stripes. Who remains, and the drawing itself with its counts, are only tested.

## What's only tested
The generated lectures in these tests trust some, all or none of their centers.
- On a network that loses nothing, with latencies of up to 2s, one departure costs the others no packet outside the stripe that it relayed.
- On such a network, when one center arrives while things are quiet, every center that had a stripe gets it back, given enough `--delay`. A center that's pushed further down a tree can otherwise be late from then on.
- On such a network, each tree comes to hold as many centers as it has places for. On a fast one, that's tested after many departures too.
- With up to 60% loss, and centers coming and going, the printed rows agree with a plain model that takes all but `resent` from the traffic, and the printed trees agree with the nodes' own links.
- With up to 60% loss, and centers coming and going, no trusted relay is offered a place in its own stripe below a center that isn't trusted. Trusting every center gives the same run as trusting none.
- If the trees have settled, the network loses nothing and no center comes or goes, nothing is resent.
- With up to 60% loss, and centers coming and going, no node resends more than its allowance from one beat to the next. Asking goes on until the last deadline, and only packets and requests for them are delivered after the lecture ends.
- `--repair 0` gives the same traffic as no `--repair`. With 100 centers for two minutes at 1% loss, `--repair 2 --delay 2s` leaves at least 95 with no gap.
- The simulated network, when each message is sent, how stripes are assigned, reading the options, arrivals and departures, and the exit codes.

## What's checked as it runs
A run stops with a panic if a node is given a stripe or a packet number that the lecture doesn't have, or the institute is sent a message that's meant for a child. Only a bug could cause those, and that none does is only tested.

NOTES.md has the choices that were made where the spec is silent.
