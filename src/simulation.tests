import ./lectures {
  Allowance, Millis, School, Storm, calm_plan, one_packet_plan, repairing_plan, slow_plan,
  stormy_plan,
}
import ./network { Conditions }
import ./plan { Departure, Manner, enroll }
import ./playback { Fate }
import ./protocol { Message, Route, watcher }
import ./runs { could_connect, run_watched, total_resent, traffic }
import ./schedule { Schedule }

test "every place is used, and each connected center plays its whole stripe" (school: School) {
  plan = calm_plan(school, 1)
  ended = run(plan)
  for stripe in 0..school.stripes {
    connected = ended.connected(stripe)
    expect connected.size == could_connect(plan, stripe)
    for at, center in ended.centers {
      expected = if connected.has(at + 1) { Fate.played } else { :missing }
      expect center.playback.fates[stripe] == List.filled(10, expected)
    }
  }
}

test "a crowd fills trees that have no place to spare" {
  school = School { stripes: 3, feeds: 1, capacities: [3], seed: each(1, 2) }
  plan = Plan { ..calm_plan(school, 1), classrooms: enroll(List.filled(120, 3), 3) }
  ended = run(plan)
  for stripe in 0..3 { expect ended.connected(stripe).size == 120 }
}

test "the strongest relay ends up nearest the institute" (seed: u64) {
  ended = run(calm_plan(School { stripes: 1, feeds: 1, capacities: [0, 1, 0, 5, 2], seed }, 1))
  expect ended.children(institute_id, 0) == [4]
}

test "packets from too far down a chain are late" {
  plan = Plan {
    ..calm_plan(School { stripes: 1, feeds: 1, capacities: [1, 1, 1, 1], seed: 1 }, 1),
    schedule: Schedule { stripes: 1, packets: 10, playback_delay: 100ms },
    conditions: Conditions { min_latency: 50ms, max_latency: 50ms, loss: 0.0 },
  }

  ended = run(plan)
  expect ended.connected(0).map(id => ended.center(id).playback.fates[0])
    == [Fate.played, :played, :late, :late].map(fate => List.filled(10, fate))
}

test "the trees are as they were when the lecture ended, and not at its last packet" {
  // The center asks as the only packet is sent, and has its answer two latencies later.
  (latency, is_in_time) = each((20ms, true), (50ms, true), (51ms, false))
  expect run(one_packet_plan([0], latency)).connected(0).has(1) == is_in_time
}

test "a link that only the parent believes in isn't in the tree" {
  // The institute gives the place at 60ms, but its advert is still on the way at the end.
  ended = run(one_packet_plan([0], 60ms))
  expect ended.institute.relays[0].children.map(child => child.id) == [1]
  expect ended.children(institute_id, 0).is_empty()
}

test "a link that only the child believes in isn't in the tree" {
  // Center 2 displaces center 1 at 60ms, and neither has heard by the end.
  var plan = one_packet_plan([0, 1], 60ms)
  plan.lead_in = 1s
  plan.classrooms[1].late_arrival = 0s
  ended = run(plan)
  expect ended.center(1).uplinks[0].parent() == institute_id
  expect ended.children(institute_id, 0).is_empty()
}

test "a center that crashes after the last packet is still out of the tree" {
  var plan = one_packet_plan([0], 10ms)
  plan.classrooms[0].departure = Departure { at: 99ms, manner: :crash }
  expect run(plan).connected(0).is_empty()
}

test "each message of a tiny lecture arrives one latency after its cause" {
  var plan = one_packet_plan([0], 30ms)
  plan.schedule.packets = 4
  plan.classrooms[0].departure = Departure { at: 250ms, manner: :leave }

  var heard = List<(Duration, Message)>()
  _ = run_watched(plan, delivery => heard.push((delivery.at, delivery.envelope.message)))
  expect heard.sorted_by(((at, message)) => (at, "{message}")) == [
    (30ms, :up(:ask(1, watcher))),
    (60ms, :down(:advert(1, [0], none))),
    (130ms, :down(:packet(1, :live))),
    (230ms, :down(:advert(1, [0], none))),
    (230ms, :down(:packet(2, :live))),
    (230ms, :up(:report(1, none))),
    (280ms, :up(:leave(1))),
  ]
}

test "a trusted relay ends up above larger ones, whether or not it arrives late" (seed: u64) {
  school = School { stripes: 1, feeds: 1, capacities: [1, 5, 0, 2], seed, trust: [true] }
  var plan = calm_plan(school, 3)
  if each(false, true) { plan.classrooms[0].late_arrival = 1s }
  ended = run(plan)
  expect ended.children(institute_id, 0) == [1] and ended.children(1, 0) == [2]
  expect ended.connected(0).size == 4
}

// A center only ever hangs under a node that has sent it an advert, so this covers every moment.
test "in a storm, no trusted relay is offered a place under a center that isn't trusted" (
  school: School,
  storm: Storm,
  allowance: Allowance,
) {
  var plan = repairing_plan(school, storm, allowance)
  if each(false, true) { plan.repair = none }
  if each(false, true) { plan.conditions.loss = 0.0 }
  _ = run_watched(plan, delivery => {
    Envelope { from, to, stripe, message } = delivery.envelope
    :down(:advert(_, ancestry, _)) = message else return
    room = plan.classrooms[to - 1]
    if room.is_trusted and room.capacity > 0 and room.stripe == stripe {
      for above in ancestry + [from] {
        expect above == institute_id or plan.classrooms[above - 1].is_trusted
      }
    }
  })
}

// When each message of a run arrives, who sent it and who got it.
fn hops(plan: Plan) -> List<(Duration, NodeId, NodeId)> {
  traffic(plan).map(delivery => (delivery.at, delivery.envelope.from, delivery.envelope.to))
}

test "trusting every center is like trusting none" (school: School, storm: Storm) {
  everyone = School { ..school, trust: List.filled(school.capacities.size, true) }
  nobody = School { ..school, trust: [] }
  expect hops(stormy_plan(everyone, storm)) == hops(stormy_plan(nobody, storm))
}

// This looks only at the messages, and works out for itself what should have been played.
test "in a storm, the traffic keeps the rules and agrees with what's played" (
  school: School,
  storm: Storm,
) {
  plan = stormy_plan(school, storm)
  var uploads = Map<(NodeId, Stripe, PacketNumber), Int>()
  var earliest = Map<(NodeId, Stripe, PacketNumber), Duration>()
  ended = run_watched(plan, delivery => {
    Envelope { from, to, stripe, message } = delivery.envelope
    if message is :down(:advert(_, ancestry, _)) {
      expect ancestry.last() == from and Set.of(ancestry).size == ancestry.size
    }

    if message is :down(:packet(number, _)) {
      // A packet leaves the institute on schedule, and leaves a relay as soon as it gets there.
      sent = if from == institute_id { 100ms * number } else { earliest[(from, stripe, number)] }
      expect plan.conditions.min_latency <= delivery.at - sent <= plan.conditions.max_latency

      uploads.increment((from, stripe, number))
      _ = earliest.get_or_insert((to, stripe, number), delivery.at)
    }
  })

  for (from, stripe, number), copies in uploads {
    if from == institute_id {
      expect copies <= school.feeds
    } else {
      expect copies <= school.capacities[from - 1]
      expect stripe == plan.classrooms[from - 1].stripe
      expect earliest.has((from, stripe, number))
    }
  }

  for id in 1..=school.capacities.size {
    for stripe, fates in ended.center(id).playback.fates {
      expect fates == List.filled_by(40, number => match earliest.get((id, stripe, number)) {
        none => Fate.missing
        some(at) => if at > 100ms * number + 2ms * Int(storm.delay) { :late } else { :played }
      })
    }
  }
}

test "with no allowance, a run is the one without repair" (school: School, storm: Storm) {
  plan = repairing_plan(school, storm, 1)
  expect traffic(Plan { ..plan, repair: 0 }) == traffic(Plan { ..plan, repair: none })
}

test "in settled trees that lose nothing, nothing is resent" (
  school: School,
  longest: Millis,
  is_always_slowest: Bool,
  allowance: Allowance,
) {
  var plan = slow_plan(school, longest * 1ms)
  plan.lead_in = 6s + longest * 60ms
  plan.schedule.packets = 30
  plan.schedule.playback_delay += 1s
  plan.repair = allowance
  if is_always_slowest { plan.conditions.min_latency = plan.conditions.max_latency }
  expect total_resent(run(plan)) == 0
}

test "orphans that reattach with time to spare get back what a crash cost them" (seed: u64) {
  var plan = calm_plan(School { stripes: 1, feeds: 1, capacities: [5, 2, 0, 0], seed }, 4)
  plan.classrooms[0].departure = Departure { at: 1s, manner: :crash }
  plan.schedule.playback_delay = 3s
  plan.repair = 5
  ended = run(plan)
  for id in 2..=4 {
    expect ended.center(id).playback.fates[0].all(fate => fate.is_played())
  }
}

test "with time and allowance to spare, a departure at any moment costs no packet" (
  school: School,
  pick: u8,
  when: u8,
  manner: Manner,
) {
  var plan = calm_plan(school, 2)
  plan.schedule.playback_delay = 10s
  plan.repair = 100
  plan.classrooms[Int(pick) % plan.classrooms.size].departure = Departure {
    at: 1999ms - 7ms * Int(when),
    manner,
  }

  ended = run(plan)

  // The departure may leave a stripe short of places, so this is about those that get one.
  for stripe in 0..school.stripes {
    expect ended.connected(stripe).size == could_connect(plan, stripe)
    for id in ended.connected(stripe) {
      expect ended.center(id).playback.fates[stripe].all(fate => fate.is_played())
    }
  }
}

test "the trees are tended at each beat before they freeze, and a message counts up to then" {
  // The lecture ends at 1s, its last packet is sent at 900ms, and each beat's advert takes 10ms.
  (allowance, delay, last_advert) = each(
    (0, 5s, 810ms),
    (1, 0s, 810ms),
    (1, 109ms, 810ms),
    (1, 110ms, 1010ms),
    (1, 1100ms, 1810ms),
    (1, 1109ms, 1810ms),
    (1, 1110ms, 2010ms),
  )
  var plan = one_packet_plan([0], 10ms)
  plan.schedule = Schedule { stripes: 1, packets: 10, playback_delay: delay }
  plan.repair = Size(allowance)
  adverts = traffic(plan).filter(delivery => delivery.envelope.message is :down(:advert(_, _, _)))
  expect adverts.last()?.at == last_advert
}

test "with repair, the trees don't freeze before the lecture ends" {
  // The only packet is due at once, and the center has its answer as the lecture ends.
  var plan = one_packet_plan([0], 50ms)
  plan.schedule.playback_delay = 0s
  plan.repair = 1
  expect run(plan).connected(0) == [1]
}

test "asking goes on at the same beats until the last deadline, when the trees are frozen" {
  // Center 1 crashes, and its child would notice at 1.85s. The last packet is due by then.
  (delay, last_beat) = each((949ms, 1650ms), (950ms, 1850ms))
  var plan = calm_plan(School { stripes: 1, feeds: 1, capacities: [1, 0], seed: 1 }, 1)
  plan.lead_in = 950ms
  plan.schedule.playback_delay = delay
  plan.conditions = Conditions { min_latency: 10ms, max_latency: 10ms, loss: 0.0 }
  plan.classrooms[0].departure = Departure { at: 900ms, manner: :crash }
  plan.repair = 1
  ended = run(plan)
  expect ended.center(2).uplinks[0].parent() == 1
  expect ended.center(2).requesters[0].recent.map(request => (request.at, request.numbers))
    == [(last_beat, [9])]
}

// With just one latency, the time at which a message arrives tells when it was sent.
test "in a storm, each request and each resent packet keeps the rules" (
  school: School,
  storm: Storm,
  allowance: Allowance,
  is_all_delivered: Bool,
) {
  var plan = repairing_plan(school, storm, allowance)
  latency = 1ms + 500us * Int(storm.latency)
  plan.conditions = Conditions { ..plan.conditions, min_latency: latency, max_latency: latency }
  if is_all_delivered {
    plan.conditions.loss = 0.0
    for edit room in plan.classrooms { room.departure = none }
  }

  var first_copies = Map<(NodeId, Stripe, PacketNumber), (Duration, Route)>()
  var last_asked = Map<(NodeId, Stripe, PacketNumber), Duration>()
  var first_heard = Map<(NodeId, Stripe, PacketNumber), Duration>()
  var requests = Set<(NodeId, NodeId, Stripe, PacketNumber, Duration)>()
  var offers = Set<(NodeId, NodeId, Stripe)>()
  var spent = Map<(NodeId, Stripe, Int), Int>()
  ended = run_watched(plan, delivery => {
    Envelope { from, to, stripe, message } = delivery.envelope
    sent = delivery.at - latency
    if delivery.at > 3900ms + plan.schedule.playback_delay {
      expect message is :repair(_) | :down(:packet(_, _))
    }

    match message {
      :down(:advert(_, _, _)) => _ = offers.add((from, to, stripe))
      :repair(numbers) => for number in numbers {
        key = (from, stripe, number)
        expect sent.micros() % 200_000 == 0 and offers.has((to, from, stripe))
        expect latency < sent - 100ms * number <= plan.schedule.playback_delay
        expect (first_copies.get(key)?.0 else 1h) > sent
        expect sent - (last_asked.get(key) else -1h) > latency * 2
        if 100ms * number < (plan.classrooms[from - 1].late_arrival else 0s) {
          expect first_heard[key] <= sent
        }

        last_asked[key] = sent
        _ = first_heard.get_or_insert((to, stripe, number), delivery.at)
        requests.add((to, from, stripe, number, delivery.at))
      }
      :down(:packet(number, route)) => {
        (held_since, came_by) = if from == institute_id {
          (100ms * number, Route.live)
        } else {
          expect stripe == plan.classrooms[from - 1].stripe
          first_copies[(from, stripe, number)]
        }

        if route == :resent {
          expect requests.has((from, to, stripe, number, sent))
          expect held_since <= sent <= 100ms * number + plan.schedule.playback_delay
          spent.increment((from, stripe, sent.micros().ceil_div(200_000)))
        } else {
          expect sent == held_since and (route == :live) == (came_by == :live)
        }

        _ = first_copies.get_or_insert((to, stripe, number), (delivery.at, route))
      }
      else => {}
    }
  })

  expect spent.values().all(count => count <= allowance)
  expect spent.values().sum() <= total_resent(ended)
  if is_all_delivered { expect spent.values().sum() == total_resent(ended) }
}
