// How the trees form, when they freeze and what runs down them. The other simulation_*.tests files
// each have one more subject. Their plans are in lectures.tests, and their helpers in runs.tests.
import ./lectures { School, Storm, calm_plan, one_packet_plan, stormy_plan }
import ./network { Conditions }
import ./plan { Departure, enroll }
import ./playback { Fate }
import ./protocol { Message, watcher }
import ./runs { could_connect, run_watched, traffic }
import ./schedule { Schedule }

// ## Forming the trees

test "every place is used, and each connected center plays its whole stripe" (school: School) {
  plan = calm_plan(school, 1)
  ended = run(plan)
  for stripe in 0..school.stripes {
    connected = ended.connected(stripe)
    expect connected.size == could_connect(plan, stripe)
    for at, center in ended.centers {
      expected = if connected.has(at + 1) { Fate.played } else { :missing }
      expect center.playback.fates[stripe] == List.filled(10, expected)
    }
  }
}

test "a crowd fills trees that have no place to spare" {
  school = School { stripes: 3, feeds: 1, capacities: [3], seed: each(1, 2) }
  plan = Plan { ..calm_plan(school, 1), classrooms: enroll(List.filled(120, 3), 3) }
  ended = run(plan)
  for stripe in 0..3 { expect ended.connected(stripe).size == 120 }
}

test "the strongest relay ends up nearest the institute" (seed: u64) {
  ended = run(calm_plan(School { stripes: 1, feeds: 1, capacities: [0, 1, 0, 5, 2], seed }, 1))
  expect ended.children(institute_id, 0) == [4]
}

// ## Freezing the trees

test "the trees are as they were when the lecture ended, and not at its last packet" {
  // The center asks as the only packet is sent, and has its answer two latencies later.
  (latency, is_in_time) = each((20ms, true), (50ms, true), (51ms, false))
  expect run(one_packet_plan([0], latency)).connected(0).has(1) == is_in_time
}

test "a link that only the parent believes in isn't in the tree" {
  // The institute gives the place at 60ms, but its advert is still on the way at the end.
  ended = run(one_packet_plan([0], 60ms))
  expect ended.institute.relays[0].children.map(child => child.id) == [1]
  expect ended.children(institute_id, 0).is_empty()
}

test "a link that only the child believes in isn't in the tree" {
  // Center 2 displaces center 1 at 60ms, and neither has heard by the end.
  var plan = one_packet_plan([0, 1], 60ms)
  plan.lead_in = 1s
  plan.classrooms[1].late_arrival = 0s
  ended = run(plan)
  expect ended.center(1).uplinks[0].parent() == institute_id
  expect ended.children(institute_id, 0).is_empty()
}

test "a center that crashes after the last packet is still out of the tree" {
  var plan = one_packet_plan([0], 10ms)
  plan.classrooms[0].departure = Departure { at: 99ms, manner: :crash }
  expect run(plan).connected(0).is_empty()
}

test "the trees are tended at each beat before they freeze, and a message counts up to then" {
  // The lecture ends at 1s, its last packet is sent at 900ms, and each beat's advert takes 10ms.
  (allowance, delay, last_advert) = each(
    (0, 5s, 810ms),
    (1, 0s, 810ms),
    (1, 109ms, 810ms),
    (1, 110ms, 1010ms),
    (1, 1100ms, 1810ms),
    (1, 1109ms, 1810ms),
    (1, 1110ms, 2010ms),
  )
  var plan = one_packet_plan([0], 10ms)
  plan.schedule = Schedule { stripes: 1, packets: 10, playback_delay: delay }
  plan.repair = Size(allowance)
  adverts = traffic(plan).filter(delivery => delivery.envelope.message is :down(:advert(_, _, _)))
  expect adverts.last()?.at == last_advert
}

test "with repair, the trees don't freeze before the lecture ends" {
  // The only packet is due at once, and the center has its answer as the lecture ends.
  var plan = one_packet_plan([0], 50ms)
  plan.schedule.playback_delay = 0s
  plan.repair = 1
  expect run(plan).connected(0) == [1]
}

// ## Messages and packets

test "packets from too far down a chain are late" {
  plan = Plan {
    ..calm_plan(School { stripes: 1, feeds: 1, capacities: [1, 1, 1, 1], seed: 1 }, 1),
    schedule: Schedule { stripes: 1, packets: 10, playback_delay: 100ms },
    conditions: Conditions { min_latency: 50ms, max_latency: 50ms, loss: 0.0 },
  }

  ended = run(plan)
  expect ended.connected(0).map(id => ended.center(id).playback.fates[0])
    == [Fate.played, :played, :late, :late].map(fate => List.filled(10, fate))
}

test "each message of a tiny lecture arrives one latency after its cause" {
  var plan = one_packet_plan([0], 30ms)
  plan.schedule.packets = 4
  plan.classrooms[0].departure = Departure { at: 250ms, manner: :leave }

  var heard = List<(Duration, Message)>()
  _ = run_watched(plan, delivery => heard.push((delivery.at, delivery.envelope.message)))
  expect heard.sorted_by(((at, message)) => (at, "{message}")) == [
    (30ms, :up(:ask(1, watcher))),
    (60ms, :down(:advert(1, [0], none))),
    (130ms, :down(:packet(1, :live))),
    (230ms, :down(:advert(1, [0], none))),
    (230ms, :down(:packet(2, :live))),
    (230ms, :up(:report(1, none))),
    (280ms, :up(:leave(1))),
  ]
}

// This looks only at the messages, and works out for itself what should have been played.
test "in a storm, the traffic keeps the rules and agrees with what's played" (
  school: School,
  storm: Storm,
) {
  plan = stormy_plan(school, storm)
  var uploads = Map<(NodeId, Stripe, PacketNumber), Int>()
  var earliest = Map<(NodeId, Stripe, PacketNumber), Duration>()
  ended = run_watched(plan, delivery => {
    Envelope { from, to, stripe, message } = delivery.envelope
    if message is :down(:advert(_, ancestry, _)) {
      expect ancestry.last() == from and Set.of(ancestry).size == ancestry.size
    }

    if message is :down(:packet(number, _)) {
      // A packet leaves the institute on schedule, and leaves a relay as soon as it gets there.
      sent = if from == institute_id { 100ms * number } else { earliest[(from, stripe, number)] }
      expect plan.conditions.min_latency <= delivery.at - sent <= plan.conditions.max_latency

      uploads.increment((from, stripe, number))
      _ = earliest.get_or_insert((to, stripe, number), delivery.at)
    }
  })

  for (from, stripe, number), copies in uploads {
    if from == institute_id {
      expect copies <= school.feeds
    } else {
      expect copies <= school.capacities[from - 1]
      expect stripe == plan.classrooms[from - 1].stripe
      expect earliest.has((from, stripe, number))
    }
  }

  for id in 1..=school.capacities.size {
    for stripe, fates in ended.center(id).playback.fates {
      expect fates == List.filled_by(40, number => match earliest.get((id, stripe, number)) {
        none => Fate.missing
        some(at) => if at > 100ms * number + 2ms * Int(storm.delay) { :late } else { :played }
      })
    }
  }
}
