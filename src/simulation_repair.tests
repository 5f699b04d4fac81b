// Whole runs in which lost packets are sent again.
import ./lectures { Allowance, Millis, School, Storm, calm_plan, repairing_plan, slow_plan }
import ./network { Conditions }
import ./plan { Departure, Manner, Plan }
import ./protocol { Envelope, NodeId, Route, institute_id }
import ./runs { could_connect, run_watched, total_resent, traffic }
import ./schedule { PacketNumber, Stripe }
import ./simulation { run }

test "with no allowance, a run is the one without repair" (school: School, storm: Storm) {
  plan = repairing_plan(school, storm, 1)
  expect traffic(Plan { ..plan, repair: 0 }) == traffic(Plan { ..plan, repair: none })
}

test "in settled trees that lose nothing, nothing is resent" (
  school: School,
  longest: Millis,
  is_always_slowest: Bool,
  allowance: Allowance,
) {
  var plan = slow_plan(school, longest * 1ms)
  plan.lead_in = 6s + longest * 60ms
  plan.schedule.packets = 30
  plan.schedule.playback_delay += 1s
  plan.repair = allowance
  if is_always_slowest { plan.conditions.min_latency = plan.conditions.max_latency }
  expect total_resent(run(plan)) == 0
}

test "orphans that reattach with time to spare get back what a crash cost them" (seed: u64) {
  var plan = calm_plan(School { stripes: 1, feeds: 1, capacities: [5, 2, 0, 0], seed }, 4)
  plan.classrooms[0].departure = Departure { at: 1s, manner: :crash }
  plan.schedule.playback_delay = 3s
  plan.repair = 5
  ended = run(plan)
  for id in 2..=4 {
    expect ended.center(id).playback.fates[0].all(fate => fate.is_played())
  }
}

test "with time and allowance to spare, a departure at any moment costs no packet" (
  school: School,
  pick: u8,
  when: u8,
  manner: Manner,
) {
  var plan = calm_plan(school, 2)
  plan.schedule.playback_delay = 10s
  plan.repair = 100
  plan.classrooms[Int(pick) % plan.classrooms.size].departure = Departure {
    at: 1999ms - 7ms * Int(when),
    manner,
  }

  ended = run(plan)

  // The departure may leave a stripe short of places, so this is about those that get one.
  for stripe in 0..school.stripes {
    expect ended.connected(stripe).size == could_connect(plan, stripe)
    for id in ended.connected(stripe) {
      expect ended.center(id).playback.fates[stripe].all(fate => fate.is_played())
    }
  }
}

test "asking goes on at the same beats until the last deadline, when the trees are frozen" {
  // Center 1 crashes, and its child would notice at 1.85s. The last packet is due by then.
  (delay, last_beat) = each((949ms, 1650ms), (950ms, 1850ms))
  var plan = calm_plan(School { stripes: 1, feeds: 1, capacities: [1, 0], seed: 1 }, 1)
  plan.lead_in = 950ms
  plan.schedule.playback_delay = delay
  plan.conditions = Conditions { min_latency: 10ms, max_latency: 10ms, loss: 0.0 }
  plan.classrooms[0].departure = Departure { at: 900ms, manner: :crash }
  plan.repair = 1
  ended = run(plan)
  expect ended.center(2).uplinks[0].parent() == 1
  expect ended.center(2).requesters[0].recent.map(request => (request.at, request.numbers))
    == [(last_beat, [9])]
}

// With just one latency, the time at which a message arrives tells when it was sent.
test "in a storm, each request and each resent packet keeps the rules" (
  school: School,
  storm: Storm,
  allowance: Allowance,
  is_all_delivered: Bool,
) {
  var plan = repairing_plan(school, storm, allowance)
  latency = 1ms + 500us * Int(storm.latency)
  plan.conditions = Conditions { ..plan.conditions, min_latency: latency, max_latency: latency }
  if is_all_delivered {
    plan.conditions.loss = 0.0
    for edit room in plan.classrooms { room.departure = none }
  }

  var first_copies = Map<(NodeId, Stripe, PacketNumber), (Duration, Route)>()
  var last_asked = Map<(NodeId, Stripe, PacketNumber), Duration>()
  var first_heard = Map<(NodeId, Stripe, PacketNumber), Duration>()
  var requests = Set<(NodeId, NodeId, Stripe, PacketNumber, Duration)>()
  var offers = Set<(NodeId, NodeId, Stripe)>()
  var spent = Map<(NodeId, Stripe, Int), Int>()
  ended = run_watched(plan, delivery => {
    Envelope { from, to, stripe, message } = delivery.envelope
    sent = delivery.at - latency
    if delivery.at > 3900ms + plan.schedule.playback_delay {
      expect message is :repair(_) | :down(:packet(_, _))
    }

    match message {
      :down(:advert(_, _, _)) => _ = offers.add((from, to, stripe))
      :repair(numbers) => for number in numbers {
        key = (from, stripe, number)
        expect sent.micros() % 200_000 == 0 and offers.has((to, from, stripe))
        expect latency < sent - 100ms * number <= plan.schedule.playback_delay
        expect (first_copies.get(key)?.0 else 1h) > sent
        expect sent - (last_asked.get(key) else -1h) > latency * 2
        if 100ms * number < (plan.classrooms[from - 1].late_arrival else 0s) {
          expect first_heard[key] <= sent
        }

        last_asked[key] = sent
        _ = first_heard.get_or_insert((to, stripe, number), delivery.at)
        requests.add((to, from, stripe, number, delivery.at))
      }
      :down(:packet(number, route)) => {
        (held_since, came_by) = if from == institute_id {
          (100ms * number, Route.live)
        } else {
          expect stripe == plan.classrooms[from - 1].stripe
          first_copies[(from, stripe, number)]
        }

        if route == :resent {
          expect requests.has((from, to, stripe, number, sent))
          expect held_since <= sent <= 100ms * number + plan.schedule.playback_delay
          spent.increment((from, stripe, sent.micros().ceil_div(200_000)))
        } else {
          expect sent == held_since and (route == :live) == (came_by == :live)
        }

        _ = first_copies.get_or_insert((to, stripe, number), (delivery.at, route))
      }
      else => {}
    }
  })

  expect spent.values().all(count => count <= allowance)
  expect spent.values().sum() <= total_resent(ended)
  if is_all_delivered { expect spent.values().sum() == total_resent(ended) }
}

// The test above has just one latency, so all of a beat's requests arrive together. Here they're
// spread over the beat, with a packet sent among them, and they ask for more than the allowance.
test "the institute's allowance lasts a whole beat, however its requests are spread" (seed: u64) {
  var plan = calm_plan(School { stripes: 1, feeds: 1, capacities: [0, 0, 0, 0, 0, 0], seed }, 30)
  plan.feeds = 6
  plan.conditions = Conditions { min_latency: 10ms, max_latency: 150ms, loss: 20.0 }
  plan.repair = 1

  // A center waits a round trip before it asks again, so a resent packet answers its latest
  // request.
  var asked_at = Map<(NodeId, PacketNumber), Duration>()
  var resent_by_beat = Map<Int, Int>()
  _ = run_watched(plan, delivery => {
    Envelope { from, to, message, .. } = delivery.envelope
    if message is :repair(numbers) {
      for number in numbers { asked_at[(from, number)] = delivery.at }
    } else if message is :down(:packet(number, :resent)) {
      resent_by_beat.increment(asked_at[(to, number)].micros().ceil_div(200_000))
    }
  })

  expect resent_by_beat.values().max() == 1
}
