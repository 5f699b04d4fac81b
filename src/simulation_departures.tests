// Whole runs in which centers crash or leave.
import ./lectures { School, calm_plan, slow_plan }
import ./network { Conditions }
import ./plan { Departure, Manner }
import ./playback { Fate }
import ./runs { could_connect, run_watched }
import ./simulation { run }

type SlowMillis = Int where 100 <= it <= 2000

test "one departure interrupts only the stripe that it relayed" (
  school: School,
  pick: u8,
  manner: Manner,
) {
  var plan = calm_plan(school, 5)
  before = run(calm_plan(school, 1))
  gone = 1 + Int(pick) % plan.classrooms.size
  plan.classrooms[gone - 1].departure = Departure { at: 730ms, manner }
  if each(false, true) { plan.repair = 2 }
  ended = run(plan)

  for stripe in 0..school.stripes {
    expect ended.connected(stripe).size == could_connect(plan, stripe)
    for id in ended.connected(stripe) {
      expect ended.center(id).playback.fates[stripe][49] == :played
    }

    if stripe == plan.classrooms[gone - 1].stripe { continue }
    for id in before.connected(stripe).filter(id => id != gone) {
      expect ended.center(id).playback.fates[stripe] == List.filled(50, Fate.played)
    }
  }
}

test "on a slow network too, one departure interrupts only the stripe that it relayed" (
  school: School,
  longest: SlowMillis,
  pick: u8,
  when: u8,
  manner: Manner,
) {
  var plan = slow_plan(school, longest * 1ms)
  before = run(plan)
  gone = 1 + Int(pick) % plan.classrooms.size
  plan.classrooms[gone - 1].departure = Departure { at: 10ms * Int(when), manner }
  ended = run(plan)

  for stripe in 0..school.stripes {
    expect ended.connected(stripe).size == could_connect(plan, stripe)
    if stripe == plan.classrooms[gone - 1].stripe { continue }
    for id in before.connected(stripe).filter(id => id != gone) {
      expect ended.center(id).playback.fates[stripe] == List.filled(600, Fate.played)
    }
  }
}

test "on a slow network, nobody gives up on a neighbor that's still there" (seed: u64) {
  school = School { stripes: 2, feeds: 1, capacities: [3, 3, 2, 2, 0], seed }
  for center in run(slow_plan(school, 2s)).centers {
    expect center.playback.fates == List.filled(2, List.filled(600, Fate.played))
  }
}

test "a crash is noticed after 800ms of silence plus twice the longest latency" {
  // The parent's last advert is sent at 0s, and the child looks at its timer once each beat.
  (latency, noticed) = each((50ms, 1s), (300ms, 1.8s), (1s, 4s))
  var plan = calm_plan(School { stripes: 1, feeds: 1, capacities: [1, 0], seed: 1 }, 6)
  plan.lead_in = 20s
  plan.conditions = Conditions { min_latency: latency, max_latency: latency, loss: 0.0 }
  plan.classrooms[0].departure = Departure { at: 1ms, manner: :crash }

  var asks = List<Duration>()
  _ = run_watched(plan, delivery => {
    if delivery.at > 0s and delivery.envelope.message is :up(:ask(_, _)) { asks.push(delivery.at) }
  })

  expect asks.first() == noticed + latency
}

test "the trees mend after many departures close together" (
  school: School,
  departures: List<(u8, u8, Manner)>,
) {
  var plan = calm_plan(school, 10)
  for (pick, when, manner) in departures {
    at = Int(pick) % plan.classrooms.size
    plan.classrooms[at].departure = Departure { at: 5ms * Int(when), manner }
  }

  ended = run(plan)
  for stripe in 0..school.stripes {
    expect ended.connected(stripe).size == could_connect(plan, stripe)
  }
}

test "a goodbye costs the orphans less than a crash does" {
  manner = each(Manner.all)
  var plan = calm_plan(School { stripes: 1, feeds: 1, capacities: [5, 2, 0, 0], seed: 1 }, 4)
  plan.classrooms[0].departure = Departure { at: 1s, manner }
  ended = run(plan)
  expect ended.connected(0) == [2, 3, 4]
  for id in 2..=4 {
    missed = ended.center(id).playback.fates[0].count(fate => fate != :played)
    expect if manner == :leave { 1 <= missed <= 5 } else { 8 <= missed <= 15 }
  }
}
