// Whole runs in which centers arrive late, and displace others.
import ./lectures {
  Capacities, Capacity, Millis, School, Volunteer, arrival_plan, calm_plan, crowded_plan,
  one_stripe_plan,
}
import ./network { Conditions, Delivery }
import ./plan { Departure, Plan }
import ./playback { Fate }
import ./protocol { NodeId, beat, institute_id }
import ./runs { run_without, traffic }
import ./schedule { Schedule, Stripe }
import ./simulation { run }

type Watchers = Int where 0 <= it <= 8
type Residents = List<Volunteer> where it.size <= 3
type Newcomers = List<Volunteer> where 2 <= it.size <= 8

// Each center and stripe that was connected as the lecture began, but ends up disconnected or
// doesn't play the last packet. If `lost` is given, that message never arrives.
fn gone_dark(plan: Plan, lost: Delivery? = none) -> List<(NodeId, Stripe)> {
  // The trees freeze when a lecture ends, so one of no packets shows them as they are at the start.
  before = run(Plan { ..plan, schedule: Schedule { ..plan.schedule, packets: 0 } })
  ended = if lost is some(message) { run_without(plan, message) } else { run(plan) }

  var dark = List<(NodeId, Stripe)>()
  for stripe in 0..plan.schedule.stripes {
    connected = ended.connected(stripe)
    for id in before.connected(stripe) {
      has_played = ended.center(id).playback.fates[stripe].last() == Fate.played
      if not (connected.has(id) and has_played) { dark.push((id, stripe)) }
    }
  }

  dark
}

// ## One arrival

test "a strong latecomer displaces a weak relay, which then hangs under it" (seed: u64) {
  var plan = calm_plan(School { stripes: 1, feeds: 1, capacities: [2, 0, 0, 3], seed }, 2)
  plan.classrooms[3].late_arrival = 1s
  ended = run(plan)
  expect ended.children(institute_id, 0) == [4]
  expect ended.children(4, 0) == [1]
  expect ended.children(1, 0) == [2, 3]
  expect ended.center(4).playback.fates[0][..10] == List.filled(10, Fate.missing)
  for center in ended.centers { expect center.playback.fates[0][19] == :played }
}

test "whoever had a stripe has it again after one center arrives" (
  school: School,
  watchers: Watchers,
  pick: u8,
  longest: Millis,
) {
  // The extra watchers make it likely that some are waiting for a place.
  relays = school.capacities.first_items(8)
  crowded = School { ..school, capacities: relays + List.filled(watchers, Capacity(0)) }
  expect gone_dark(arrival_plan(crowded, [1 + Int(pick) % relays.size], longest * 1ms)).is_empty()
}

// Messages overtake each other in only a few runs, so this tries many seeds on the smallest trees.
test "a displaced watcher or relay keeps its stripe, in whatever order the messages arrive" {
  capacities: Capacities = each([1, 0, 0, 0], [2, 1, 0, 0, 0, 0], [1, 2, 0, 0, 0, 0])
  longest = each(5ms, 300ms, 2s)
  for seed in 1..=100 {
    school = School { stripes: 1, feeds: 1, capacities, seed: u64(seed) }
    expect gone_dark(arrival_plan(school, [1], longest)).is_empty()
  }
}

test "a trusted latecomer that can feed nobody costs nobody a stripe" (seed: u64) {
  capacities: Capacities = each([0, 0], [0, 1, 0], [0, 2, 0])
  school = School { stripes: 1, feeds: 1, capacities, seed, trust: [true] }
  expect gone_dark(arrival_plan(school, [1], 50ms)).is_empty()
}

test "a place that's kept for a center that has crashed goes to one that was waiting" (seed: u64) {
  var plan = calm_plan(School { stripes: 1, feeds: 1, capacities: [1, 0, 0], seed }, 3)
  plan.conditions = Conditions { min_latency: 3ms, max_latency: 5ms, loss: 0.0 }
  plan.classrooms[0].late_arrival = 1s
  plan.classrooms[1].departure = Departure { at: 1s, manner: :crash }
  plan.classrooms[2].late_arrival = 0s

  // The place is kept from about 1.01s, and lapses at the first beat that's 900ms after that.
  expect run(plan).center(3).playback.fates[0]
    == List.filled(21, Fate.missing) + List.filled(9, Fate.played)
}

// ## Several arrivals

test "a displaced watcher keeps its stripe when a stronger newcomer takes its kept place" {
  longest = each(5ms, 300ms, 2s)
  for seed in 1..=100 {
    school = School { stripes: 1, feeds: 1, capacities: [1, 1, 0, 0, 0, 0], seed: u64(seed) }
    expect gone_dark(arrival_plan(school, [1, 2], longest)).is_empty()
  }
}

test "whoever had a stripe has it again after several relays arrive" (
  newcomers: Newcomers,
  residents: Residents,
  longest: Millis,
  seed: u64,
) {
  var plan = crowded_plan(newcomers, residents, longest * 1ms, seed)
  gap = each(0ms, 70ms, longest * 1ms)
  for at in 0..newcomers.size { plan.classrooms[at].late_arrival = gap * at }
  expect gone_dark(plan).is_empty()
}

test "a classroom keeps its stripe however the messages of a few unequal newcomers cross" {
  newcomers = [1, 1, 1, 2, 3].map(capacity => Volunteer { capacity, is_trusted: false })
  longest = each(60ms, 400ms)
  for seed in 1..=100 {
    expect gone_dark(crowded_plan(newcomers, [], longest, u64(seed))).is_empty()
  }
}

// This is the longest wait for so few: each newcomer displaces the one before, and they get their
// places back one round trip apart, with the classroom last.
test "a classroom waits out as many as eleven newcomers that displace each other in turn" {
  count = each(2, 5, 11)
  capacities = List.filled_by(count, at => Size(at + 1)) + List.filled(60, Size(0))
  var plan = one_stripe_plan(capacities, 1s, 1)
  plan.conditions.min_latency = 1s
  for at in 0..count { plan.classrooms[at].late_arrival = beat * at }
  expect gone_dark(plan).is_empty()
}

// ## One arrival, and one lost message

test "after one arrival, a watcher or a relay gets its stripe back whichever message is lost" {
  set_time_limit(120s)
  residents = List.filled(each(0, 1), Volunteer { capacity: 1, is_trusted: false })
  longest = each(5ms, 60ms, 250ms)
  plan = crowded_plan([Volunteer { capacity: 1, is_trusted: true }], residents, longest, 1)
  unsettled = traffic(plan).filter(delivery => 0s <= delivery.at <= beat * 2 + longest * 4)
  expect unsettled.filter(lost => not gone_dark(plan, lost).is_empty()) == []
}

test "no lost message to, from or about a newcomer costs anyone a stripe" (
  newcomer: Volunteer,
  residents: Residents,
  latency: u8,
  seed: u64,
) {
  set_time_limit(120s)
  plan = crowded_plan([newcomer], residents, 1ms + 2ms * Int(latency), seed)
  about_newcomer = traffic(plan).filter(delivery => match delivery.envelope.message {
    :down(:packet(_, _)) => false
    :down(:displace(_, by, _)) => by == 1
    else => delivery.envelope.from == 1 or delivery.envelope.to == 1
  })

  expect about_newcomer.first_items(16).filter(lost => not gone_dark(plan, lost).is_empty()) == []
}
