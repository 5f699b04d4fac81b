// The plans that the tests of the simulation and the report run, and the types that they're
// generated from.
import ./network { Conditions }
import ./plan { Departure, Manner, Plan, enroll }
import ./protocol { NodeId }
import ./schedule { Schedule }

// ## Networks that lose nothing

pub type Stripes = Int where 1 <= it <= 4
pub type Feeds = Int where 1 <= it <= 3
pub type Capacity = Int where 0 <= it <= 6
pub type Capacities = List<Capacity> where 1 <= it.size <= 16

pub data School {
  stripes: Stripes,
  feeds: Feeds,
  capacities: Capacities,
  seed: u64,
  trust: List<Bool> = [],  // for center 1, 2 and so on; any others aren't trusted
}

// A lecture on a network that loses nothing, with time for the trees to form before it starts.
pub fn calm_plan(school: School, seconds: Size) -> Plan {
  var classrooms = enroll(school.capacities.map(capacity => Size(capacity)), school.stripes)
  for at, is_trusted in school.trust.first_items(classrooms.size) {
    classrooms[at].is_trusted = is_trusted
  }

  Plan {
    schedule: Schedule { stripes: school.stripes, packets: seconds * 10, playback_delay: 1s },
    feeds: school.feeds,
    classrooms,
    lead_in: 6s,
    conditions: Conditions { min_latency: 5ms, max_latency: 50ms, loss: 0.0 },
    seed: school.seed,
  }
}

// A lecture of 100ms, with no time for its one tree to form first.
pub fn one_packet_plan(capacities: Capacities, latency: Duration) -> Plan {
  Plan {
    ..calm_plan(School { stripes: 1, feeds: 1, capacities, seed: 1 }, 1),
    schedule: Schedule { stripes: 1, packets: 1, playback_delay: 1s },
    lead_in: 0s,
    conditions: Conditions { min_latency: latency, max_latency: latency, loss: 0.0 },
  }
}

pub type Millis = Int where 2 <= it <= 2000

// Like a calm plan, but a message can take much longer than a beat, or hardly any time.
pub fn slow_plan(school: School, longest: Duration) -> Plan {
  var plan = calm_plan(school, 60)
  plan.lead_in = 60s
  plan.schedule.playback_delay = longest * school.capacities.size
  plan.conditions = Conditions { min_latency: 1ms, max_latency: longest, loss: 0.0 }
  plan
}

// ## Arrivals

// Some centers arrive when the trees are quiet. The lecture begins as they arrive, and lasts until
// the trees are quiet again.
pub fn arrival_plan(school: School, newcomers: [NodeId], longest: Duration) -> Plan {
  var plan = slow_plan(school, longest)
  plan.lead_in = 6s + longest * 60
  plan.schedule.packets = (3s + longest * 30).ms() / 100
  for id in newcomers { plan.classrooms[id - 1].late_arrival = 0s }
  plan
}

// One stripe with one feed. Its tree has time to become quiet before the lecture, and again during
// it.
pub fn one_stripe_plan(capacities: [Size], longest: Duration, seed: u64) -> Plan {
  Plan {
    schedule: Schedule { stripes: 1, packets: (3s + longest * 40).ms() / 100, playback_delay: 1m },
    feeds: 1,
    classrooms: enroll(capacities, 1),
    lead_in: 3s + longest * 30,
    conditions: Conditions { min_latency: 1ms, max_latency: longest, loss: 0.0 },
    seed,
  }
}

pub type RelayCapacity = Int where 1 <= it <= 3
pub data Volunteer { capacity: RelayCapacity, is_trusted: Bool }

// One stripe, which is quiet until the newcomers arrive at 0s. It has three watchers too many even
// with them, so a classroom that loses hold of its place is unlikely to find another.
pub fn crowded_plan(
  newcomers: [Volunteer],
  residents: [Volunteer],
  longest: Duration,
  seed: u64,
) -> Plan {
  relays = newcomers + residents
  watchers = List.filled(relays.sum(relay => relay.capacity - 1) + 4, Size(0))
  var plan = one_stripe_plan(relays.map(relay => Size(relay.capacity)) + watchers, longest, seed)
  for at, relay in relays { plan.classrooms[at].is_trusted = relay.is_trusted }
  for at in 0..newcomers.size { plan.classrooms[at].late_arrival = 0s }
  plan
}

// ## Storms

pub type Loss = Int where 0 <= it <= 60
pub type Mishap = arrives_late | departs(Manner)
pub data Storm { loss: Loss, latency: u8, delay: u8, mishaps: List<(u8, u8, Mishap)> }

// The trees are still forming as the lecture starts, on a slow network that loses messages.
pub fn stormy_plan(school: School, storm: Storm) -> Plan {
  var plan = calm_plan(school, 4)
  plan.lead_in = 0s
  plan.schedule.playback_delay = 2ms * Int(storm.delay)
  plan.conditions = Conditions {
    min_latency: 1ms,
    max_latency: 1ms + 2ms * Int(storm.latency),
    loss: F64(storm.loss),
  }

  for (pick, when, mishap) in storm.mishaps {
    edit room = plan.classrooms[Int(pick) % school.capacities.size]
    match mishap {
      :arrives_late => room.late_arrival = 15ms * Int(when)
      :departs(manner) => room.departure = Departure { at: 15ms * Int(when), manner }
    }
  }

  plan
}

pub type Allowance = Int where 1 <= it <= 5

// A storm in which packets are resent, and there's time for some of them to be played.
pub fn repairing_plan(school: School, storm: Storm, allowance: Allowance) -> Plan {
  var plan = stormy_plan(school, storm)
  plan.schedule.playback_delay = 300ms + 8ms * Int(storm.delay)
  plan.repair = allowance
  plan
}
