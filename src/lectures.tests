// Generated lectures, for the tests of the simulation and the report.
import ./network { Conditions }
import ./plan { Departure, Manner, Plan, enroll }
import ./schedule { Schedule }

pub type Stripes = Int where 1 <= it <= 4
pub type Feeds = Int where 1 <= it <= 3
pub type Capacity = Int where 0 <= it <= 6
pub type Capacities = List<Capacity> where 1 <= it.size <= 16

pub data School {
  stripes: Stripes,
  feeds: Feeds,
  capacities: Capacities,
  seed: u64,
  trust: List<Bool> = [],  // for center 1, 2 and so on; any others aren't trusted
}

// A lecture on a network that loses nothing, with time for the trees to form before it starts.
pub fn calm_plan(school: School, seconds: Size) -> Plan {
  var classrooms = enroll(school.capacities.map(capacity => Size(capacity)), school.stripes)
  for at, is_trusted in school.trust.first_items(classrooms.size) {
    classrooms[at].is_trusted = is_trusted
  }

  Plan {
    schedule: Schedule { stripes: school.stripes, packets: seconds * 10, playback_delay: 1s },
    feeds: school.feeds,
    classrooms,
    lead_in: 6s,
    conditions: Conditions { min_latency: 5ms, max_latency: 50ms, loss: 0.0 },
    seed: school.seed,
  }
}

pub type Loss = Int where 0 <= it <= 60
pub type Mishap = arrives_late | departs(Manner)
pub data Storm { loss: Loss, latency: u8, delay: u8, mishaps: List<(u8, u8, Mishap)> }

// The trees are still forming as the lecture starts, on a slow network that loses messages.
pub fn stormy_plan(school: School, storm: Storm) -> Plan {
  var plan = calm_plan(school, 4)
  plan.lead_in = 0s
  plan.schedule.playback_delay = 2ms * Int(storm.delay)
  plan.conditions = Conditions {
    min_latency: 1ms,
    max_latency: 1ms + 2ms * Int(storm.latency),
    loss: F64(storm.loss),
  }

  for (pick, when, mishap) in storm.mishaps {
    edit room = plan.classrooms[Int(pick) % school.capacities.size]
    match mishap {
      :arrives_late => room.late_arrival = 15ms * Int(when)
      :departs(manner) => room.departure = Departure { at: 15ms * Int(when), manner }
    }
  }

  plan
}

pub type Allowance = Int where 1 <= it <= 5

// A storm in which packets are resent, and there's time for some of them to be played.
pub fn repairing_plan(school: School, storm: Storm, allowance: Allowance) -> Plan {
  var plan = stormy_plan(school, storm)
  plan.schedule.playback_delay = 300ms + 8ms * Int(storm.delay)
  plan.repair = allowance
  plan
}
