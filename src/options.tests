import ./plan { Classroom }

test "each option reaches its own part of the plan" {
  chosen = Options {
    centers: Whole { value: 5 },
    stripes: Whole { value: 2 },
    capacity: Capacities { pattern: [4, 0] },
    feeds: 3,
    length: 2001ms,
    delay: 700ms,
    lead_in: 9s,
    min_latency: 3ms,
    max_latency: 80ms,
    loss: 1.5,
    repair: 7,
    trust: [4, 3, 4],
    arrive: [(2, 1s), (5, 500ms)],
    crash: [(5, 500ms)],
    leave: [(3, 2s)],
    seed: 42,
  }

  expect chosen.plan() == Plan {
    schedule: Schedule { stripes: 2, packets: 21, playback_delay: 700ms },
    feeds: 3,
    classrooms: [
      Classroom { capacity: 4, stripe: 0 },
      Classroom { capacity: 0, stripe: 1, late_arrival: 1s },
      Classroom {
        capacity: 4,
        stripe: 1,
        is_trusted: true,
        departure: Departure { at: 2s, manner: :leave },
      },
      Classroom { capacity: 0, stripe: 1, is_trusted: true },
      Classroom {
        capacity: 4,
        stripe: 0,
        late_arrival: 500ms,
        departure: Departure { at: 500ms, manner: :crash },
      },
    ],
    lead_in: 9s,
    conditions: Conditions { min_latency: 3ms, max_latency: 80ms, loss: 1.5 },
    seed: 42,
    repair: 7,
  }
}

test "a run that's exactly at a limit is allowed" {
  (centers, stripes, length) = each((125_000, 4, 100ms), (2500, 4, 10_000s), (1, 1, 24h))
  chosen = Options {
    centers: Whole { value: centers },
    stripes: Whole { value: stripes },
    length,
    lead_in: 24h,
    delay: 60s,
    repair: 0,
    trust: [],
    arrive: [],
    crash: [],
    leave: [],
  }

  expect chosen.plan().classrooms.size == centers
}
