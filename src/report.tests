import ./network { Conditions }
import ./plan { Plan, enroll }
import ./schedule { Schedule }

expect average([4, 4, 4]) == "4.00"
expect average(List.filled(999, 4) + [3]) == "3.99"
expect average([0, 0, 1]) == "0.33"

test mark {
  4, 4   => "="
  3, 4   => "3"
  0, 4   => "0"
  10, 12 => "+"
  12, 12 => "="
}

// Stripe 1 has a place for everyone, but two hops take longer than the playback delay.
fn short_of_places() -> Plan {
  Plan {
    schedule: Schedule { stripes: 2, packets: 4, playback_delay: 75ms },
    feeds: 1,
    classrooms: enroll([2, 1, 0], 2),
    lead_in: 3s,
    conditions: Conditions { min_latency: 50ms, max_latency: 50ms, loss: 0.0 },
    seed: 1,
  }
}

test "the report shows each tree, who's left out, and what was late or missing" {
  expect describe(simulation.run(short_of_places())) == """
    Trees at the end of the lecture, as parent (children/capacity) -> children

    Stripe 1 reaches 3 of 3
      institute (1/1) -> 1
        1 (2/2) -> 2 3

    Stripe 2 reaches 2 of 3
      institute (1/1) -> 2
        2 (1/1) -> 1
      not connected: 3

    Stripes in time for playback, out of 2

    center  relays  fewest  average  late  missing  gaps in  timeline  note
         1       1       1     1.00     4        0  2        1111
         2       2       1     1.00     4        0  1        1111
         3       2       0     0.00     4        4  1 2      0000

    Each timeline mark is 100ms, and shows the fewest stripes in time.
    = is all of them, + is more than 9, and . is away.

    """
}
