import ./plan { Departure }

// Two stripes of six packets. Packet 1 is late in the first stripe, and packet 4 is late in the
// first and missing in the second.
fn patchy() -> Playback {
  var playback = Playback.new(Schedule { stripes: 2, packets: 6, playback_delay: 100ms })
  for number in 0..6 {
    _ = playback.receive(0, number, :live, if number is 1 | 4 { 1h } else { 0s })
    if number != 4 { _ = playback.receive(1, number, :live, 0s) }
  }

  playback
}

const stayed = Classroom { capacity: 0, stripe: 0 }

test "a late packet counts as late, and not as played" {
  expect Tally.of(stayed, patchy())
    == Tally { in_time: [2, 1, 2, 2, 0, 2], late: 2, missing: 1, repaired: 0, gaps: [0, 1] }
}

test "a packet counts if the classroom was there from its sending until after its deadline" {
  room = Classroom {
    ..stayed,
    late_arrival: 100ms,
    departure: Departure { at: 500ms, manner: :leave },
  }

  expect Tally.of(room, patchy())
    == Tally { in_time: [1, 2, 2], late: 1, missing: 0, repaired: 0, gaps: [0] }
}

test "a resent packet counts as repaired if it was attended and played" {
  var playback = Playback.new(Schedule { stripes: 1, packets: 3, playback_delay: 100ms })
  for number, now in [0s, 200ms, 1h] { _ = playback.receive(0, number, :resent, now) }
  expect Tally.of(Classroom { ..stayed, late_arrival: 100ms }, playback)
    == Tally { in_time: [1, 0], late: 1, missing: 0, repaired: 1, gaps: [0] }
}

test "a stretch of the lecture is as bad as the worst packet that was attended" {
  expect fewest_played(stayed, patchy(), 0, 3) == 1
  expect fewest_played(stayed, patchy(), 3, 6) == 0

  latecomer = Classroom { ..stayed, late_arrival: 101ms }
  expect fewest_played(latecomer, patchy(), 0, 3) == 2
  expect fewest_played(latecomer, patchy(), 0, 2) is none
}
