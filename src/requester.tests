import ./nodes { timing }
import ./schedule { Schedule }

// A lecture of ten packets, of which these have come.
fn holding(numbers: [PacketNumber]) -> Playback {
  var playback = Playback.new(Schedule { stripes: 1, packets: 10, playback_delay: 1s })
  for number in numbers { _ = playback.receive(0, number, :live, sent_at(number)) }
  playback
}

test "a packet is overdue once it's older than the longest latency times the depth" {
  (depth, limit) = each((1, 350ms), (2, 400ms), (7, 650ms))
  var requester = Requester.new(0, 0s)
  expect requester.request(holding([0, 1, 2]), depth, timing, limit).is_empty()
  expect requester.request(holding([0, 1, 2]), depth, timing, limit + 1us) == [3]
}

test "a packet is asked for up to its deadline, if the lecture has it" {
  (now, expected) = each((1.7s, 7), (1.7s + 1us, 9))
  var requester = Requester.new(0, 0s)
  numbers = requester.request(holding([8]), 1, timing, now)
  expect numbers.first() == expected and numbers.last() == 9 and not numbers.has(8)
}

test "nothing is asked for before the lecture, or after its last deadline" {
  var requester = Requester.new(0, 0s)
  expect requester.request(holding([]), 1, timing, each(-24h, 0s, 1.9s + 1us, 24h)).is_empty()
}

test "a packet isn't asked for again until more than a round trip has passed" {
  var requester = Requester.new(0, 0s)
  expect requester.request(holding([1]), 1, timing, 300ms) == [0, 2]
  expect requester.request(holding([1]), 1, timing, 400ms) == [3]
  expect requester.request(holding([1]), 1, timing, 400ms + 1us) == [0, 2]
}

test "a latecomer asks for an earlier packet only once a child has" {
  var requester = Requester.new(0, 300ms)
  expect requester.request(holding([]), 1, timing, 400ms) == [3]
  requester.hear_child([1, 3, 9])
  expect requester.request(holding([]), 1, timing, 600ms) == [1, 3, 4, 5]
  expect requester.request(holding([3, 4, 5, 6]), 1, timing, 800ms) == [1, 7]
}
