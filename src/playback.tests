const three_stripes = Schedule { stripes: 3, packets: 10, playback_delay: 1s }

test "a packet is played up to its deadline, and is late after it" {
  var playback = Playback.new(three_stripes)
  expect playback.receive(0, 5, :live, 1.5s)
  expect playback.receive(1, 5, :live, 1.5s + 1us)
  expect playback.fates.map(stripe => stripe[5]) == [Fate.played, :late, :missing]
  expect playback.stripes_played(5) == 1
  expect playback.stripes_played(4) == 0
}

test "a second copy changes nothing" {
  var playback = Playback.new(three_stripes)
  expect playback.receive(2, 0, :live, 10ms)
  expect not playback.receive(2, 0, :live, each(20ms, 1h))
  expect playback.fates[2][0] == :played
  expect playback.stripes_played(0) == 1
}

test "a resent packet is repaired up to its original deadline, if it's the first copy" {
  var playback = Playback.new(three_stripes)
  route = each(Route.resent, :resent_above)
  expect playback.receive(0, 5, route, 1.5s)
  expect playback.receive(1, 5, route, 1.5s + 1us)
  expect playback.receive(2, 5, :live, 1s) and not playback.receive(2, 5, route, 1s)
  expect not playback.receive(0, 5, :live, 1.5s)
  expect playback.fates.map(stripe => stripe[5]) == [Fate.repaired, :late, :played]
  expect playback.stripes_played(5) == 2
}
