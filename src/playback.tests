const three_stripes = Schedule { stripes: 3, packets: 10, playback_delay: 1s }

test "a packet is played up to its deadline, and is late after it" {
  var playback = Playback.new(three_stripes)
  expect playback.receive(0, 5, 1.5s)
  expect playback.receive(1, 5, 1.5s + 1us)
  expect playback.fates.map(stripe => stripe[5]) == [Fate.played, :late, :missing]
  expect playback.stripes_played(5) == 1
  expect playback.stripes_played(4) == 0
}

test "a second copy changes nothing" {
  var playback = Playback.new(three_stripes)
  expect playback.receive(2, 0, 10ms)
  expect not playback.receive(2, 0, each(20ms, 1h))
  expect playback.fates[2][0] == :played
  expect playback.stripes_played(0) == 1
}
