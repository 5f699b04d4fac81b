fn Institute.hear_ask(edit self, from: Size, stripe: Size, strength: Strength) {
  _ = @receive(Envelope { from, to: 0, stripe, message: :up(:ask(1, strength)) }, 0s)
}

fn Institute.fed(self) -> List<(Size, Size)> { @broadcast(0).map(sent => (sent.stripe, sent.to)) }

test "the institute feeds the strongest few in each stripe, while it hears from them" {
  var institute = Institute.new(2, 2)
  for center in 1..=4 { institute.hear_ask(center, 0, center) }
  institute.hear_ask(1, 1, 0)
  expect institute.fed() == [(0, 3), (0, 4), (1, 1)]

  timing = Timing { round_trip: 100ms }
  expect institute.tick(timing, 200ms).size == 3
  expect institute.tick(timing, 900ms).size == 3
  expect institute.tick(timing, 901ms).is_empty()
  expect institute.fed().is_empty()
}
