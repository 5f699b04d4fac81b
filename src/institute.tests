import ./nodes { request, timing, two_stripes, untrusted, up }

fn Institute.hear_ask(edit self, from: Size, stripe: Size, capacity: Size) {
  _ = @receive(up(from, 0, stripe, :ask(1, untrusted(capacity))), 0s)
}

fn Institute.fed(self) -> List<(Size, Size)> { @broadcast(0).map(sent => (sent.stripe, sent.to)) }

test "the institute feeds the strongest few in each stripe, while it hears from them" {
  var institute = Institute.new(two_stripes, 2)
  for center in 1..=4 { institute.hear_ask(center, 0, center) }
  institute.hear_ask(1, 1, 0)
  expect institute.fed() == [(0, 3), (0, 4), (1, 1)]

  expect institute.tick(timing, 200ms).size == 3
  expect institute.tick(timing, 900ms).size == 3
  expect institute.tick(timing, 901ms).is_empty()
  expect institute.fed().is_empty()
}

// Returns the packets that a request gets.
fn Institute.hear_request(
  edit self,
  from: Size,
  stripe: Size,
  take numbers: List<PacketNumber>,
  now: Duration,
) -> List<PacketNumber> {
  @receive(request(from, 0, stripe, numbers), now).map(sent => {
    :down(:packet(number, :resent)) = sent.message else panic("that isn't a resent packet")
    expect sent.to == from and sent.stripe == stripe
    number
  })
}

test "the institute has an allowance for each stripe, which isn't saved up" {
  var institute = Institute.new(two_stripes, 2, allowance: 3)
  for (center, stripe) in [(1, 0), (2, 0), (1, 1)] { institute.hear_ask(center, stripe, 0) }
  expect institute.hear_request(1, 0, [0, 1], 500ms) == [0, 1]
  expect institute.hear_request(2, 0, [1, 2], 500ms) == [1]
  expect institute.hear_request(1, 1, [2], 500ms) == [2]

  institute.renew_allowance()
  expect institute.hear_request(1, 1, [0, 1, 3, 4], 700ms) == [0, 1, 3]
  expect institute.relays.map(relay => relay.resent) == [3, 4]
}

test "the institute resends only to its children, and only what it has sent and isn't past due" {
  var institute = Institute.new(two_stripes, 2, allowance: 9)
  institute.hear_ask(1, 0, 0)
  expect institute.hear_request(2, 0, [0], 500ms).is_empty()
  expect institute.hear_request(1, 1, [0], 500ms).is_empty()
  expect institute.hear_request(1, 0, [4, 5, 6], 500ms) == [4]
  expect institute.hear_request(1, 0, [1, 2, 9, 10], 1.2s) == [2, 9]
}
