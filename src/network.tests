import ./nodes { down }

// Sends a thousand messages at 1s, each to a different center, and returns what arrives.
fn deliveries(loss: Percent, seed: u64) -> List<Delivery> {
  var network = Network.new(Conditions { min_latency: 10ms, max_latency: 60ms, loss }, seed)
  network.send(List.filled_by(1000, to => down(0, to, 0, :packet(0, :live))), 1s)
  expect network.next(1009ms) is none

  var arrived = List<Delivery>()
  while network.next(1060ms) is some(delivery) { arrived.push(delivery) }
  expect network.next(none) is none
  arrived
}

test "each message arrives once, within the latency, and may overtake others" (seed: u64) {
  arrived = deliveries(0.0, seed)
  expect arrived.map(delivery => delivery.at).is_sorted()
  recipients = arrived.map(delivery => delivery.envelope.to)
  expect not recipients.is_sorted()
  expect recipients.sorted() == List.filled_by(1000, to => to)
}

test "the latencies cover the whole range" {
  times = deliveries(0.0, 1).map(delivery => delivery.at)
  expect times[0] < 1011ms and times[999] > 1059ms
}

test "messages are lost at about the given rate" {
  expect 750 <= deliveries(20.0, 1).size <= 850
  expect deliveries(100.0, 1).is_empty()
}

test "the seed decides what happens" {
  expect deliveries(20.0, 1) == deliveries(20.0, 1)
  expect deliveries(20.0, 1) != deliveries(20.0, 2)
}
