// A center's part in getting back what it lacks of one stripe: which packets to ask for, and when.
import ./playback { Playback }
import ./protocol { Timing }
import ./schedule { PacketNumber, Stripe, sent_at }

pub data Request { at: Duration, numbers: List<PacketNumber> }

pub type Requester {
  pub readonly stripe: Stripe,
  pub readonly arrival: Duration,  // when the center arrived, or 0s if it was there from the start
  // The packets from before then that a child has asked for.
  pub readonly wanted: Set<PacketNumber> = Set(),
  pub readonly recent: List<Request> = [],  // the requests that could still be answered
}

pub fn Requester.new(stripe: Stripe, arrival: Duration) -> Requester {
  Requester { stripe, arrival }
}

// A latecomer has no use for the packets from before it arrived, except to pass them on.
pub fn Requester.hear_child(edit self, numbers: [PacketNumber]) {
  claim every number: PacketNumber {
    @wanted.has(number)
      == ((old @wanted).has(number) or (numbers.has(number) and 100ms * number < @arrival))
  }

  for number in numbers {
    if sent_at(number) < @arrival { @wanted.add(number) }
  }
}

// Returns the packets to ask the parent for at this beat, earliest first.
pub fn Requester.request(
  edit self,
  playback: Playback,
  depth: Size,
  timing: Timing,
  now: Duration,
) -> List<PacketNumber> {
  require @stripe < playback.fates.size

  @recent.retain(request => now - request.at <= timing.round_trip)
  awaited = Set.of(@recent.flat_map(request => request.numbers))

  // The packets before these are past their deadlines, and those after could still be on the way.
  schedule = playback.schedule
  first = schedule.sent_before(now - schedule.playback_delay)
  end = schedule.sent_before(now - timing.max_latency() * depth)

  fates = playback.fates[@stripe]
  var numbers = List<PacketNumber>()
  for number in first..end {
    if fates[number] == :missing and @has_use_for(number) and not awaited.has(number) {
      numbers.push(number)
    }
  }

  if not numbers.is_empty() { @recent.push(Request { at: now, numbers }) }
  numbers
}

fn Requester.has_use_for(self, number: PacketNumber) -> Bool {
  sent_at(number) >= @arrival or @wanted.has(number)
}
