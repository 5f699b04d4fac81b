// A center's part in getting back what it lacks of one stripe: which packets to ask for, and when.
import ./playback { Fate, Playback }
import ./protocol { Timing }
import ./schedule { PacketNumber, Stripe, sent_at }

pub data Request { at: Duration, numbers: List<PacketNumber> }

pub type Requester {
  pub readonly stripe: Stripe,
  pub readonly arrival: Duration,  // when the center arrived, or 0s if it was there from the start
  // The packets from before then that a child has asked for.
  pub readonly wanted: Set<PacketNumber> = Set(),
  pub readonly recent: List<Request> = [],  // the requests that could still be answered
}
  claim every method { @stripe == old @stripe and @arrival == old @arrival }

pub fn Requester.new(stripe: Stripe, arrival: Duration) -> Requester {
  Requester { stripe, arrival }
}

// A latecomer has no use for the packets from before it arrived, except to pass them on.
pub fn Requester.hear_child(edit self, numbers: [PacketNumber]) {
  claim every number: PacketNumber {
    @wanted.has(number)
      == ((old @wanted).has(number) or (numbers.has(number) and 100ms * number < @arrival))
  }

  for number in numbers {
    if sent_at(number) < @arrival { @wanted.add(number) }
  }
}

// Returns the packets to ask the parent for at this beat, earliest first.
pub fn Requester.request(
  edit self,
  playback: Playback,
  depth: Size,
  timing: Timing,
  now: Duration,
) -> List<PacketNumber> {
  require @stripe < playback.fates.size
  claim every number in result { playback.fates[@stripe].get(number) == Fate.missing }
  claim every at in 1..result.size { result[at - 1] < result[at] }

  // It asks for just the packets that are lacking, overdue and not past their deadlines, apart from
  // any that it has no use for, or asked for within the last round trip.
  claim if playback.schedule.playback_delay >= 0s and timing.round_trip >= 0s and now >= 0s {
    every number, fate in playback.fates[@stripe] {
      age = now.micros() - number * 100_000
      is_awaited = any request in old @recent {
        request.numbers.has(number) and now - request.at <= timing.round_trip
      }

      result.has(number)
        == (fate == :missing
          and age > timing.round_trip.micros() / 2 * depth
          and age <= playback.schedule.playback_delay.micros()
          and (100ms * number >= @arrival or @wanted.has(number))
          and not is_awaited)
    }
  }

  // Each request is remembered for a round trip.
  spec pending = (old @recent).filter(request => now - request.at <= timing.round_trip)
  claim @recent
    == if result.is_empty() { pending } else { pending + [Request { at: now, numbers: result }] }

  @recent.retain(request => now - request.at <= timing.round_trip)
  awaited = Set.of(@recent.flat_map(request => request.numbers))

  // The packets before these are past their deadlines, and those after could still be on the way.
  schedule = playback.schedule
  first = schedule.sent_before(now - schedule.playback_delay)
  end = schedule.sent_before(now - timing.max_latency() * depth)

  fates = playback.fates[@stripe]
  var numbers = List<PacketNumber>()
  for number in first..end {
    if fates[number] == :missing and @has_use_for(number) and not awaited.has(number) {
      numbers.push(number)
    }
  }

  if not numbers.is_empty() { @recent.push(Request { at: now, numbers }) }
  numbers
}

fn Requester.has_use_for(self, number: PacketNumber) -> Bool {
  sent_at(number) >= @arrival or @wanted.has(number)
}
