// A simulated network that delays, reorders and loses messages. The same seed gives the same run.
import random
import ./protocol { Envelope, Timing, beat }

pub type Percent = F64 where 0.0 <= it <= 100.0, "must be from 0 to 100"

// With no latency, a seeker could be referred around a loop forever without time moving on.
pub data Conditions { min_latency: Duration, max_latency: Duration, loss: Percent }
  where 0s < min_latency <= max_latency

pub fn Conditions.timing(self) -> Timing {
  claim result.round_trip == @max_latency + @max_latency

  Timing { round_trip: @max_latency * 2 }
}

// A neighbor that's still there isn't taken for gone, even if three heartbeats in a row are lost,
// the one before them is quick, and the one after them is slow.
pub proof fn slow_is_not_gone(conditions: Conditions, quick: Duration, slow: Duration) {
  require conditions.min_latency <= quick, slow <= conditions.max_latency
  claim beat * 4 + slow - quick <= conditions.timing().silence_limit()
}

pub data Delivery { at: Duration, envelope: Envelope }

// The envelope is boxed because a large run spends much of its time moving these in the heap.
data InFlight { at: Duration, envelope: Box<Envelope> }

pub type Network { conditions: Conditions, rng: random.Rng, in_flight: Heap<InFlight> = Heap() }

pub fn Network.new(conditions: Conditions, seed: u64) -> Network {
  Network { conditions, rng: random.new(seed) }
}

fn arrives_before(a: InFlight, b: InFlight) -> Bool { a.at < b.at }

pub fn Network.send(edit self, take envelopes: List<Envelope>, now: Duration) {
  for envelope in take envelopes {
    if @rng.chance(@conditions.loss / 100.0) { continue }
    micros = @rng.between(@conditions.min_latency.micros(), @conditions.max_latency.micros())
    @in_flight.push(InFlight { at: now + micros * 1us, envelope: Box.of(envelope) }, arrives_before)
  }
}

// Takes out the next message to arrive, unless it arrives after `until`.
pub fn Network.next(edit self, until: Duration?) -> Delivery? {
  first = try @in_flight.peek()
  if until is some(limit) and first.at > limit { return none }
  InFlight { at, envelope } = try @in_flight.pop(arrives_before)
  Delivery { at, envelope: take envelope.value }
}
