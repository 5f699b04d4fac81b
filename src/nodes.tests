// What the tests of each kind of node share: a lecture, a network, and short ways to write
// strengths and messages.
import ./protocol { Envelope, NodeId, Strength, Timing, ToChild, ToParent }
import ./schedule { PacketNumber, Schedule, Stripe }

pub const two_stripes = Schedule { stripes: 2, packets: 10, playback_delay: 1s }

// A message takes at most 50ms.
pub const timing = Timing { round_trip: 100ms }

pub fn untrusted(capacity: Size) -> Strength { Strength { is_trusted: false, capacity } }
pub fn trusted(capacity: Size) -> Strength { Strength { is_trusted: true, capacity } }

pub fn up(from: NodeId, to: NodeId, stripe: Stripe, message: ToParent) -> Envelope {
  Envelope { from, to, stripe, message: :up(message) }
}

pub fn down(from: NodeId, to: NodeId, stripe: Stripe, take message: ToChild) -> Envelope {
  Envelope { from, to, stripe, message: :down(message) }
}

pub fn request(
  from: NodeId,
  to: NodeId,
  stripe: Stripe,
  take numbers: List<PacketNumber>,
) -> Envelope {
  Envelope { from, to, stripe, message: :repair(numbers) }
}
