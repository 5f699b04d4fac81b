// What nodes say to each other, and how long they wait. Every message is about one stripe's tree.
import ./schedule { PacketNumber, Stripe }

// Centers are numbered from 1.
pub type NodeId = Size
pub const institute_id: NodeId = 0

// What decides which of two centers gets a place in one tree. The fields are compared in order, so
// trust outweighs any capacity.
pub data Strength {
  is_trusted: Bool,
  capacity: Size,  // how many children it can feed there
}

Strength is Ordered

// The strength of a center that relays nothing in a tree. There's none weaker.
pub const watcher = Strength { is_trusted: false, capacity: 0 }

// A center's strength in the stripe that it's assigned. With no capacity it's a watcher there too,
// even if it's trusted, since it would have no place for a center that it displaced.
pub fn strength_in_own_stripe(capacity: Size, is_trusted: Bool) -> Strength {
  claim result.capacity == capacity and result.is_trusted == (is_trusted and capacity > 0)

  // Whoever can displace even the weakest center can feed one.
  claim if result > watcher { capacity > 0 }

  if capacity == 0 { watcher } else { Strength { is_trusted, capacity } }
}

// The least strength that beats this one.
pub fn Strength.next_up(self) -> Strength { Strength { ..self, capacity: @capacity + 1 } }

// Trust decides between two centers, and capacity only if they're trusted alike.
pub proof fn trust_outweighs_capacity(a: Strength, b: Strength) {
  claim (a > b) == if a.is_trusted == b.is_trusted { a.capacity > b.capacity } else { a.is_trusted }
}

// A center takes a new ticket each time it asks for a place, and both sides quote it from then on.
// That's how they know a message that was delayed from an earlier attempt.
pub type Ticket = Size

pub data Envelope { from: NodeId, to: NodeId, stripe: Stripe, message: Message }

pub type Message =
  | up(ToParent)
  | down(ToChild)
  // Asks a parent to resend these packets, which are listed earliest first. It has no bearing on
  // the tree.
  | repair(numbers: List<PacketNumber>)

pub type ToParent =
  | ask(ticket: Ticket, strength: Strength)
  // A heartbeat, with the least strength that would win a place under the sender, if any would.
  | report(ticket: Ticket, opening: Strength?)
  | leave(ticket: Ticket)

// A center that has lost its place to a stronger one. displacement.stet says what happens next.
pub data Displaced { id: NodeId, strength: Strength }

// `owed` is the center that the child displaced to get its place. Any message can be lost or
// overtaken, so each one that could be the first to tell the child of that place repeats it.
pub type ToChild =
  // Grants a place, and is repeated as a heartbeat. The ancestry runs from the top of the tree down
  // to the sender, so it starts with the institute unless the branch is cut off.
  | advert(ticket: Ticket, ancestry: List<NodeId>, owed: Displaced?)
  // Refuses a place or takes one back, and may name a node to try instead. A sender that names
  // itself has a place, but is cut off.
  | turn_away(ticket: Ticket, instead: NodeId?)
  // Takes a place back for a stronger center, which is the one to try next.
  | displace(ticket: Ticket, by: NodeId, owed: Displaced?)
  | packet(number: PacketNumber, route: Route)

// Whether a copy of a packet was resent: not at all, by its sender, or by a node above that one.
pub type Route = live | resent | resent_above

// The route of the copies that a relay makes of this one for its children.
pub fn Route.passed_on(self) -> Route {
  if self == :live { :live } else { :resent_above }
}

// Whether each advert among these messages has this ancestry.
pub spec fn advertises_only(ancestry: [NodeId], sent: [Envelope]) -> Bool {
  every envelope in sent {
    if envelope.message is :down(:advert(_, advertised, _)) { advertised == ancestry }
  }
}

// Whether these messages are just those packets, in order, resent to the sender of a request.
pub spec fn resends(numbers: [PacketNumber], request: Envelope, sent: [Envelope]) -> Bool {
  sent.size == numbers.size and every at, envelope in sent {
    envelope.to == request.from
      and envelope.stripe == request.stripe
      and envelope.message == :down(:packet(numbers[at], :resent))
  }
}

// How often each node sends its heartbeats and checks its timers.
pub const beat = 200ms

// All that a node knows of the network: the longest that a message and its answer can take.
pub data Timing { round_trip: Duration }

pub fn Timing.max_latency(self) -> Duration { @round_trip / 2 }

// How long a neighbor can be silent before it's taken for gone. This rides out three lost
// heartbeats in a row.
pub fn Timing.silence_limit(self) -> Duration {
  claim result == 800ms + @round_trip

  beat * 4 + @round_trip
}

// How long a place is kept for a displaced center, and how long that center waits for it. Its
// displacer may have been displaced in turn, and so on, and they get their places one at a time.
pub fn Timing.keeping_limit(self) -> Duration {
  claim result == 800ms + @round_trip * 10

  beat * 4 + @round_trip * 10
}
