// The source of the lecture, and the root of every stripe's tree.
import ./protocol { Envelope, Strength, Timing, advertises_only, institute_id }
import ./relay { Relay }
import ./schedule { PacketNumber }

pub type Institute {
  pub readonly feeds: Strength,      // how many centers it can feed directly in each stripe
  pub readonly relays: List<Relay>,  // by stripe
}
  claim every stripe, relay in @relays {
    relay.id == institute_id and relay.stripe == stripe and relay.capacity == @feeds
  }
  // It displaces nobody, so it has nobody to keep a place for.
  claim every relay in @relays { relay.kept.is_empty() }
  claim every method { @feeds == old @feeds and @relays.size == old @relays.size }

pub fn Institute.new(stripes: Size, feeds: Strength) -> Institute {
  claim result.feeds == feeds and result.relays.size == stripes

  Institute {
    feeds,
    relays: List.filled_by(stripes, stripe => Relay.new(institute_id, stripe, feeds)),
  }
}

pub fn Institute.receive(edit self, envelope: Envelope, now: Duration) -> List<Envelope> {
  claim advertises_only([institute_id], result)
  claim every sent in result {
    sent.from == institute_id and sent.message is not :down(:packet(_, _))
  }

  // The relay for that stripe answers each request.
  claim every sent in result { sent.stripe == envelope.stripe }
  claim if envelope.message is :up(asked) {
    Relay.receive(_, envelope.from, asked, _, now) returned result
  }

  :up(request) = envelope.message else panic("the institute is nobody's child")
  @relays[envelope.stripe].receive(envelope.from, request, [institute_id], now)
}

// Call this once each beat.
pub fn Institute.tick(edit self, timing: Timing, now: Duration) -> List<Envelope> {
  claim advertises_only([institute_id], result)
  claim every sent in result {
    sent.from == institute_id and sent.message is not :down(:packet(_, _))
  }

  // It keeps each child until that one has been silent for too long, and no longer.
  claim every stripe, before in old @relays {
    @relays[stripe].children
      == before.children.filter(child => now - child.heard_at <= 800ms + timing.round_trip)
  }

  var sent = List<Envelope>()
  for edit relay in @relays { sent.append(relay.tick([institute_id], timing, now)) }
  sent
}

// Sends the packet with this number in every stripe.
pub fn Institute.broadcast(self, number: PacketNumber) -> List<Envelope> {
  claim every sent in result {
    sent.from == institute_id and sent.message == :down(:packet(number, :live))
  }

  claim every stripe in 0..@relays.size {
    result.count(sent => sent.stripe == stripe) == @relays[stripe].children.size
  }

  claim every sent in result { sent.stripe < @relays.size }

  @relays.flat_map(relay => relay.forward(number, :live))
}
