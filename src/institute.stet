// The source of the lecture, and the root of every stripe's tree.
import ./protocol { Envelope, Timing, advertises_only, institute_id, resends }
import ./relay { Relay }
import ./schedule { PacketNumber, Schedule, sent_at }

pub type Institute {
  pub readonly feeds: Size,      // how many centers it can feed directly in each stripe
  pub readonly allowance: Size,  // how many packets it may resend in each stripe, at each beat
  pub readonly schedule: Schedule,
  pub readonly relays: List<Relay>,  // by stripe
}
  claim every stripe, relay in @relays {
    relay.id == institute_id
      and relay.stripe == stripe
      and relay.capacity == @feeds
      and relay.allowance == @allowance
  }
  // It displaces nobody, so it has nobody to keep a place for.
  claim every relay in @relays { relay.kept.is_empty() }
  claim every method { @feeds == old @feeds and @relays.size == old @relays.size }
  claim every method { @allowance == old @allowance and @schedule == old @schedule }

pub fn Institute.new(schedule: Schedule, feeds: Size, allowance: Size = 0) -> Institute {
  claim result.feeds == feeds and result.relays.size == schedule.stripes
  claim result.allowance == allowance and result.schedule == schedule

  Institute {
    feeds,
    allowance,
    schedule,
    relays: List.filled_by(
      schedule.stripes,
      stripe => Relay.new(institute_id, stripe, feeds, allowance),
    ),
  }
}

pub fn Institute.receive(edit self, envelope: Envelope, now: Duration) -> List<Envelope> {
  claim advertises_only([institute_id], result)
  claim every sent in result { sent.from == institute_id and sent.message is :down(_) }

  // Its own child gets the first of the packets that it asks for which have been sent and could
  // still be played, until that stripe's allowance is spent. No other message gets a packet.
  claim if envelope.message is :repair(numbers) {
    before = (old @relays)[envelope.stripe]
    if before.feeds(envelope.from) {
      held = numbers.filter(number => {
        number < @schedule.packets and 100ms * number < now and now <= @schedule.deadline(number)
      })

      resends(held[..min(held.size, @allowance - before.spent)], envelope, result)
    } else {
      result.is_empty()
    }
  } else {
    every sent in result { sent.message is not :down(:packet(_, _)) }
  }

  // What it resends is counted, and taken from that stripe's allowance. Nothing else is.
  claim every stripe, before in old @relays {
    resent = if stripe == envelope.stripe and envelope.message is :repair(_) {
      result.size
    } else {
      0
    }

    @relays[stripe].spent == before.spent + resent
      and @relays[stripe].resent == before.resent + resent
  }

  // A request for packets doesn't break a child's silence.
  claim if envelope.message is :repair(_) {
    every stripe, before in old @relays { @relays[stripe].children == before.children }
  }

  // The relay for that stripe answers each request.
  claim every sent in result { sent.stripe == envelope.stripe }
  claim if envelope.message is :up(asked) {
    Relay.receive(_, envelope.from, asked, _, now) returned result
  }

  Envelope { from, stripe, message, .. } = envelope
  match message {
    :up(request) => @relays[stripe].receive(from, request, [institute_id], now)
    :repair(numbers) => {
      held = numbers.filter(number => @can_resend(number, now))
      @relays[stripe].resend(from, held)
    }
    :down(_) => panic("the institute is nobody's child")
  }
}

// Whether a packet has been sent, and its deadline hasn't passed.
fn Institute.can_resend(self, number: PacketNumber, now: Duration) -> Bool {
  number < @schedule.packets and sent_at(number) < now <= @schedule.deadline(number)
}

// With repair, call this once each beat up to the last deadline. Any other call would let it resend
// more than its allowance.
pub fn Institute.renew_allowance(edit self) {
  claim every stripe, before in old @relays {
    after = @relays[stripe]
    after.spent == 0 and after.resent == before.resent and after.children == before.children
  }

  for edit relay in @relays { relay.renew_allowance() }
}

// Tends the trees. Call this once each beat, until they freeze.
pub fn Institute.tick(edit self, timing: Timing, now: Duration) -> List<Envelope> {
  claim advertises_only([institute_id], result)
  claim every sent in result {
    sent.from == institute_id and sent.message is :down(:advert(_, _, _))
  }

  // It keeps each child until that one has been silent for too long, and no longer.
  claim every stripe, before in old @relays {
    @relays[stripe].children
      == before.children.filter(child => now - child.heard_at <= 800ms + timing.round_trip)
  }

  claim every stripe, before in old @relays {
    @relays[stripe].spent == before.spent and @relays[stripe].resent == before.resent
  }

  var sent = List<Envelope>()
  for edit relay in @relays { sent.append(relay.tick([institute_id], timing, now)) }
  sent
}

// Sends the packet with this number in every stripe.
pub fn Institute.broadcast(self, number: PacketNumber) -> List<Envelope> {
  claim every sent in result {
    sent.from == institute_id and sent.message == :down(:packet(number, :live))
  }

  claim every stripe in 0..@relays.size {
    result.count(sent => sent.stripe == stripe) == @relays[stripe].children.size
  }

  claim every sent in result { sent.stripe < @relays.size }

  @relays.flat_map(relay => relay.forward(number, :live))
}
