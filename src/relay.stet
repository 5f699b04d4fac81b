// A node's part as a parent in one stripe's tree: whom it feeds, and where it sends the others.
//
// A Relay doesn't know where it hangs in the tree, so its owner passes in the ancestry to
// advertise.
import ./protocol { Envelope, NodeId, Strength, Ticket, Timing, ToChild, ToParent, institute_id }
import ./schedule { PacketNumber, Stripe }

pub data Child {
  id: NodeId,
  ticket: Ticket,
  strength: Strength,
  opening: Int?,  // as the child last reported it
  heard_at: Duration,
}

pub type Relay {
  pub readonly id: NodeId,
  pub readonly stripe: Stripe,
  pub readonly capacity: Strength,
  pub readonly children: List<Child> = [],
  last_referral: Size = 0,  // a position in children
}
  claim @children.size <= @capacity
  // No child holds two places.
  claim every i in 0..@children.size {
    every j in 0..i { @children[i].id != @children[j].id }
  }

pub fn Relay.new(id: NodeId, stripe: Stripe, capacity: Strength) -> Relay {
  Relay { id, stripe, capacity }
}

pub spec fn Relay.feeds(self, id: NodeId) -> Bool {
  any child in @children { child.id == id }
}

pub fn Relay.receive(
  edit self,
  from: NodeId,
  message: ToParent,
  ancestry: [NodeId],
  now: Duration,
) -> List<Envelope> {
  // Only a seeker becomes a child, and never in a branch that's cut off or that hangs under it.
  spec may_join =
    message is :ask(_, _) and ancestry.first() == institute_id and not ancestry.has(from)
  claim every child in @children {
    (old self).feeds(child.id) or (child.id == from and may_join)
  }

  // Such a seeker isn't refused while there's a free place, or a child that's weaker.
  claim if may_join and message is :ask(_, strength) {
    has_weaker = any child in old @children { child.strength < strength }
    if old @children.size < @capacity or has_weaker { @feeds(from) }
  }

  // A child only goes at its own word, or for a stronger seeker when no place is free.
  claim every child in old @children {
    @feeds(child.id) or match message {
      :ask(_, strength) =>
        child.strength < strength and old @children.size == @capacity and @feeds(from)
      :report(_, _) => false
      :leave(ticket) => from == child.id and ticket == child.ticket
    }
  }

  // Asking for its place or reporting on it breaks a child's silence, and nothing else does.
  claim every child in @children {
    is_heard = child.id == from and match message {
      :ask(ticket, _) => may_join and ticket == child.ticket
      :report(ticket, _) => ticket == child.ticket
      :leave(_) => false
    }

    if is_heard { child.heard_at == now } else { (old @children).has(child) }
  }

  match message {
    :ask(ticket, strength) => {
      // Until it reports, a relay is taken to have a free place.
      opening: Int? = if strength > 0 { 0 } else { none }
      @answer(Child { id: from, ticket, strength, opening, heard_at: now }, ancestry)
    }
    :report(ticket, opening) => {
      at = @children.find_where(child => child.id == from and child.ticket == ticket)
        else return [@send(from, :turn_away(ticket, none))]
      @children[at].opening = opening
      @children[at].heard_at = now
      []
    }
    :leave(ticket) => {
      @children.retain(child => child.id != from or child.ticket != ticket)
      []
    }
  }
}

fn Relay.answer(edit self, seeker: Child, ancestry: [NodeId]) -> List<Envelope> {
  // A child only loses its place to a stronger seeker, and only if no place is free.
  claim every child in old @children {
    if child.id != seeker.id and not @children.has(child) {
      child.strength < seeker.strength and old @children.size == @capacity
    }
  }

  // A branch that's cut off has nothing to offer, and an ancestor would only close a loop.
  if ancestry.first() != institute_id or ancestry.has(seeker.id) {
    return [@send(seeker.id, :turn_away(seeker.ticket, none))]
  }

  if @children.find_where(child => child.id == seeker.id) is some(at) {
    // Either our advert was lost, or this request is an old one that was overtaken.
    if seeker.ticket < @children[at].ticket { return [] }
    @children[at] = seeker
    return [@advert(seeker, ancestry)]
  }

  if @children.size < @capacity {
    @children.push(seeker)
    return [@advert(seeker, ancestry)]
  }

  // The seeker can feed more than the child that it displaces, so that child tries it next.
  if @children.find_min_by(child => child.strength) is some(at)
      and @children[at].strength < seeker.strength {
    displaced = replace(edit @children[at], seeker)
    return [@advert(seeker, ancestry), @send(displaced.id, :turn_away(displaced.ticket, seeker.id))]
  }

  [@send(seeker.id, :turn_away(seeker.ticket, @next_referral(seeker.strength)))]
}

// Picks a child that has an opening for this strength. The children take turns, so that a crowd of
// seekers makes the tree wide instead of deep.
fn Relay.next_referral(edit self, strength: Strength) -> NodeId? {
  for step in 1..=@children.size {
    at = (@last_referral + step) % @children.size
    if @children[at].opening is some(needed) and needed <= strength {
      @last_referral = at
      return @children[at].id
    }
  }

  none
}

// The least strength that would win a place here or further down, if any would.
pub fn Relay.opening(self) -> Int? {
  if @children.size < @capacity { return 0 }
  @children
    .map(child => {
      to_displace = child.strength + 1
      if child.opening is some(below) { min(below, to_displace) } else { to_displace }
    })
    .min()
}

// Drops the children that have gone silent, and sends a heartbeat to the rest.
pub fn Relay.tick(edit self, ancestry: [NodeId], timing: Timing, now: Duration) -> List<Envelope> {
  claim @children
    == (old @children).filter(child => now - child.heard_at <= 800ms + timing.round_trip)

  @children.retain(child => now - child.heard_at <= timing.silence_limit())
  @children.map(child => @advert(child, ancestry))
}

pub fn Relay.forward(self, number: PacketNumber) -> List<Envelope> {
  @children.map(child => @send(child.id, :packet(number)))
}

pub fn Relay.goodbyes(self) -> List<Envelope> {
  @children.map(child => @send(child.id, :turn_away(child.ticket, none)))
}

fn Relay.advert(self, child: Child, ancestry: [NodeId]) -> Envelope {
  @send(child.id, :advert(child.ticket, copy ancestry))
}

fn Relay.send(self, to: NodeId, take message: ToChild) -> Envelope {
  Envelope { from: @id, to, stripe: @stripe, message: :down(message) }
}
