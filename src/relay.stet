// A node's part as a parent in one stripe's tree: whom it feeds, and where it sends the others.
//
// A Relay doesn't know where it hangs in the tree, so its owner passes in the ancestry to
// advertise. displacement.stet follows one displacement from start to end.
import ./displacement { Displacement, Displacements, KeptPlace }
import ./protocol {
  Displaced, Envelope, NodeId, Route, Strength, Ticket, Timing, ToChild, ToParent, institute_id,
  watcher,
}
import ./schedule { PacketNumber, Stripe }

pub data Child {
  id: NodeId,
  ticket: Ticket,
  strength: Strength,
  opening: Strength?,  // as the child last reported it
  heard_at: Duration,
}

// What a relay decides to do about a seeker, and why.
type Verdict =
  | renew(child: Size)              // it's this child, whose advert may have been lost
  | ignore                          // it's a child, and this old request was overtaken
  | admit                           // a place is free, or is kept for it
  | displace(Place)                 // it's stronger than the center that has this place
  | send_after_taker(untold: Size)  // its kept place was taken, in this displacement
  | refer                           // there's no place here, but there may be one further down
  | ask_later                       // there's a place, but the relay is cut off
  | refuse                          // it's an ancestor, or the relay is full and cut off

// A position in a relay's children, or in its kept places.
type Place = fed(Size) | kept(Size)

pub type Relay {
  pub readonly id: NodeId,
  pub readonly stripe: Stripe,
  pub readonly capacity: Size,
  pub readonly allowance: Size,   // how many packets it may resend from one beat to the next
  pub readonly spent: Size = 0,   // how many it has resent since the last beat
  pub readonly resent: Size = 0,  // and how many in all
  pub readonly children: List<Child> = [],
  pub readonly kept: List<KeptPlace> = [],
  pub readonly last_owed: Ticket = 0,  // the latest of its own requests to have displaced a center
  displacements: Displacements = Displacements.new(),
  last_referral: Size = 0,  // a position in children
}
  claim @children.size + @kept.size <= @capacity
  claim @spent <= @allowance
  // No child holds two places.
  claim every i in 0..@children.size {
    every j in 0..i { @children[i].id != @children[j].id }
  }

pub fn Relay.new(id: NodeId, stripe: Stripe, capacity: Size, allowance: Size = 0) -> Relay {
  Relay { id, stripe, capacity, allowance }
}

pub spec fn Relay.feeds(self, id: NodeId) -> Bool {
  any child in @children { child.id == id }
}

pub fn Relay.has_child(self, id: NodeId) -> Bool { @children.any(child => child.id == id) }

fn Relay.has_free_place(self) -> Bool { @children.size + @kept.size < @capacity }

pub fn Relay.keeps_place_for(self, id: NodeId) -> Bool { @kept.any(place => place.center.id == id) }

// Keeps a free place, if there is one, for the center that this relay's request displaced. The news
// is repeated, and only counts the first time, so that a place that has lapsed isn't kept again.
pub fn Relay.keep_place(edit self, center: Displaced, request: Ticket, now: Duration) {
  spec is_due = request > old @last_owed
    and old @children.size + old @kept.size < old @capacity
    and not (old self).feeds(center.id)
    and not (old self).keeps_place_for(center.id)
  claim @kept == if is_due { old @kept + [KeptPlace { center, since: now }] } else { old @kept }
  claim @last_owed == max(old @last_owed, request) and @children == old @children

  if request <= @last_owed { return }
  @last_owed = request
  has_place = @keeps_place_for(center.id) or @has_child(center.id)
  if @has_free_place() and not has_place { @kept.push(KeptPlace { center, since: now }) }
}

pub fn Relay.receive(
  edit self,
  from: NodeId,
  message: ToParent,
  ancestry: [NodeId],
  now: Duration,
) -> List<Envelope> {
  // Only a seeker becomes a child, and never in a branch that's cut off or that hangs under it.
  spec may_join =
    message is :ask(_, _) and ancestry.first() == institute_id and not ancestry.has(from)
  claim every child in @children {
    (old self).feeds(child.id) or (child.id == from and may_join)
  }

  // Such a seeker isn't refused while there's a free place, or a child that's weaker.
  spec is_full = old @children.size + old @kept.size == old @capacity
  claim if may_join and message is :ask(_, strength) {
    has_weaker = any child in old @children { child.strength < strength }
    if not is_full or has_weaker { @feeds(from) }
  }

  // A child only goes at its own word, or for a stronger seeker when no place is free.
  claim every child in old @children {
    @feeds(child.id) or match message {
      :ask(_, strength) => child.strength < strength and is_full and @feeds(from)
      :report(_, _) => false
      :leave(ticket) => from == child.id and ticket == child.ticket
    }
  }

  // A kept place only goes to its own center, or to a stronger one when no place is free.
  claim every place in old @kept {
    @kept.has(place)
      or (message is :ask(_, strength)
        and @feeds(from)
        and (from == place.center.id or (strength > place.center.strength and is_full)))
  }

  // That center isn't refused, and nor is a stronger one.
  claim if may_join and message is :ask(_, strength) {
    every place in old @kept {
      if from == place.center.id or strength > place.center.strength { @feeds(from) }
    }
  }

  // A center whose kept place goes to another is remembered, along with the one that took it.
  claim every place in old @kept {
    @kept.has(place) or from == place.center.id or any recent in @displacements.recent {
      recent.center == place.center and recent.by == from and not recent.is_told
    }
  }

  // When it comes for that place, it's never left with nowhere to go, even if this relay is cut
  // off. It gets another place, or is told to ask again, or is sent to a center that took its
  // place.
  spec is_expected = any recent in old @displacements.recent {
    recent.center.id == from and not recent.is_told
  }

  claim if is_expected and message is :ask(ticket, _) and not ancestry.has(from) {
    @feeds(from)
      or (result.size == 1 and result[0].to == from and match result[0].message {
        :down(:turn_away(quoted, instead)) => quoted == ticket and instead == @id
        :down(:displace(quoted, by, _)) => quoted == ticket
          and any recent in @displacements.recent { recent.center.id == from and recent.by == by }
        else => false
      })
  }

  // No request makes it keep a place, or keep one for longer.
  claim every place in @kept { (old @kept).has(place) }

  // A child that's displaced is sent to the seeker, and the seeker is told whom it owes a place.
  claim every child in old @children {
    if message is :ask(ticket, _) and not @feeds(child.id) {
      result.size == 2
        and result[0].to == from
        and result[0].message is :down(:advert(granted, _, some(owed)))
        and granted == ticket
        and owed.id == child.id
        and owed.strength == child.strength
        and result[1].to == child.id
        and result[1].message is :down(:displace(lost, by, _))
        and lost == child.ticket
        and by == from
    }
  }

  // A trusted seeker is only ever referred to a trusted child. That keeps it from hanging under a
  // center that isn't trusted, since the only others that it asks are the institute, its former
  // ancestors and a center that displaced it.
  claim if may_join and message is :ask(_, strength) and strength.is_trusted {
    every sent in result {
      if sent.message is :down(:turn_away(_, some(next))) {
        any child in @children { child.id == next and child.strength.is_trusted }
      }
    }
  }

  // A child counts as being as strong as it said that it was.
  claim every child in @children {
    (any before in old @children { before.id == child.id and before.strength == child.strength })
      or (child.id == from and message is :ask(_, strength) and child.strength == strength)
  }

  // Asking for its place or reporting on it breaks a child's silence, and nothing else does.
  claim every child in @children {
    is_heard = child.id == from and match message {
      :ask(ticket, _) => may_join and ticket == child.ticket
      :report(ticket, _) => ticket == child.ticket
      :leave(_) => false
    }

    if is_heard { child.heard_at == now } else { (old @children).has(child) }
  }

  match message {
    :ask(ticket, strength) => {
      // Until it reports, a relay is taken to have a free place.
      opening: Strength? = if strength.capacity > 0 { watcher } else { none }
      @answer(Child { id: from, ticket, strength, opening, heard_at: now }, ancestry, now)
    }
    :report(ticket, opening) => {
      at = @children.find_where(child => child.id == from and child.ticket == ticket)
        else return [@dismissal(from, ticket)]
      @children[at].opening = opening
      @children[at].heard_at = now
      []
    }
    :leave(ticket) => {
      @children.retain(child => child.id != from or child.ticket != ticket)
      []
    }
  }
}

fn Relay.answer(edit self, seeker: Child, ancestry: [NodeId], now: Duration) -> List<Envelope> {
  // A child only loses its place to a stronger seeker, and only if no place is free.
  claim every child in old @children {
    if child.id != seeker.id and not @children.has(child) {
      child.strength < seeker.strength and old @children.size + old @kept.size == old @capacity
    }
  }

  match @verdict_on(seeker, ancestry) {
    :renew(at) => {
      @children[at] = seeker
      [@advert(seeker, ancestry)]
    }
    :ignore => []
    :admit => {
      @kept.retain(place => place.center.id != seeker.id)
      @children.push(seeker)
      [@advert(seeker, ancestry)]
    }
    :displace(place) => @displace(place, seeker, ancestry, now)
    :send_after_taker(untold) => {
      @displacements.mark_told(untold)
      [@dismissal(seeker.id, seeker.ticket)]
    }
    :refer => [@send(seeker.id, :turn_away(seeker.ticket, @next_referral(seeker.strength)))]
    :ask_later => [@send(seeker.id, :turn_away(seeker.ticket, @id))]
    :refuse => [@send(seeker.id, :turn_away(seeker.ticket, none))]
  }
}

fn Relay.verdict_on(self, seeker: Child, ancestry: [NodeId]) -> Verdict {
  // An ancestor would only close a loop.
  if ancestry.has(seeker.id) { return :refuse }

  is_cut_off = ancestry.first() != institute_id
  has_room = @has_free_place() or @keeps_place_for(seeker.id)
  if is_cut_off {
    // This branch has nothing to offer yet. A center that this relay displaced can get here before
    // the news of that does, so it needs to know whether to ask again.
    if has_room { return :ask_later }
  } else {
    if @children.find_where(child => child.id == seeker.id) is some(at) {
      return if seeker.ticket < @children[at].ticket { :ignore } else { :renew(at) }
    }

    if has_room { return :admit }
    if @place_to_take(seeker.strength) is some(place) { return :displace(place) }
  }

  if @displacements.find_untold(seeker.id) is some(untold) { return :send_after_taker(untold) }
  if is_cut_off { :refuse } else { :refer }
}

// The weakest center's place, if this strength beats it. A kept place goes before that of a child
// that's no weaker, since nobody is being fed in it.
fn Relay.place_to_take(self, strength: Strength) -> Place? {
  if @kept.find_min_by(place => place.center.strength) is some(at)
      and @kept[at].center.strength < strength
      and @children.all(child => child.strength >= @kept[at].center.strength) {
    return :kept(at)
  }

  at = try @children.find_min_by(child => child.strength)
  if @children[at].strength < strength { :fed(at) } else { none }
}

// Gives the seeker a weaker center's place. A child is told at once, by the ticket that it holds.
// A center whose place was only kept has no ticket here, so it's told when it asks.
fn Relay.displace(
  edit self,
  place: Place,
  seeker: Child,
  ancestry: [NodeId],
  now: Duration,
) -> List<Envelope> {
  proved require not @feeds(seeker.id)

  (center, held): (Displaced, Ticket?) = match place {
    :fed(at) => {
      child = replace(edit @children[at], seeker)
      (Displaced { id: child.id, strength: child.strength }, child.ticket)
    }
    :kept(at) => {
      @children.push(seeker)
      (@kept.remove(at).center, none)
    }
  }

  @displacements.add(Displacement { center, by: seeker.id, at: now, is_told: held is not none })
  advert = @advert(seeker, ancestry)
  if held is some(ticket) { [advert, @dismissal(center.id, ticket)] } else { [advert] }
}

// Tells a center that it has no place here. The answer to its last report can overtake the news
// that it was displaced, so that answer has to say as much.
fn Relay.dismissal(self, id: NodeId, ticket: Ticket) -> Envelope {
  taker = @displacements.taker_from(id) else return @send(id, :turn_away(ticket, none))
  @send(id, :displace(ticket, taker, @displacements.owed_by(id)))
}

// Picks a child that has an opening for this strength. The children take turns, so that a crowd of
// seekers makes the tree wide instead of deep.
fn Relay.next_referral(edit self, strength: Strength) -> NodeId? {
  for step in 1..=@children.size {
    at = (@last_referral + step) % @children.size
    if @children[at].opening is some(needed) and needed <= strength {
      @last_referral = at
      return @children[at].id
    }
  }

  none
}

// The least strength that would win a place here or further down, if any would. A kept place counts
// as open, so that its center can still be referred here if a message is lost.
pub fn Relay.opening(self) -> Strength? {
  if @children.size < @capacity { return watcher }
  @children
    .map(child => {
      to_displace = child.strength.next_up()
      if child.opening is some(below) { min(below, to_displace) } else { to_displace }
    })
    .min()
}

// Drops the children that have gone silent and the places that were kept too long, and sends a
// heartbeat to each child that remains.
pub fn Relay.tick(edit self, ancestry: [NodeId], timing: Timing, now: Duration) -> List<Envelope> {
  claim @children
    == (old @children).filter(child => now - child.heard_at <= 800ms + timing.round_trip)
  claim @kept == (old @kept).filter(place => now - place.since <= 800ms + timing.round_trip * 10)

  @children.retain(child => now - child.heard_at <= timing.silence_limit())
  @kept.retain(place => now - place.since <= timing.keeping_limit())
  @displacements.drop_expired(timing, now)
  @children.map(child => @advert(child, ancestry))
}

pub fn Relay.forward(self, number: PacketNumber, route: Route) -> List<Envelope> {
  @children.map(child => @send(child.id, :packet(number, route)))
}

// Sends a child as many of these packets as the allowance has room for, first to last. Its owner
// passes only those that it holds and that could still be played.
pub fn Relay.resend(edit self, to: NodeId, numbers: [PacketNumber]) -> List<Envelope> {
  if not @has_child(to) { return [] }
  chosen = numbers.first_items(@allowance - @spent)
  @spent += chosen.size
  @resent += chosen.size
  chosen.map(number => @send(to, :packet(number, :resent)))
}

pub fn Relay.renew_allowance(edit self) { @spent = 0 }

pub fn Relay.goodbyes(self) -> List<Envelope> {
  @children.map(child => @send(child.id, :turn_away(child.ticket, none)))
}

fn Relay.advert(self, child: Child, ancestry: [NodeId]) -> Envelope {
  @send(child.id, :advert(child.ticket, copy ancestry, @displacements.owed_by(child.id)))
}

fn Relay.send(self, to: NodeId, take message: ToChild) -> Envelope {
  Envelope { from: @id, to, stripe: @stripe, message: :down(message) }
}
