// A center's part as a child in one stripe's tree: finding a parent, keeping it and replacing it.
import ./displacement { Displacer }
import ./protocol { Displaced, Envelope, NodeId, Strength, Ticket, Timing, ToParent, institute_id }
import ./schedule { Stripe }

pub type Link =
  | resting  // until the next beat
  | asking(node: NodeId, since: Duration)
  | attached(Parent)

pub data Parent { id: NodeId, ancestry: List<NodeId>, heard_at: Duration }

pub type Uplink {
  pub readonly center: NodeId,
  pub readonly stripe: Stripe,
  pub readonly strength: Strength,
  pub readonly link: Link = :resting,
  pub readonly ticket: Ticket = 0,
  leads: List<NodeId> = [],  // whom to try if the present link fails, last first
  displacer: Displacer? = none,
}
  claim if @link is :attached(parent) { not parent.ancestry.has(@center) }

pub fn Uplink.new(center: NodeId, stripe: Stripe, strength: Strength) -> Uplink {
  Uplink { center, stripe, strength }
}

pub fn Uplink.parent(self) -> NodeId? {
  if @link is :attached(parent) { parent.id } else { none }
}

// The ancestry that this center advertises to its own children.
pub fn Uplink.ancestry(self) -> List<NodeId> {
  if @link is :attached(parent) { parent.ancestry + [@center] } else { [@center] }
}

// Whether a message belongs to the request or the place that's in hand.
pub fn Uplink.is_current(self, from: NodeId, ticket: Ticket) -> Bool {
  spec is_asked = @link is :asking(node, _) and node == from
  claim result == (ticket == @ticket and (is_asked or @parent() == from))

  ticket == @ticket and match @link {
    :resting => false
    :asking(node, _) => node == from
    :attached(parent) => parent.id == from
  }
}

// Every advert is checked, and not just the first, because two cut-off branches can each attach
// under the other before either hears of it. The loop shows once the ancestry has gone around.
pub fn Uplink.hear_advert(
  edit self,
  from: NodeId,
  ticket: Ticket,
  ancestry: [NodeId],
  owed: Displaced?,
  now: Duration,
) -> List<Envelope> {
  spec is_current = old @is_current(from, ticket)
  spec is_taken_up = old @link is :resting
    and ticket == old @ticket
    and owed is not none
    and not ancestry.has(old @center)
  claim if not is_current {
    @link == if is_taken_up { :asking(from, now) } else { old @link }
  }

  claim if is_current and ancestry.has(@center) { @link is not :attached(_) }
  claim if is_current and not ancestry.has(@center) {
    @link is :attached(parent) and parent.id == from and parent.ancestry == ancestry
  }

  refusal = @send(from, :leave(ticket))
  is_loop = ancestry.has(@center)
  if not @is_current(from, ticket) {
    // Its request displaced a center, but the answer was lost. If it refused the place now, a
    // waiting center could take it, and this one would have to displace a second, with no place to
    // keep.
    is_worth_taking_up = owed is not none and @has_just_given_up(ticket) and not is_loop
    return if is_worth_taking_up { @send_request(from, now) } else { [refusal] }
  }

  if is_loop { return [refusal] + @try_next_lead(now) }

  @link = :attached(Parent { id: from, ancestry: copy ancestry, heard_at: now })
  @leads = ancestry.filter(ancestor => ancestor != from)
  []
}

// Whether this is the ticket of a request that it gave up on, and it has made none since.
fn Uplink.has_just_given_up(self, ticket: Ticket) -> Bool {
  @link is :resting and ticket == @ticket
}

// A packet shows that the parent is still there, even if its adverts are being lost.
pub fn Uplink.hear_packet(edit self, from: NodeId, now: Duration) {
  if edit @link is :attached(parent) and parent.id == from { parent.heard_at = now }
}

pub fn Uplink.hear_turn_away(
  edit self,
  from: NodeId,
  ticket: Ticket,
  instead: NodeId?,
  now: Duration,
) -> List<Envelope> {
  if not @is_current(from, ticket) { return [] }
  if edit @displacer is some(displacer) and displacer.id == from { displacer.silent_since = now }

  // A node that's cut off is only worth asking again if it's the displacer.
  if instead is some(node) and (node != from or node == @displacer?.id) { return @ask(node, now) }
  @try_next_lead(now)
}

pub fn Uplink.hear_displace(
  edit self,
  from: NodeId,
  ticket: Ticket,
  by: NodeId,
  now: Duration,
) -> List<Envelope> {
  if not @is_current(from, ticket) { return [] }
  @displacer = Displacer { id: by, since: now, silent_since: now }
  @ask(by, now)
}

// `opening` is what this center has to offer below it in this tree.
pub fn Uplink.tick(edit self, opening: Strength?, timing: Timing, now: Duration) -> List<Envelope> {
  // A parent is kept until it has been silent for too long, and no longer.
  claim if old @link is :attached(parent) and now - parent.heard_at <= 800ms + timing.round_trip {
    @link == old @link
  } else {
    @link is not :attached(_)
  }

  if @displacer is some(displacer) and now - displacer.since > timing.keeping_limit() {
    @displacer = none
  }

  match @link {
    :resting => @ask(institute_id, now)
    :asking(_, since) if now - since <= timing.round_trip => []
    :asking(node, _) => if @waits_for(node, timing, now) {
      @send_request(node, now)
    } else {
      @try_next_lead(now)
    }
    :attached(parent) => if now - parent.heard_at > timing.silence_limit() {
      @try_next_lead(now)
    } else {
      [@send(parent.id, :report(@ticket, opening))]
    }
  }
}

// Whether a node that hasn't answered is worth asking again. Only the displacer is, since its place
// may be the only one, and only until it has been silent for as long as a neighbor may be.
fn Uplink.waits_for(self, node: NodeId, timing: Timing, now: Duration) -> Bool {
  @displacer is some(displacer)
    and displacer.id == node
    and now - displacer.silent_since <= timing.silence_limit()
}

pub fn Uplink.goodbye(self) -> Envelope? { @parent().map(parent => @send(parent, :leave(@ticket))) }

// The nearest ancestor comes first, since it's the one that has just lost a child.
fn Uplink.try_next_lead(edit self, now: Duration) -> List<Envelope> {
  if @leads.pop() is some(lead) { return @ask(lead, now) }
  @link = :resting
  []
}

// Starts a new request, which makes any answer to an earlier one stale.
fn Uplink.ask(edit self, node: NodeId, now: Duration) -> List<Envelope> {
  @ticket += 1
  @send_request(node, now)
}

// Asks for a place with the present ticket. A request is repeated this way, so that if the place
// was given and just the answer was lost, the adverts that follow aren't refused as stale.
fn Uplink.send_request(edit self, node: NodeId, now: Duration) -> List<Envelope> {
  @link = :asking(node, now)
  [@send(node, :ask(@ticket, @strength))]
}

fn Uplink.send(self, to: NodeId, message: ToParent) -> Envelope {
  Envelope { from: @center, to, stripe: @stripe, message: :up(message) }
}
