// Plays a plan out. It keeps the clock and carries messages, and leaves every decision to the
// nodes.
import ./center { Center }
import ./institute { Institute }
import ./network { Delivery, Network }
import ./plan { Plan }
import ./protocol { Envelope, NodeId, beat, institute_id }
import ./schedule { PacketNumber, Stripe, sent_at }

pub type Simulation {
  pub readonly plan: Plan,
  pub readonly institute: Institute,
  pub readonly centers: List<Center>,  // center 1 is first
  network: Network,
}
  // Each node has the capacity, stripe, trust and deadlines that the plan gives it, throughout.
  claim @centers.size == @plan.classrooms.size and every at, center in @centers {
    center.relay.id == at + 1
      and center.relay.capacity == @plan.classrooms[at].capacity
      and center.relay.stripe == @plan.classrooms[at].stripe
      and center.is_trusted == @plan.classrooms[at].is_trusted
      and center.relay.allowance == @plan.allowance()
      and center.playback.schedule == @plan.schedule
  }
  claim @institute.feeds == @plan.feeds and @institute.relays.size == @plan.schedule.stripes
  claim @institute.allowance == @plan.allowance() and @institute.schedule == @plan.schedule
  claim every method { identical(@plan, old @plan) }

type Event = tick | tick_repair | broadcast(PacketNumber) | leave(NodeId)

// Whether each center that speaks as a parent does so in the stripe that it was assigned.
spec fn keeps_to_stripes(plan: Plan, sent: [Envelope]) -> Bool {
  every envelope in sent {
    if envelope.message is :down(_) and envelope.from != institute_id {
      plan.classrooms.get(envelope.from - 1) is some(room) and room.stripe == envelope.stripe
    }
  }
}

// Whether no packet goes out in more copies than its sender can upload. What's resent comes out of
// the allowance instead.
spec fn keeps_to_capacities(plan: Plan, sent: [Envelope]) -> Bool {
  every envelope in sent {
    if envelope.message is :down(:packet(_, :resent)) {
      sent.size <= plan.allowance()
    } else if envelope.message is :down(:packet(_, _)) {
      copies = sent.count(other => other.stripe == envelope.stripe)
      if envelope.from == institute_id {
        copies <= plan.feeds
      } else {
        plan.classrooms.get(envelope.from - 1) is some(room) and copies <= room.capacity
      }
    }
  }
}

pub fn run(plan: Plan) -> Simulation {
  claim identical(result.plan, plan)

  run_filtered(plan, _ => true)
}

// Asks `lets_through` about each message that reaches a node, and drops those that it refuses.
// Tests use this to watch a run, and to lose a message of their choice.
pub fn run_filtered(plan: Plan, lets_through: fn(Delivery) -> Bool) -> Simulation {
  claim identical(result.plan, plan)

  // Whatever is put on the network keeps to the plan.
  claim before Network.send(_, sent, _) { keeps_to_stripes(plan, sent) }
  claim before Network.send(_, sent, _) { keeps_to_capacities(plan, sent) }
  claim before Network.send(_, sent, _) {
    plan.allowance() > 0 or every envelope in sent { envelope.message is not :repair(_) }
  }

  // A center judges a packet by the time at which the network delivered it, and to that center.
  claim before Center.receive(center, envelope, now) {
    last Network.next returned some(delivery)
      and delivery.at == now
      and delivery.envelope == envelope
      and envelope.to == center.relay.id
  }

  var simulation = Simulation.new(plan)
  for (now, event) in agenda(plan) {
    simulation.deliver_until(now, lets_through)
    simulation.perform(event, now)
  }

  simulation.deliver_until(none, lets_through)
  simulation
}

fn agenda(plan: Plan) -> List<(Duration, Event)> {
  var events = List.filled_by(plan.schedule.packets, n => (sent_at(n), Event.broadcast(n)))
  var now = -plan.lead_in
  while now < plan.freeze_time() {
    events.push((now, :tick))
    now += beat
  }

  // The sort is stable, so at each beat the trees are tended first.
  if plan.end_of_repair() is some(last_deadline) {
    now = -plan.lead_in
    while now <= last_deadline {
      events.push((now, :tick_repair))
      now += beat
    }
  }

  for at, room in plan.classrooms {
    if room.departure is some(departure) and departure.manner == :leave {
      events.push((departure.at, :leave(at + 1)))
    }
  }

  events.sorted_by(((at, _)) => at)
}

fn Simulation.new(plan: Plan) -> Simulation {
  Simulation {
    plan,
    institute: Institute.new(plan.schedule, plan.feeds, plan.allowance()),
    centers: List.filled_by(plan.classrooms.size, at => {
      room = plan.classrooms[at]
      arrival = room.late_arrival else 0s
      Center.new(
        at + 1,
        room.stripe,
        room.capacity,
        plan.schedule,
        plan.allowance(),
        arrival,
        room.is_trusted,
      )
    }),
    network: Network.new(plan.conditions, plan.seed),
  }
}

fn Simulation.perform(edit self, event: Event, now: Duration) {
  match event {
    :broadcast(number) => {
      sent = @institute.broadcast(number)

      // run_filtered claims that whatever is sent keeps to the capacities. The institute counts its
      // copies by its children, so these steps lead the prover from there to the plan's feeds.
      prove every stripe in 0..@institute.relays.size {
        sent.count(other => other.stripe == stripe) <= @plan.feeds
      }

      prove keeps_to_capacities(@plan, sent)
      @network.send(sent, now)
    }
    :leave(id) => @network.send(@center(id).goodbyes(), now)
    :tick => {
      timing = @plan.conditions.timing()
      @network.send(@institute.tick(timing, now), now)
      for id in 1..=@centers.size {
        if @is_present(id, now) { @network.send(@centers[id - 1].tick(timing, now), now) }
      }
    }
    :tick_repair => {
      timing = @plan.conditions.timing()
      @institute.renew_allowance()
      for id in 1..=@centers.size {
        if @is_present(id, now) {
          @network.send(@centers[id - 1].tick_repair(timing, now), now)
        }
      }
    }
  }
}

fn Simulation.deliver_until(edit self, until: Duration?, lets_through: fn(Delivery) -> Bool) {
  while @network.next(until) is some(delivery) { @deliver(delivery, lets_through) }
}

fn Simulation.deliver(edit self, delivery: Delivery, lets_through: fn(Delivery) -> Bool) {
  Delivery { at: now, envelope } = delivery
  if not @is_present(envelope.to, now) { return }

  // Once the trees are frozen, only packets and requests for them are delivered.
  if now > @plan.freeze_time() and envelope.message is not (:down(:packet(_, _)) | :repair(_)) {
    return
  }

  if not lets_through(delivery) { return }
  replies = if envelope.to == institute_id {
    @institute.receive(envelope, now)
  } else {
    @centers[envelope.to - 1].receive(envelope, now)
  }

  @network.send(replies, now)
}

fn Simulation.is_present(self, id: NodeId, now: Duration) -> Bool {
  id == institute_id or @plan.classrooms[id - 1].is_present(now)
}

// Whether a node is still there when the lecture ends.
pub fn Simulation.remains(self, id: NodeId) -> Bool { @is_present(id, @plan.schedule.length()) }

pub fn Simulation.center(self, id: NodeId) -> read Center { @centers[id - 1] }

// Whether the parent has a place for the child in this tree, the child takes it for its parent, and
// both are still there at the end.
pub spec fn Simulation.is_link(self, parent: NodeId, child: NodeId, stripe: Stripe) -> Bool {
  if parent > @centers.size or child > @centers.size or child == institute_id { return false }
  relay = if parent == institute_id {
    @institute.relays.get(stripe)
  } else {
    @centers[parent - 1].relay
  }

  relay is some(above)
    and above.stripe == stripe
    and above.feeds(child)
    and @centers[child - 1].uplinks.get(stripe) is some(below)
    and below.link is :attached(believed)
    and believed.id == parent
    and @remains(parent)
    and @remains(child)
}

// A node's children in one tree, in order. A link only counts if both ends remain and agree on it.
pub fn Simulation.children(self, parent: NodeId, stripe: Stripe) -> List<NodeId> {
  claim every child in result { @is_link(parent, child, stripe) }
  claim every child: NodeId {
    if @is_link(parent, child, stripe) { result.has(child) }
  }

  // No tree shows a node over its capacity, or relaying another stripe than its own.
  claim if parent == institute_id {
    result.size <= @plan.feeds
  } else {
    room = @plan.classrooms[parent - 1]
    result.size <= if stripe == room.stripe { room.capacity } else { 0 }
  }

  relay = if parent == institute_id { @institute.relays[stripe] } else { @center(parent).relay }
  if relay.stripe != stripe or not @remains(parent) { return [] }
  ids = relay.children.map(child => child.id)
  ids.filter(id => @hangs_under(id, parent, stripe)).sorted()
}

// Whether a center remains, and takes this node for its parent in one tree.
fn Simulation.hangs_under(self, id: NodeId, parent: NodeId, stripe: Stripe) -> Bool {
  @remains(id) and @center(id).uplinks[stripe].parent() == parent
}

// The centers that are connected to the institute in one tree, each after its parent.
pub fn Simulation.connected(self, stripe: Stripe) -> List<NodeId> {
  claim every at, id in result {
    @is_link(institute_id, id, stripe) or any above in result[..at] { @is_link(above, id, stripe) }
  }

  // Nobody who hangs under the institute, or under one of these, is left out.
  claim every parent: NodeId {
    every child: NodeId {
      if (parent == institute_id or result.has(parent)) and @is_link(parent, child, stripe) {
        result.has(child)
      }
    }
  }

  var found = @children(institute_id, stripe), done = 0
  while done < found.size {
    invariant every at in 0..done {
      every child: NodeId {
        if @is_link(found[at], child, stripe) { found.has(child) }
      }
    }

    found.append(@children(found[done], stripe))
    done += 1
  }

  found
}
