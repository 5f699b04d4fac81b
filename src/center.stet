// A classroom: a child in every stripe's tree, and a parent in just one. It learns about other
// nodes only from the messages that it's given, and acts only by the ones that it returns.
import ./playback { Fate, Playback }
import ./protocol {
  Envelope, NodeId, Timing, advertises_only, institute_id, resends, strength_in_own_stripe, watcher,
}
import ./relay { Relay }
import ./requester { Requester }
import ./schedule { Schedule, Stripe }
import ./uplink { Uplink }

pub type Center {
  pub readonly is_trusted: Bool,
  pub readonly relay: Relay,
  pub readonly uplinks: List<Uplink>,        // by stripe
  pub readonly requesters: List<Requester>,  // by stripe, or none at all if repair is off
  pub readonly playback: Playback,
}
  claim @relay.stripe < @uplinks.size
  claim every stripe, uplink in @uplinks { uplink.stripe == stripe and uplink.center == @relay.id }
  claim @requesters.size == (if @relay.allowance > 0 { @uplinks.size } else { 0 })
    and every stripe, requester in @requesters { requester.stripe == stripe }
  // It has no strength in the other trees, so it can't displace anyone there.
  claim every stripe, uplink in @uplinks {
    uplink.strength.capacity == (if stripe == @relay.stripe { @relay.capacity } else { 0 })
      and uplink.strength.is_trusted == (@is_trusted and uplink.strength.capacity > 0)
  }
  claim every method {
    @relay.id == old @relay.id
      and @relay.stripe == old @relay.stripe
      and @relay.capacity == old @relay.capacity
      and @relay.allowance == old @relay.allowance
      and @is_trusted == old @is_trusted
  }

pub fn Center.new(
  id: NodeId,
  assigned: Stripe,
  capacity: Size,
  schedule: Schedule,
  allowance: Size = 0,
  arrival: Duration = 0s,
  is_trusted: Bool = false,
) -> Center {
  require assigned < schedule.stripes
  claim result.relay.id == id
    and result.relay.stripe == assigned
    and result.is_trusted == is_trusted
  claim result.relay.capacity == capacity and result.playback.schedule == schedule
  claim result.relay.allowance == allowance and result.relay.resent == 0
  claim every requester in result.requesters {
    requester.arrival == arrival and requester.wanted.is_empty()
  }

  claim every uplink in result.uplinks { uplink.link is :resting }
  claim every fates in result.playback.fates { not fates.has(:played) and not fates.has(:repaired) }

  repaired_stripes = if allowance > 0 { schedule.stripes } else { 0 }
  strength = strength_in_own_stripe(capacity, is_trusted)
  Center {
    is_trusted,
    relay: Relay.new(id, assigned, capacity, allowance),
    uplinks: List.filled_by(schedule.stripes, stripe => {
      Uplink.new(id, stripe, if stripe == assigned { strength } else { watcher })
    }),
    requesters: List.filled_by(repaired_stripes, stripe => Requester.new(stripe, arrival)),
    playback: Playback.new(schedule),
  }
}

// Whether all the packets, and everything else that only a parent says, are in this stripe.
spec fn is_parent_only_in(stripe: Stripe, sent: [Envelope]) -> Bool {
  every envelope in sent {
    if envelope.message is :down(_) { envelope.stripe == stripe }
  }
}

// The ancestry that a center's parent gave it in its own stripe, if it has one, and then the
// center.
spec fn line_down_to(center: Center) -> [NodeId] {
  match center.uplinks[center.relay.stripe].link {
    :attached(parent) => parent.ancestry + [center.relay.id]
    else => [center.relay.id]
  }
}

// Whether each request for a place gives the center's own strength in that stripe.
spec fn asks_truthfully(center: Center, sent: [Envelope]) -> Bool {
  every envelope in sent {
    if envelope.message is :up(:ask(_, strength)) {
      center.uplinks.get(envelope.stripe) is some(uplink) and strength == uplink.strength
    }
  }
}

pub fn Center.receive(edit self, envelope: Envelope, now: Duration) -> List<Envelope> {
  require envelope.stripe < @uplinks.size
  claim is_parent_only_in(@relay.stripe, result)
  claim every sent in result { sent.from == @relay.id }
  claim asks_truthfully(self, result)

  // Trouble in one tree doesn't spread to another.
  claim every sent in result { sent.stripe == envelope.stripe }
  claim @uplinks.size == old @uplinks.size and every stripe in 0..@uplinks.size {
    if stripe != envelope.stripe { @uplinks[stripe] == (old @uplinks)[stripe] }
  }

  claim if envelope.stripe != @relay.stripe { @relay == old @relay }

  // The first copy of a packet in the assigned stripe goes to each child. No other is uploaded,
  // unless it's asked for.
  claim if envelope.message is :down(:packet(number, route)) {
    is_new = old @playback.fates[envelope.stripe][number] == :missing
    if is_new and envelope.stripe == @relay.stripe {
      result.size == @relay.children.size and every at, sent in result {
        sent.to == @relay.children[at].id
          and sent.message
            == :down(:packet(number, if route == :live { :live } else { :resent_above }))
      }
    } else {
      result.is_empty()
    }
  } else if envelope.message is not :repair(_) {
    every sent in result { sent.message is not :down(:packet(_, _)) }
  }

  // Its own child, in the assigned stripe, gets the first of the packets that it asks for which are
  // here and could still be played, until the allowance is spent. Nobody else gets any.
  claim if envelope.message is :repair(numbers) {
    if envelope.stripe == @relay.stripe and @relay.feeds(envelope.from) {
      held = numbers.filter(number => {
        @playback.fates[envelope.stripe].get(number) is some(:played | :repaired | :late)
          and now <= @playback.schedule.deadline(number)
      })

      resends(held[..min(held.size, @relay.allowance - old @relay.spent)], envelope, result)
    } else {
      result.is_empty()
    }
  }

  // What it resends is counted, and taken from its allowance. Nothing else is.
  spec resent = if envelope.message is :repair(_) { result.size } else { 0 }
  claim @relay.spent == old @relay.spent + resent and @relay.resent == old @relay.resent + resent

  // Only a beat makes it ask for packets.
  claim every sent in result { sent.message is not :repair(_) }

  // No message makes it forget a request. It notes a packet from before it arrived exactly when its
  // own child asks for that one.
  claim every stripe, before in old @requesters {
    after = @requesters[stripe]
    after.recent == before.recent and after.arrival == before.arrival and every number: Size {
      is_asked_for = envelope.message is :repair(numbers)
        and numbers.has(number)
        and stripe == envelope.stripe
        and stripe == @relay.stripe
        and @relay.feeds(envelope.from)
      after.wanted.has(number)
        == (before.wanted.has(number) or (is_asked_for and 100ms * number < before.arrival))
    }
  }

  // A request for packets doesn't break a child's silence, or change anyone's place.
  claim if envelope.message is :repair(_) {
    @relay.children == old @relay.children and @relay.kept == old @relay.kept
  }

  // An advert that names this center as an ancestor never wins it a parent, or keeps one.
  claim if envelope.message is :down(:advert(ticket, ancestry, _)) and ancestry.has(@relay.id) {
    before = (old @uplinks)[envelope.stripe]
    if before.is_current(envelope.from, ticket) {
      @uplinks[envelope.stripe].link is not :attached(_)
    } else {
      @uplinks[envelope.stripe].link == before.link
    }
  }

  // A center advertises its parent's ancestry with itself added, so a loop brings its own id back.
  claim advertises_only(line_down_to(self), result)

  // What it holds as its parent's ancestry is that of the last advert that it accepted.
  claim {
    before = (old @uplinks)[envelope.stripe]
    link = @uplinks[envelope.stripe].link
    if envelope.message is :down(:advert(ticket, ancestry, _))
        and before.is_current(envelope.from, ticket)
        and not ancestry.has(@relay.id) {
      link is :attached(parent) and parent.id == envelope.from and parent.ancestry == ancestry
    } else if link is :attached(parent) {
      before.link is :attached(was) and parent.id == was.id and parent.ancestry == was.ancestry
    }
  }

  // A message only costs it its parent if that parent turns it away or advertises a loop.
  claim {
    before = (old @uplinks)[envelope.stripe]
    is_dismissal = match envelope.message {
      :down(:turn_away(ticket, _) | :displace(ticket, _, _)) =>
        before.is_current(envelope.from, ticket)
      :down(:advert(ticket, ancestry, _)) =>
        before.is_current(envelope.from, ticket) and ancestry.has(@relay.id)
      else => false
    }

    if before.link is :attached(was) and not is_dismissal {
      @uplinks[envelope.stripe].parent() == was.id
    }
  }

  // Each packet or advert from its parent breaks that parent's silence, and nothing else does.
  claim if @uplinks[envelope.stripe].link is :attached(parent) {
    before = (old @uplinks)[envelope.stripe]
    is_heard = match envelope.message {
      :down(:packet(_, _)) => envelope.from == parent.id
      :down(:advert(ticket, _, _)) => before.is_current(envelope.from, ticket)
      else => false
    }

    if is_heard { parent.heard_at == now } else { before.link == :attached(parent) }
  }

  // It takes no new child while it's cut off, and never one of its own ancestors.
  claim every child in @relay.children {
    line = line_down_to(self)
    (old @relay).feeds(child.id) or (line[0] == institute_id and not line.has(child.id))
  }

  // Its relay answers each request in the assigned stripe.
  claim if envelope.stripe == @relay.stripe and envelope.message is :up(request) {
    Relay.receive(_, envelope.from, request, line_down_to(self), now) returned result
  }

  // The first news that it displaced a center makes it keep a free place for that one.
  claim if envelope.stripe == @relay.stripe
      and envelope.message
        is :down(:advert(ticket, _, some(owed)) | :displace(ticket, _, some(owed)))
      and ticket > old @relay.last_owed
      and old @relay.children.size + old @relay.kept.size < @relay.capacity {
    @relay.keeps_place_for(owed.id) or @relay.feeds(owed.id)
  }

  // Only a request takes a kept place away.
  claim if envelope.message is :down(_) {
    every place in old @relay.kept { @relay.kept.has(place) }
  }

  // It keeps a place for nobody else, and doesn't restart the time of one that's kept already.
  claim every place in @relay.kept {
    is_owed = envelope.message is :down(:advert(_, _, some(owed)) | :displace(_, _, some(owed)))
      and owed == place.center
    (old @relay.kept).has(place)
      or (is_owed and place.since == now and not (old @relay).keeps_place_for(place.center.id))
  }

  // Nothing counts as played except a packet that was here by its deadline, and each of those does.
  claim @playback.schedule == old @playback.schedule
  claim every stripe, fates in @playback.fates {
    every number, fate in fates {
      was = (old @playback.fates)[stripe][number]
      is_this_packet =
        stripe == envelope.stripe and envelope.message is :down(:packet(came, _)) and came == number
      is_in_time = was == :missing and is_this_packet and now <= @playback.schedule.deadline(number)
      (fate is :played | :repaired) == (was is :played | :repaired or is_in_time)
    }
  }

  // Every packet that comes is marked, late or not, and a mark is for good.
  claim every stripe, fates in @playback.fates {
    every number, fate in fates {
      was = (old @playback.fates)[stripe][number]
      is_this_packet =
        stripe == envelope.stripe and envelope.message is :down(:packet(came, _)) and came == number
      if was == :missing and is_this_packet { fate != :missing } else { fate == was }
    }
  }

  // A packet counts as repaired exactly if its first copy is in time, and had been resent.
  claim if envelope.message is :down(:packet(number, route))
      and old @playback.fates[envelope.stripe][number] == :missing {
    (@playback.fates[envelope.stripe][number] == :repaired)
      == (route != :live and now <= @playback.schedule.deadline(number))
  }

  Envelope { from, stripe, message, .. } = envelope
  if stripe == @relay.stripe
      and message is :down(:advert(ticket, _, some(owed)) | :displace(ticket, _, some(owed))) {
    @relay.keep_place(owed, ticket, now)
  }

  match message {
    :up(request) if stripe == @relay.stripe =>
      @relay.receive(from, request, @uplinks[stripe].ancestry(), now)
    :repair(numbers) if stripe == @relay.stripe => {
      if @relay.has_child(from) and edit @requesters.get(stripe) is some(requester) {
        requester.hear_child(numbers)
      }

      @relay.resend(from, numbers.filter(number => @playback.can_resend(stripe, number, now)))
    }
    :up(_) | :repair(_) => []
    :down(:advert(ticket, ancestry, owed)) =>
      @uplinks[stripe].hear_advert(from, ticket, ancestry, owed, now)
    :down(:turn_away(ticket, instead)) =>
      @uplinks[stripe].hear_turn_away(from, ticket, instead, now)
    :down(:displace(ticket, by, _)) => @uplinks[stripe].hear_displace(from, ticket, by, now)
    :down(:packet(number, route)) => {
      @uplinks[stripe].hear_packet(from, now)
      is_first_copy = @playback.receive(stripe, number, route, now)
      if is_first_copy and stripe == @relay.stripe {
        @relay.forward(number, route.passed_on())
      } else {
        []
      }
    }
  }
}

// Call this once each beat.
pub fn Center.tick(edit self, timing: Timing, now: Duration) -> List<Envelope> {
  claim is_parent_only_in(@relay.stripe, result)
  claim every sent in result { sent.from == @relay.id }
  claim every sent in result { sent.message is not (:down(:packet(_, _)) | :repair(_)) }
  claim @playback == old @playback and identical(@requesters, old @requesters)
  claim @relay.spent == old @relay.spent and @relay.resent == old @relay.resent
  claim advertises_only(line_down_to(old self), result)
  claim asks_truthfully(self, result)

  // Time passing can cost a center a parent, but can't give it one or change an ancestry.
  claim @uplinks.size == old @uplinks.size and every stripe, uplink in @uplinks {
    uplink.link is not :attached(_) or uplink.link == (old @uplinks)[stripe].link
  }

  // It keeps each neighbor until that one has been silent for too long, and no longer.
  spec limit = 800ms + timing.round_trip
  claim @relay.children == (old @relay.children).filter(child => now - child.heard_at <= limit)
  claim every stripe, before in old @uplinks {
    if before.link is :attached(parent) {
      (@uplinks[stripe].link is :attached(_)) == (now - parent.heard_at <= limit)
    }
  }

  // A kept place lasts longer, but not for good.
  claim @relay.kept
    == (old @relay.kept).filter(place => now - place.since <= 800ms + timing.round_trip * 10)

  var sent = @relay.tick(@uplinks[@relay.stripe].ancestry(), timing, now)
  for edit uplink in @uplinks {
    opening = if uplink.stripe == @relay.stripe { @relay.opening() } else { none }
    sent.append(uplink.tick(opening, timing, now))
  }

  sent
}

// Renews the allowance, and asks for what's overdue. Call this once each beat, after `tick`, and go
// on after the lecture has ended.
pub fn Center.tick_repair(edit self, timing: Timing, now: Duration) -> List<Envelope> {
  claim @relay.spent == 0 and @relay.resent == old @relay.resent
  claim @relay.children == old @relay.children and @relay.kept == old @relay.kept
  claim @uplinks == old @uplinks and @playback == old @playback
  claim if @relay.allowance == 0 { result.is_empty() }

  // It asks only its present parent in a stripe, and only for packets that it lacks.
  claim every sent in result {
    sent.from == @relay.id
      and sent.stripe < @uplinks.size
      and @uplinks[sent.stripe].parent() == sent.to
      and sent.message is :repair(numbers)
      and every number in numbers { @playback.fates[sent.stripe].get(number) == Fate.missing }
  }

  // Its depth is the length of the ancestry that it last accepted there.
  claim before Requester.request(requester, marks, depth, given, at) {
    (old @uplinks)[requester.stripe].link is :attached(parent)
      and depth == parent.ancestry.size
      and marks == old @playback
      and given == timing
      and at == now
  }

  @relay.renew_allowance()
  var sent = List<Envelope>()
  for edit requester in @requesters {
    stripe = requester.stripe
    :attached(parent) = @uplinks[stripe].link else continue
    numbers = requester.request(@playback, parent.ancestry.size, timing, now)
    if not numbers.is_empty() {
      sent.push(Envelope { from: @relay.id, to: parent.id, stripe, message: :repair(numbers) })
    }
  }

  sent
}

// What a center says as it leaves on purpose, so that its neighbors needn't wait out its silence.
pub fn Center.goodbyes(self) -> List<Envelope> {
  claim is_parent_only_in(@relay.stripe, result)
  claim every sent in result { sent.from == @relay.id }
  claim every sent in result { sent.message is :down(:turn_away(_, _)) | :up(:leave(_)) }

  @relay.goodbyes() + @uplinks.filter_map(uplink => uplink.goodbye())
}
