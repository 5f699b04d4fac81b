// A classroom: a child in every stripe's tree, and a parent in just one. It learns about other
// nodes only from the messages that it's given, and acts only by the ones that it returns.
import ./playback { Fate, Playback }
import ./protocol {
  Envelope, NodeId, Ticket, Timing, advertises_only, institute_id, resends, strength_in_own_stripe,
  watcher,
}
import ./relay { Relay }
import ./requester { Requester }
import ./schedule { Schedule, Stripe }
import ./uplink { Uplink }

part promises

pub type Center {
  pub readonly is_trusted: Bool,
  pub readonly relay: Relay,
  pub readonly uplinks: List<Uplink>,        // by stripe
  pub readonly requesters: List<Requester>,  // by stripe, or none at all if repair is off
  pub readonly playback: Playback,
}
  claim @relay.stripe < @uplinks.size
  claim every stripe, uplink in @uplinks { uplink.stripe == stripe and uplink.center == @relay.id }
  claim @requesters.size == (if @relay.allowance > 0 { @uplinks.size } else { 0 })
    and every stripe, requester in @requesters { requester.stripe == stripe }
  // It has no strength in the other trees, so it can't displace anyone there.
  claim every stripe, uplink in @uplinks {
    uplink.strength.capacity == (if stripe == @relay.stripe { @relay.capacity } else { 0 })
      and uplink.strength.is_trusted == (@is_trusted and uplink.strength.capacity > 0)
  }
  claim every method {
    @relay.id == old @relay.id
      and @relay.stripe == old @relay.stripe
      and @relay.capacity == old @relay.capacity
      and @relay.allowance == old @relay.allowance
      and @is_trusted == old @is_trusted
  }

pub fn Center.new(
  id: NodeId,
  assigned: Stripe,
  capacity: Size,
  schedule: Schedule,
  allowance: Size = 0,
  arrival: Duration = 0s,
  is_trusted: Bool = false,
) -> Center {
  require assigned < schedule.stripes
  claim result.relay.id == id
    and result.relay.stripe == assigned
    and result.is_trusted == is_trusted
  claim result.relay.capacity == capacity and result.playback.schedule == schedule
  claim result.relay.allowance == allowance and result.relay.resent == 0
  claim every requester in result.requesters {
    requester.arrival == arrival and requester.wanted.is_empty()
  }

  claim every uplink in result.uplinks { uplink.link is :resting }
  claim every fates in result.playback.fates { not fates.has(:played) and not fates.has(:repaired) }

  repaired_stripes = if allowance > 0 { schedule.stripes } else { 0 }
  strength = strength_in_own_stripe(capacity, is_trusted)
  Center {
    is_trusted,
    relay: Relay.new(id, assigned, capacity, allowance),
    uplinks: List.filled_by(schedule.stripes, stripe => {
      Uplink.new(id, stripe, if stripe == assigned { strength } else { watcher })
    }),
    requesters: List.filled_by(repaired_stripes, stripe => Requester.new(stripe, arrival)),
    playback: Playback.new(schedule),
  }
}

// Whether all the packets, and everything else that only a parent says, are in this stripe.
spec fn is_parent_only_in(stripe: Stripe, sent: [Envelope]) -> Bool {
  every envelope in sent {
    if envelope.message is :down(_) { envelope.stripe == stripe }
  }
}

// The ancestry that a center's parent gave it in its own stripe, if it has one, and then the
// center.
spec fn line_down_to(center: Center) -> [NodeId] {
  match center.uplinks[center.relay.stripe].link {
    :attached(parent) => parent.ancestry + [center.relay.id]
    else => [center.relay.id]
  }
}

// Whether each request for a place gives the center's own strength in that stripe.
spec fn asks_truthfully(center: Center, sent: [Envelope]) -> Bool {
  every envelope in sent {
    if envelope.message is :up(:ask(_, strength)) {
      center.uplinks.get(envelope.stripe) is some(uplink) and strength == uplink.strength
    }
  }
}

// The claims that take `call` are spelled out in promises.stet, under the same headings.
pub fn Center.receive(edit self, envelope: Envelope, now: Duration) -> List<Envelope> {
  require envelope.stripe < @uplinks.size
  spec call = Call { before: old self, envelope, now, sent: result }
  claim is_parent_only_in(@relay.stripe, result)
  claim every sent in result { sent.from == @relay.id }
  claim asks_truthfully(self, result)

  // Trouble in one tree doesn't spread to another.
  claim every sent in result { sent.stripe == envelope.stripe }
  claim if envelope.stripe != @relay.stripe { @relay == old @relay }
  claim @uplinks.size == old @uplinks.size and every stripe in 0..@uplinks.size {
    if stripe != envelope.stripe { @uplinks[stripe] == (old @uplinks)[stripe] }
  }

  // Packets. No message moves their deadlines.
  claim @playback.schedule == old @playback.schedule
  claim @forwards_just_first_copies(call)
  claim @plays_just_what_is_in_time(call)
  claim @marks_each_packet_once(call)

  // Repair. Only a beat makes it ask for packets.
  claim every sent in result { sent.message is not :repair(_) }
  claim @resends_just_what_it_may(call)
  claim @counts_what_it_resends(call)
  claim @marks_repairs(call)
  claim @remembers_requests(call)
  claim @repairs_without_changing_places(call)

  // Parents. It advertises its parent's ancestry and itself, so a loop brings its own id back.
  claim advertises_only(line_down_to(self), result)
  claim @refuses_loops(call)
  claim @holds_last_accepted_ancestry(call)
  claim @keeps_parent_unless_dismissed(call)
  claim @notes_when_parent_is_heard(call)

  // Children. Its relay answers each request in the assigned stripe.
  claim @admits_no_ancestor_and_none_while_cut_off(call)
  claim if envelope.stripe == @relay.stripe and envelope.message is :up(request) {
    Relay.receive(_, envelope.from, request, line_down_to(self), now) returned result
  }

  // Kept places.
  claim @keeps_place_that_it_owes(call)
  claim @keeps_no_other_place(call)
  claim @loses_kept_place_only_to_request(call)

  Envelope { from, stripe, message, .. } = envelope
  if stripe == @relay.stripe
      and message is :down(:advert(ticket, _, some(owed)) | :displace(ticket, _, some(owed))) {
    @relay.keep_place(owed, ticket, now)
  }

  match message {
    :up(request) if stripe == @relay.stripe =>
      @relay.receive(from, request, @uplinks[stripe].ancestry(), now)
    :repair(numbers) if stripe == @relay.stripe => {
      if @relay.has_child(from) and edit @requesters.get(stripe) is some(requester) {
        requester.hear_child(numbers)
      }

      @relay.resend(from, numbers.filter(number => @playback.can_resend(stripe, number, now)))
    }
    :up(_) | :repair(_) => []
    :down(:advert(ticket, ancestry, owed)) =>
      @uplinks[stripe].hear_advert(from, ticket, ancestry, owed, now)
    :down(:turn_away(ticket, instead)) =>
      @uplinks[stripe].hear_turn_away(from, ticket, instead, now)
    :down(:displace(ticket, by, _)) => @uplinks[stripe].hear_displace(from, ticket, by, now)
    :down(:packet(number, route)) => {
      @uplinks[stripe].hear_packet(from, now)
      is_first_copy = @playback.receive(stripe, number, route, now)
      if is_first_copy and stripe == @relay.stripe {
        @relay.forward(number, route.passed_on())
      } else {
        []
      }
    }
  }
}

// Tends the trees. Call this once each beat, until they freeze.
pub fn Center.tick(edit self, timing: Timing, now: Duration) -> List<Envelope> {
  claim is_parent_only_in(@relay.stripe, result)
  claim every sent in result { sent.from == @relay.id }
  claim every sent in result { sent.message is not (:down(:packet(_, _)) | :repair(_)) }
  claim @playback == old @playback and identical(@requesters, old @requesters)
  claim @relay.spent == old @relay.spent and @relay.resent == old @relay.resent
  claim advertises_only(line_down_to(old self), result)
  claim asks_truthfully(self, result)

  // Time passing can cost a center a parent, but can't give it one or change an ancestry.
  claim @uplinks.size == old @uplinks.size and every stripe, uplink in @uplinks {
    uplink.link is not :attached(_) or uplink.link == (old @uplinks)[stripe].link
  }

  // It keeps each neighbor until that one has been silent for too long, and no longer.
  spec limit = 800ms + timing.round_trip
  claim @relay.children == (old @relay.children).filter(child => now - child.heard_at <= limit)
  claim every stripe, before in old @uplinks {
    if before.link is :attached(parent) {
      (@uplinks[stripe].link is :attached(_)) == (now - parent.heard_at <= limit)
    }
  }

  // A kept place lasts longer, but not for good.
  claim @relay.kept
    == (old @relay.kept).filter(place => now - place.since <= 800ms + timing.round_trip * 10)

  var sent = @relay.tick(@uplinks[@relay.stripe].ancestry(), timing, now)
  for edit uplink in @uplinks {
    opening = if uplink.stripe == @relay.stripe { @relay.opening() } else { none }
    sent.append(uplink.tick(opening, timing, now))
  }

  sent
}

// Renews the allowance, and asks for what's overdue. With repair, call this once each beat up to
// the last deadline. It comes after `tick`, so that it doesn't ask a parent that has just been
// dropped.
pub fn Center.tick_repair(edit self, timing: Timing, now: Duration) -> List<Envelope> {
  claim @relay.spent == 0 and @relay.resent == old @relay.resent
  claim @relay.children == old @relay.children and @relay.kept == old @relay.kept
  claim @uplinks == old @uplinks and @playback == old @playback
  claim if @relay.allowance == 0 { result.is_empty() }

  // It asks only its present parent in a stripe, and only for packets that it lacks.
  claim every sent in result {
    sent.from == @relay.id
      and sent.stripe < @uplinks.size
      and @uplinks[sent.stripe].parent() == sent.to
      and sent.message is :repair(numbers)
      and every number in numbers { @playback.fates[sent.stripe].get(number) == Fate.missing }
  }

  // Its depth is the length of the ancestry that it last accepted there.
  claim before Requester.request(requester, marks, depth, given, at) {
    (old @uplinks)[requester.stripe].link is :attached(parent)
      and depth == parent.ancestry.size
      and marks == old @playback
      and given == timing
      and at == now
  }

  @relay.renew_allowance()
  var sent = List<Envelope>()
  for edit requester in @requesters {
    stripe = requester.stripe
    :attached(parent) = @uplinks[stripe].link else continue
    numbers = requester.request(@playback, parent.ancestry.size, timing, now)
    if not numbers.is_empty() {
      sent.push(Envelope { from: @relay.id, to: parent.id, stripe, message: :repair(numbers) })
    }
  }

  sent
}

// What a center says as it leaves on purpose, so that its neighbors needn't wait out its silence.
pub fn Center.goodbyes(self) -> List<Envelope> {
  claim is_parent_only_in(@relay.stripe, result)
  claim every sent in result { sent.from == @relay.id }
  claim every sent in result { sent.message is :down(:turn_away(_, _)) | :up(:leave(_)) }

  @relay.goodbyes() + @uplinks.filter_map(uplink => uplink.goodbye())
}
