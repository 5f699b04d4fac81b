// What a center promises about each message that it's given, by subject. Center.receive claims each
// of these, with `self` as the center is afterward.
//
// Only proofs use them. They spell each rule out again on purpose, so that a slip in the code isn't
// repeated here.
part of center

// One call of Center.receive: the center as it was, what it was given and what it sent.
spec data Call { before: Center, envelope: Envelope, now: Duration, sent: List<Envelope> }
  where envelope.stripe < before.uplinks.size

// The center's uplink in the message's stripe, as it was.
spec fn Call.old_uplink(self) -> Uplink { @before.uplinks[@envelope.stripe] }

// Whether a message that quotes this ticket is about the request or the place that was in hand.
spec fn Call.is_current(self, ticket: Ticket) -> Bool {
  @old_uplink().is_current(@envelope.from, ticket)
}

// Whether the message is the first copy of this packet.
spec fn Call.is_first_copy_of(self, stripe: Int, number: Int) -> Bool {
  stripe == @envelope.stripe
    and @envelope.message is :down(:packet(came, _))
    and came == number
    and @before.playback.fates[stripe][number] == :missing
}

// ## Packets

// The first copy of a packet in the assigned stripe goes to each child. No other is uploaded,
// unless it's asked for.
spec fn Center.forwards_just_first_copies(self, call: Call) -> Bool {
  Call { envelope, sent, .. } = call
  match envelope.message {
    :down(:packet(number, route)) => if call.is_first_copy_of(@relay.stripe, number) {
      sent.size == @relay.children.size and every at, reply in sent {
        reply.to == @relay.children[at].id
          and reply.message
            == :down(:packet(number, if route == :live { :live } else { :resent_above }))
      }
    } else {
      sent.is_empty()
    }
    :repair(_) => true
    else => every reply in sent { reply.message is not :down(:packet(_, _)) }
  }
}

// Nothing counts as played except a packet that was here by its deadline, and each of those does.
spec fn Center.plays_just_what_is_in_time(self, call: Call) -> Bool {
  every stripe, fates in @playback.fates {
    every number, fate in fates {
      was_played = call.before.playback.fates[stripe][number] is :played | :repaired
      is_in_time =
        call.is_first_copy_of(stripe, number) and call.now <= @playback.schedule.deadline(number)
      (fate is :played | :repaired) == (was_played or is_in_time)
    }
  }
}

// Every packet that comes is marked, late or not, and a mark is for good.
spec fn Center.marks_each_packet_once(self, call: Call) -> Bool {
  every stripe, fates in @playback.fates {
    every number, fate in fates {
      if call.is_first_copy_of(stripe, number) {
        fate != :missing
      } else {
        fate == call.before.playback.fates[stripe][number]
      }
    }
  }
}

// ## Repair

// Its own child, in the assigned stripe, gets the first of the packets that it asks for which are
// here and could still be played, until the allowance is spent. Nobody else gets any.
spec fn Center.resends_just_what_it_may(self, call: Call) -> Bool {
  Call { before, envelope, now, sent } = call
  :repair(numbers) = envelope.message else return true
  if envelope.stripe != @relay.stripe or not @relay.feeds(envelope.from) { return sent.is_empty() }
  held = numbers.filter(number => {
    @playback.fates[envelope.stripe].get(number) is some(:played | :repaired | :late)
      and now <= @playback.schedule.deadline(number)
  })

  resends(held[..min(held.size, @relay.allowance - before.relay.spent)], envelope, sent)
}

// What it resends is counted, and taken from its allowance. Nothing else is.
spec fn Center.counts_what_it_resends(self, call: Call) -> Bool {
  resent = if call.envelope.message is :repair(_) { call.sent.size } else { 0 }
  @relay.spent == call.before.relay.spent + resent
    and @relay.resent == call.before.relay.resent + resent
}

// A packet counts as repaired exactly if its first copy is in time, and had been resent.
spec fn Center.marks_repairs(self, call: Call) -> Bool {
  Call { envelope, now, .. } = call
  if envelope.message is :down(:packet(number, route))
      and call.is_first_copy_of(envelope.stripe, number) {
    (@playback.fates[envelope.stripe][number] == :repaired)
      == (route != :live and now <= @playback.schedule.deadline(number))
  } else {
    true
  }
}

// No message makes it forget a request. It notes a packet from before it arrived exactly when its
// own child asks for that one.
spec fn Center.remembers_requests(self, call: Call) -> Bool {
  envelope = call.envelope
  every stripe, was in call.before.requesters {
    after = @requesters[stripe]
    after.recent == was.recent and after.arrival == was.arrival and every number: Size {
      is_asked_for = envelope.message is :repair(numbers)
        and numbers.has(number)
        and stripe == envelope.stripe
        and stripe == @relay.stripe
        and @relay.feeds(envelope.from)
      after.wanted.has(number)
        == (was.wanted.has(number) or (is_asked_for and 100ms * number < was.arrival))
    }
  }
}

// A request for packets doesn't break a child's silence, or change anyone's place.
spec fn Center.repairs_without_changing_places(self, call: Call) -> Bool {
  call.envelope.message is not :repair(_)
    or (@relay.children == call.before.relay.children and @relay.kept == call.before.relay.kept)
}

// ## Parents

// An advert that names this center as an ancestor never wins it a parent, or keeps one.
spec fn Center.refuses_loops(self, call: Call) -> Bool {
  :down(:advert(ticket, ancestry, _)) = call.envelope.message else return true
  if not ancestry.has(@relay.id) { return true }
  link = @uplinks[call.envelope.stripe].link
  if call.is_current(ticket) { link is not :attached(_) } else { link == call.old_uplink().link }
}

// What it holds as its parent's ancestry is that of the last advert that it accepted.
spec fn Center.holds_last_accepted_ancestry(self, call: Call) -> Bool {
  link = @uplinks[call.envelope.stripe].link
  if call.envelope.message is :down(:advert(ticket, ancestry, _))
      and call.is_current(ticket)
      and not ancestry.has(@relay.id) {
    link is :attached(parent) and parent.id == call.envelope.from and parent.ancestry == ancestry
  } else if link is :attached(parent) {
    call.old_uplink().link is :attached(was)
      and parent.id == was.id
      and parent.ancestry == was.ancestry
  } else {
    true
  }
}

// A message only costs it its parent if that parent turns it away or advertises a loop.
spec fn Center.keeps_parent_unless_dismissed(self, call: Call) -> Bool {
  :attached(was) = call.old_uplink().link else return true
  is_dismissal = match call.envelope.message {
    :down(:turn_away(ticket, _) | :displace(ticket, _, _)) => call.is_current(ticket)
    :down(:advert(ticket, ancestry, _)) => call.is_current(ticket) and ancestry.has(@relay.id)
    else => false
  }

  is_dismissal or @uplinks[call.envelope.stripe].parent() == was.id
}

// Each packet or advert from its parent breaks that parent's silence, and nothing else does.
spec fn Center.notes_when_parent_is_heard(self, call: Call) -> Bool {
  :attached(parent) = @uplinks[call.envelope.stripe].link else return true
  is_heard = match call.envelope.message {
    :down(:packet(_, _)) => call.envelope.from == parent.id
    :down(:advert(ticket, _, _)) => call.is_current(ticket)
    else => false
  }

  if is_heard { parent.heard_at == call.now } else { call.old_uplink().link == :attached(parent) }
}

// ## Children

// It takes no new child while it's cut off, and never one of its own ancestors.
spec fn Center.admits_no_ancestor_and_none_while_cut_off(self, call: Call) -> Bool {
  line = line_down_to(self)
  every child in @relay.children {
    call.before.relay.feeds(child.id) or (line[0] == institute_id and not line.has(child.id))
  }
}

// ## Kept places

// The first news that it displaced a center makes it keep a free place for that one.
spec fn Center.keeps_place_that_it_owes(self, call: Call) -> Bool {
  Call { before, envelope, .. } = call
  :down(:advert(ticket, _, some(owed)) | :displace(ticket, _, some(owed))) =
    envelope.message else return true
  is_due = envelope.stripe == @relay.stripe
    and ticket > before.relay.last_owed
    and before.relay.children.size + before.relay.kept.size < @relay.capacity
  not is_due or @relay.keeps_place_for(owed.id) or @relay.feeds(owed.id)
}

// It keeps a place for nobody else, and doesn't restart the time of one that's kept already.
spec fn Center.keeps_no_other_place(self, call: Call) -> Bool {
  Call { before, envelope, now, .. } = call
  every place in @relay.kept {
    is_owed = envelope.message is :down(:advert(_, _, some(owed)) | :displace(_, _, some(owed)))
      and owed == place.center
    before.relay.kept.has(place)
      or (is_owed and place.since == now and not before.relay.keeps_place_for(place.center.id))
  }
}

// Only a request takes a kept place away.
spec fn Center.loses_kept_place_only_to_request(self, call: Call) -> Bool {
  call.envelope.message is not :down(_)
    or every place in call.before.relay.kept { @relay.kept.has(place) }
}
