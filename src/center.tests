import ./nodes { down, request, timing, trusted, two_stripes, untrusted, up }
import ./protocol { Displaced, Route, ToChild }

// Center 7, which relays stripe 1 to center 8, and gets both stripes from the institute.
fn relaying_center(allowance: Size = 0) -> Center {
  var center = Center.new(7, 1, 3, two_stripes, allowance)
  expect center.tick(timing, 0s)
    == [up(7, 0, 0, :ask(1, watcher)), up(7, 0, 1, :ask(1, untrusted(3)))]
  for stripe in 0..2 {
    expect center.receive(down(0, 7, stripe, :advert(1, [0], none)), 0s).is_empty()
  }

  expect center.receive(up(8, 7, 1, :ask(4, watcher)), 0s)
    == [down(7, 8, 1, :advert(4, [0, 7], none))]
  center
}

test "a center plays every stripe, and passes on the first copy of its own" {
  var center = relaying_center()
  expect center.receive(down(0, 7, 0, :packet(3, :live)), 400ms).is_empty()
  expect center.receive(down(0, 7, 1, :packet(3, :live)), 400ms)
    == [down(7, 8, 1, :packet(3, :live))]
  expect center.receive(down(5, 7, 1, :packet(3, :live)), 450ms).is_empty()
  expect center.playback.stripes_played(3) == 2
}

test "a center passes on a resent packet as one that was resent further up" {
  var center = relaying_center()
  expect center.receive(down(0, 7, 1, :packet(3, each(Route.resent, :resent_above))), 400ms)
    == [down(7, 8, 1, :packet(3, :resent_above))]
  expect center.playback.fates[1][3] == :repaired
}

test "a trusted center asks as one only in a stripe that it relays" {
  (capacity, strength) = each((3, trusted(3)), (0, watcher))
  var center = Center.new(7, 1, capacity, two_stripes, is_trusted: true)
  expect center.tick(timing, 0s) == [up(7, 0, 0, :ask(1, watcher)), up(7, 0, 1, :ask(1, strength))]
}

test "a center takes no child in another stripe" {
  var center = relaying_center()
  expect center.receive(up(9, 7, 0, :ask(1, untrusted(5))), 0s).is_empty()
  expect center.relay.children.size == 1
}

test "a center stops feeding a child that says goodbye" {
  var center = relaying_center()
  expect center.receive(up(8, 7, 1, :leave(4)), 0s).is_empty()
  expect center.receive(down(0, 7, 1, :packet(0, :live)), 10ms).is_empty()
}

test "a center reports an opening only in its own stripe" {
  var center = relaying_center()
  expect center.tick(timing, 200ms) == [
    down(7, 8, 1, :advert(4, [0, 7], none)),
    up(7, 0, 0, :report(1, none)),
    up(7, 0, 1, :report(1, watcher)),
  ]
}

test "a center that's cut off keeps its children, and tells them" {
  var center = relaying_center()
  _ = center.receive(down(0, 7, 1, :turn_away(1, none)), 0s)
  expect center.tick(timing, 200ms).has(down(7, 8, 1, :advert(4, [7], none)))
}

test "a center keeps a silent child up to the limit, and no longer" {
  var center = relaying_center()
  _ = center.tick(timing, 900ms)
  expect center.relay.children.size == 1
  _ = center.tick(timing, 901ms)
  expect center.relay.children.is_empty()
}

test "a center keeps a parent whose packets arrive, even if its adverts are lost" {
  var center = relaying_center()
  stripe = each(0, 1)
  _ = center.receive(down(0, 7, stripe, :packet(8, :live)), 850ms)
  _ = center.tick(timing, 1750ms)
  expect center.uplinks[stripe].parent() == institute_id
  expect center.uplinks[1 - stripe].parent() is none

  _ = center.tick(timing, 1751ms)
  expect center.uplinks[stripe].parent() is none
}

test "a packet from another node doesn't keep a silent parent" {
  var center = relaying_center()
  _ = center.receive(down(5, 7, 1, :packet(8, :live)), 850ms)
  _ = center.tick(timing, 901ms)
  expect center.uplinks[1].parent() is none
}

test "a center waits one round trip for the node that it was referred to" {
  var center = relaying_center()
  expect center.receive(down(0, 7, 0, :turn_away(1, 5)), 100ms) == [up(7, 5, 0, :ask(2, watcher))]
  _ = center.tick(timing, 200ms)
  expect center.uplinks[0].link is :asking(5, _)
  _ = center.tick(timing, 201ms)
  expect center.uplinks[0].link is :resting
}

test "a center keeps a place for the one that it displaced, whichever message says so first" {
  var center = Center.new(7, 1, 1, two_stripes)
  _ = center.tick(timing, 0s)
  owed = Displaced { id: 8, strength: watcher }
  _ = center.receive(down(0, 7, 1, each(ToChild.advert(1, [0], owed), :displace(1, 5, owed))), 5ms)
  expect center.relay.kept.map(place => (place.center, place.since)) == [(owed, 5ms)]
}

test "a center that gave up on a request takes it up again only if it displaced someone" {
  var center = Center.new(7, 1, 1, two_stripes)
  _ = center.tick(timing, 0s) + center.tick(timing, 200ms)
  expect center.receive(down(0, 7, 0, :advert(1, [0], none)), 205ms) == [up(7, 0, 0, :leave(1))]

  advert = down(0, 7, 1, :advert(1, [0], Displaced { id: 8, strength: watcher }))
  expect center.receive(advert, 205ms) == [up(7, 0, 1, :ask(1, untrusted(1)))]
  expect center.receive(advert, 215ms).is_empty()
  expect center.uplinks[1].parent() == institute_id and center.relay.keeps_place_for(8)
}

test "a center that leaves tells its children and all its parents" {
  expect relaying_center().goodbyes()
    == [down(7, 8, 1, :turn_away(4, none)), up(7, 0, 0, :leave(1)), up(7, 0, 1, :leave(1))]
}

// Gives a center what's addressed to it, and returns its replies.
fn Center.hear_all(edit self, sent: [Envelope]) -> List<Envelope> {
  var replies = List<Envelope>()
  for envelope in sent {
    if envelope.to == @relay.id { replies.append(@receive(envelope, 0s)) }
  }

  replies
}

test "a loop that forms on stale ancestry is broken at the next beat" {
  one_stripe = Schedule { ..two_stripes, stripes: 1 }
  var a = Center.new(1, 0, 2, one_stripe), b = Center.new(2, 0, 2, one_stripe)

  // Each is displaced and referred to the other, and gets an offer that the other had made while
  // it was still under the institute.
  _ = a.tick(timing, 0s) + b.tick(timing, 0s)
  _ = a.hear_all([down(0, 1, 0, :advert(1, [0], none))])
    + b.hear_all([down(0, 2, 0, :advert(1, [0], none))])
  offers = a.hear_all([up(2, 1, 0, :ask(2, untrusted(2)))])
    + b.hear_all([up(1, 2, 0, :ask(2, untrusted(2)))])
  _ = a.hear_all([down(0, 1, 0, :displace(1, 2, none))] + offers)
  _ = b.hear_all([down(0, 2, 0, :displace(1, 1, none))] + offers)
  expect a.uplinks[0].parent() == 2 and b.uplinks[0].parent() == 1

  // A packet goes around only once.
  around = b.hear_all(a.hear_all([down(0, 1, 0, :packet(0, :live))]))
  expect around == [down(2, 1, 0, :packet(0, :live))] and a.hear_all(around).is_empty()

  expect b.hear_all(a.tick(timing, 0s))
    == [up(2, 1, 0, :leave(2)), up(2, 0, 0, :ask(3, untrusted(2)))]
  expect b.uplinks[0].parent() is none
}

// A relaying center that has packets 0, 1, 3, 4 and 5 of both stripes.
fn stocked_center(allowance: Size) -> Center {
  var center = relaying_center(allowance)
  for stripe in 0..2 {
    for number in [0, 1, 3, 4, 5] {
      _ = center.receive(down(0, 7, stripe, :packet(number, :live)), 550ms)
    }
  }

  center
}

test "a center resends the earliest packets that it holds and aren't past due, up to its allowance" {
  var center = stocked_center(3)
  expect center.receive(request(8, 7, 1, [0, 1, 2, 3]), 1.1s)
    == [down(7, 8, 1, :packet(1, :resent)), down(7, 8, 1, :packet(3, :resent))]
  expect center.receive(request(8, 7, 1, [4, 5]), 1.1s) == [down(7, 8, 1, :packet(4, :resent))]
  expect center.receive(request(8, 7, 1, [5]), 1.1s).is_empty()

  // It still passes on a first copy.
  expect center.receive(down(0, 7, 1, :packet(2, :resent)), 1.1s).size == 1
  expect center.relay.resent == 3
}

test "a center resends nothing to a stranger, or in a stripe that it doesn't relay" {
  var center = stocked_center(3)
  (from, stripe) = each((9, 1), (8, 0))
  expect center.receive(request(from, 7, stripe, [3]), 600ms).is_empty()
}

test "a request for packets doesn't break a child's silence" {
  var center = stocked_center(3)
  expect center.receive(request(8, 7, 1, [3]), 850ms).size == 1
  _ = center.tick(timing, 901ms)
  expect center.relay.children.is_empty()
}

test "a center's allowance is renewed at each beat, and isn't saved up" {
  var center = stocked_center(2)
  expect center.receive(request(8, 7, 1, [0]), 550ms).size == 1
  _ = center.tick_repair(timing, 600ms)
  expect center.receive(request(8, 7, 1, [1, 3, 4, 5]), 650ms).size == 2
}

test "a center asks its present parent in each stripe, going by the ancestry that it last took" {
  var center = stocked_center(1)
  _ = center.receive(down(0, 7, 0, :turn_away(1, 5)), 550ms)
  expect center.tick_repair(timing, 600ms) == [request(7, 0, 1, [2])]

  _ = center.receive(down(5, 7, 0, :advert(2, [0, 3, 4, 5], none)), 650ms)
  expect center.tick_repair(timing, 800ms) == [request(7, 5, 0, [2]), request(7, 0, 1, [2, 6, 7])]

  _ = center.receive(down(5, 7, 0, :advert(2, [0, 5], none)), 850ms)
  expect center.tick_repair(timing, 1s).has(request(7, 5, 0, [2, 6, 7, 8]))
}

test "a latecomer asks for an earlier packet for its own child, and for nobody else" {
  var center = Center.new(7, 1, 3, two_stripes, allowance: 1, arrival: 1s)
  _ = center.tick(timing, 1s)
  for stripe in 0..2 {
    _ = center.receive(down(0, 7, stripe, :advert(1, [0], none)), 1s)
  }

  _ = center.receive(up(8, 7, 1, :ask(1, watcher)), 1s)
  for envelope in [request(8, 7, 1, [5]), request(9, 7, 1, [6]), request(8, 7, 0, [7])] {
    expect center.receive(envelope, 1.1s).is_empty()
  }

  expect center.tick_repair(timing, 1.2s) == [request(7, 0, 1, [5])]
}

test "a center with no allowance asks for nothing, and resends nothing" {
  var center = stocked_center(0)
  expect center.tick_repair(timing, 600ms).is_empty()
  expect center.receive(request(8, 7, 1, [3]), 650ms).is_empty()
}
