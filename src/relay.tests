import ./nodes { down, timing, trusted, untrusted }

// The relay under test is center 1's, in stripe 2, where the institute feeds it directly.
const rooted: List<NodeId> = [0, 1]

fn Relay.hear(edit self, from: NodeId, message: ToParent) -> List<Envelope> {
  @receive(from, message, rooted, 0s)
}

fn Relay.child_ids(self) -> List<NodeId> { @children.map(child => child.id) }

// A relay with no free place, whose children are 10, 11 and so on, each with ticket 1.
fn full_relay(capacities: [Size]) -> Relay {
  var relay = Relay.new(1, 2, capacities.size)
  for at, capacity in capacities { _ = relay.hear(10 + at, :ask(1, untrusted(capacity))) }
  relay
}

test "seekers get places until the capacity is reached" {
  var relay = Relay.new(1, 2, 2)
  expect relay.hear(5, :ask(7, watcher)) == [down(1, 5, 2, :advert(7, rooted, none))]
  expect relay.opening() == watcher
  expect relay.hear(6, :ask(1, watcher)) == [down(1, 6, 2, :advert(1, rooted, none))]
  expect relay.hear(7, :ask(1, watcher)) == [down(1, 7, 2, :turn_away(1, none))]
  expect relay.forward(9, :live)
    == [down(1, 5, 2, :packet(9, :live)), down(1, 6, 2, :packet(9, :live))]
}

test "a relay with no capacity has no opening" {
  var relay = Relay.new(1, 2, 0)
  expect relay.hear(5, :ask(1, untrusted(9))) == [down(1, 5, 2, :turn_away(1, none))]
  expect relay.opening() is none
}

test "a relay that's cut off, or that hangs under the seeker, offers no place" {
  var relay = Relay.new(1, 2, 2)
  ancestry: List<NodeId> = each([1], [4, 1], [5, 1], [0, 5, 1])
  instead: NodeId? = if ancestry.has(5) { none } else { 1 }
  expect relay.receive(5, :ask(1, untrusted(3)), ancestry, 0s)
    == [down(1, 5, 2, :turn_away(1, instead))]
  expect relay.children.is_empty()
}

test "a full relay refers seekers in turn to the children that have an opening" {
  var relay = full_relay([3, 0, 3, 3])
  expect relay.hear(13, :report(1, none)).is_empty()
  for instead in [12, 10, 12] {
    expect relay.hear(5, :ask(1, watcher)) == [down(1, 5, 2, :turn_away(1, instead))]
  }
}

test "a child that asks again keeps one place, and its older messages are ignored" {
  var relay = Relay.new(1, 2, 3)
  _ = relay.hear(5, :ask(2, watcher))
  expect relay.hear(5, :ask(3, watcher)) == [down(1, 5, 2, :advert(3, rooted, none))]
  expect relay.hear(5, each(ToParent.ask(1, watcher), :leave(2))).is_empty()
  expect relay.children.map(child => (child.id, child.ticket)) == [(5, 3)]
  expect relay.hear(5, :leave(3)).is_empty()
  expect relay.children.is_empty()
}

test "a center that wrongly thinks it's a child is told so" {
  var relay = full_relay([0])
  expect relay.hear(5, :report(4, none)) == [down(1, 5, 2, :turn_away(4, none))]
}

test "a silent child loses its place" {
  var relay = full_relay([0, 0])
  _ = relay.receive(11, :report(1, none), rooted, 500ms)
  expect relay.tick(rooted, timing, 900ms).size == 2
  expect relay.tick(rooted, timing, 901ms) == [down(1, 11, 2, :advert(1, rooted, none))]
  expect relay.child_ids() == [11]
}

test "a new request keeps a child's place, but a report on an old ticket doesn't" {
  var relay = full_relay([0, 0])
  _ = relay.receive(10, :ask(2, watcher), rooted, 500ms)
  expect relay.receive(11, :report(0, none), rooted, 500ms) == [down(1, 11, 2, :turn_away(0, none))]
  expect relay.tick(rooted, timing, 901ms) == [down(1, 10, 2, :advert(2, rooted, none))]
}

test "a stronger seeker displaces the weakest child, which is sent to it" {
  var relay = full_relay([3, 1, 2])
  expect relay.hear(5, :ask(7, untrusted(3))) == [
    down(1, 5, 2, :advert(7, rooted, Displaced { id: 11, strength: untrusted(1) })),
    down(1, 11, 2, :displace(1, 5, none)),
  ]
  expect relay.child_ids() == [10, 5, 12]
}

test "a seeker that's no stronger displaces nobody" {
  var relay = full_relay([2])
  expect relay.hear(5, :ask(1, untrusted(each(1, 2)))) == [down(1, 5, 2, :turn_away(1, 10))]
  expect relay.child_ids() == [10]
}

test "a full relay's opening is the easiest one in its branch" {
  var relay = full_relay([4, 6])
  expect relay.opening() == watcher
  _ = relay.hear(10, :report(1, untrusted(9)))
  _ = relay.hear(11, :report(1, untrusted(2)))
  expect relay.opening() == untrusted(2)
  _ = relay.hear(11, :report(1, untrusted(8)))
  expect relay.opening() == untrusted(5)
}

test "both sides of a displacement are told again, for as long as a place is kept" {
  var relay = full_relay([1])
  _ = relay.hear(5, :ask(7, untrusted(3)))
  _ = relay.receive(5, :report(7, watcher), rooted, 1500ms)
  expect relay.tick(rooted, timing, 1800ms)
    == [down(1, 5, 2, :advert(7, rooted, Displaced { id: 10, strength: untrusted(1) }))]
  expect relay.hear(10, :report(1, none)) == [down(1, 10, 2, :displace(1, 5, none))]

  expect relay.tick(rooted, timing, 1801ms) == [down(1, 5, 2, :advert(7, rooted, none))]
  expect relay.hear(10, :report(1, none)) == [down(1, 10, 2, :turn_away(1, none))]
}

test "a seeker that's displaced in turn is told whom it owes a place" {
  var relay = full_relay([1])
  _ = relay.hear(5, :ask(7, untrusted(2)))
  expect relay.hear(6, :ask(1, untrusted(3)))
    .has(down(1, 5, 2, :displace(7, 6, Displaced { id: 10, strength: untrusted(1) })))
}

// Has one free place left, which has been kept for center 8 since 0s.
fn keeping_relay(children: [Size], kept: Size) -> Relay {
  var relay = Relay.new(1, 2, children.size + 1)
  for at, capacity in children { _ = relay.hear(10 + at, :ask(1, untrusted(capacity))) }
  relay.keep_place(Displaced { id: 8, strength: untrusted(kept) }, 1, 0s)
  relay
}

test "a kept place is for the displaced center, and the other places are open to all" {
  var relay = Relay.new(1, 2, 2)
  relay.keep_place(Displaced { id: 8, strength: untrusted(1) }, 1, 0s)
  expect relay.hear(5, :ask(1, untrusted(1))) == [down(1, 5, 2, :advert(1, rooted, none))]
  expect relay.hear(6, :ask(1, untrusted(each(0, 1)))) == [down(1, 6, 2, :turn_away(1, 5))]
  expect relay.hear(8, :ask(4, untrusted(1))) == [down(1, 8, 2, :advert(4, rooted, none))]
  expect relay.child_ids() == [5, 8] and relay.kept.is_empty()
}

test "a stronger seeker takes a kept place, unless a child is weaker still" {
  child = each(0, 1, 2)
  var relay = keeping_relay([child], 1)
  _ = relay.hear(5, :ask(1, untrusted(2)))
  expect relay.child_ids() == if child == 0 { [5] } else { [10, 5] }
  expect relay.keeps_place_for(8) == (child == 0)
}

test "a seeker that takes a kept place owes one, and the center is sent to it once" {
  var relay = keeping_relay([], 1)
  expect relay.hear(5, :ask(1, untrusted(2)))
    == [down(1, 5, 2, :advert(1, rooted, Displaced { id: 8, strength: untrusted(1) }))]
  expect relay.hear(8, :ask(1, untrusted(1))) == [down(1, 8, 2, :displace(1, 5, none))]

  // If that seeker turns out to be full, the center is treated like any other.
  _ = relay.hear(5, :report(1, none))
  expect relay.hear(8, :ask(2, untrusted(1))) == [down(1, 8, 2, :turn_away(2, none))]
}

test "a kept place lapses after 800ms and ten round trips, however often the news is repeated" {
  var relay = keeping_relay([], 0)
  _ = relay.tick(rooted, timing, 1800ms)
  relay.keep_place(Displaced { id: 8, strength: watcher }, each(1, 2), 1800ms)
  expect relay.hear(5, :ask(1, watcher)) == [down(1, 5, 2, :turn_away(1, none))]

  _ = relay.tick(rooted, timing, 1801ms)
  relay.keep_place(Displaced { id: 8, strength: watcher }, 1, 1801ms)
  expect relay.hear(5, :ask(2, watcher)) == [down(1, 5, 2, :advert(2, rooted, none))]
}

test "no place is kept if none is free, or for a center that has one" {
  var full = full_relay([0]), roomy = Relay.new(1, 2, 2)
  _ = roomy.hear(8, :ask(1, watcher))
  full.keep_place(Displaced { id: 8, strength: watcher }, 1, 0s)
  roomy.keep_place(Displaced { id: 8, strength: watcher }, 1, 0s)
  expect full.kept.is_empty() and roomy.kept.is_empty()
}

test "a relay that's cut off only names itself to a seeker that it has a place for" {
  var relay = keeping_relay([], 0)
  expect relay.receive(8, :ask(1, watcher), [1], 0s) == [down(1, 8, 2, :turn_away(1, 1))]
  expect relay.receive(5, :ask(1, watcher), [1], 0s) == [down(1, 5, 2, :turn_away(1, none))]
}

test "a relay that's cut off still sends a center after the seeker that took its kept place" {
  var relay = keeping_relay([], 0)
  _ = relay.hear(5, :ask(1, untrusted(1)))
  expect relay.receive(8, :ask(3, watcher), [1], 0s) == [down(1, 8, 2, :displace(3, 5, none))]
}

test "a trusted seeker displaces a child of any capacity that isn't trusted, and never the reverse" {
  largest = untrusted(4_294_967_295)
  var relay = full_relay([largest.capacity])
  expect relay.hear(5, :ask(7, trusted(1))) == [
    down(1, 5, 2, :advert(7, rooted, Displaced { id: 10, strength: largest })),
    down(1, 10, 2, :displace(1, 5, none)),
  ]
  expect relay.hear(6, :ask(1, largest)) == [down(1, 6, 2, :turn_away(1, 5))]
}

test "between trusted centers, capacity decides, and an equal doesn't displace" {
  var relay = Relay.new(1, 2, 1)
  _ = relay.hear(5, :ask(1, trusted(2)))
  capacity = each(1, 2, 3)
  _ = relay.hear(6, :ask(1, trusted(capacity)))
  expect relay.child_ids() == if capacity == 3 { [6] } else { [5] }
}

test "a child that isn't trusted is displaced before a smaller one that is" {
  var relay = Relay.new(1, 2, 2)
  _ = relay.hear(5, :ask(1, trusted(1))) + relay.hear(6, :ask(1, untrusted(9)))
  _ = relay.hear(7, :ask(1, trusted(2)))
  expect relay.child_ids() == [5, 7]
}

test "trust outweighs capacity for a kept place" {
  (kept, seeker, is_taken) = each(
    (untrusted(9), trusted(1), true),
    (trusted(1), untrusted(9), false),
    (trusted(1), trusted(1), false),
    (trusted(1), trusted(2), true),
  )
  var relay = Relay.new(1, 2, 1)
  relay.keep_place(Displaced { id: 8, strength: kept }, 1, 0s)
  _ = relay.hear(5, :ask(1, seeker))
  expect relay.has_child(5) == is_taken and relay.keeps_place_for(8) != is_taken
}

test "trust outweighs capacity for an opening" {
  var relay = Relay.new(1, 2, 1)
  _ = relay.hear(5, :ask(1, trusted(2)))
  _ = relay.hear(5, :report(1, untrusted(10)))
  expect relay.opening() == untrusted(10)
  expect relay.hear(6, :ask(1, trusted(1))) == [down(1, 6, 2, :turn_away(1, 5))]

  _ = relay.hear(5, :report(1, none))
  expect relay.opening() == trusted(3)

  _ = relay.hear(5, :report(1, trusted(2)))
  expect relay.hear(6, :ask(2, each(untrusted(9), trusted(1))))
    == [down(1, 6, 2, :turn_away(2, none))]
}
