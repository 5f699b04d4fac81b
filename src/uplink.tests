// The uplink under test is center 9's, in stripe 2, with strength 3.
import ./nodes { timing, untrusted, up }

// Has asked the institute with ticket 1, and then center 5 with ticket 2.
fn asking_5() -> Uplink {
  var uplink = Uplink.new(9, 2, untrusted(3))
  expect uplink.tick(none, timing, 0s) == [up(9, 0, 2, :ask(1, untrusted(3)))]
  expect uplink.hear_turn_away(0, 1, 5, 0s) == [up(9, 5, 2, :ask(2, untrusted(3)))]
  uplink
}

fn under_5() -> Uplink {
  var uplink = asking_5()
  expect uplink.hear_advert(5, 2, [0, 4, 5], none, 0s).is_empty()
  uplink
}

test "a center follows a referral, attaches and reports to its parent" {
  var uplink = under_5()
  expect uplink.parent() == 5
  expect uplink.ancestry() == [0, 4, 5, 9]
  expect uplink.tick(untrusted(1), timing, 200ms) == [up(9, 5, 2, :report(2, untrusted(1)))]
}

test "a center refuses an offer whose ancestry includes it" {
  var uplink = asking_5()
  ancestry: List<NodeId> = each([0, 9, 5], [9, 5], [0, 5, 9])
  expect uplink.hear_advert(5, 2, ancestry, none, 0s) == [up(9, 5, 2, :leave(2))]
  expect uplink.parent() is none
  expect uplink.ancestry() == [9]
}

test "a center leaves a parent whose ancestry comes to include it" {
  var uplink = under_5()
  expect uplink.hear_advert(5, 2, [9, 7, 5], none, 0s)
    == [up(9, 5, 2, :leave(2)), up(9, 4, 2, :ask(3, untrusted(3)))]
  expect uplink.parent() is none
}

test "an orphan tries its ancestors, nearest first, and then starts over" {
  var uplink = under_5()
  expect uplink.tick(none, timing, 900ms) == [up(9, 5, 2, :report(2, none))]
  expect uplink.tick(none, timing, 901ms) == [up(9, 4, 2, :ask(3, untrusted(3)))]
  expect uplink.tick(none, timing, 1001ms).is_empty()
  expect uplink.tick(none, timing, 1002ms) == [up(9, 0, 2, :ask(4, untrusted(3)))]
  expect uplink.hear_turn_away(0, 4, none, 1050ms).is_empty()
  expect uplink.tick(none, timing, 1.2s) == [up(9, 0, 2, :ask(5, untrusted(3)))]
}

test "a displaced center tries the one that displaced it" {
  var uplink = under_5()
  expect uplink.hear_displace(5, 2, 8, 0s) == [up(9, 8, 2, :ask(3, untrusted(3)))]
  expect uplink.parent() is none

  // That one has no place, so it goes on to its ancestors.
  expect uplink.hear_turn_away(8, 3, none, 0s) == [up(9, 4, 2, :ask(4, untrusted(3)))]
}

test "a displaced center keeps asking a displacer that's cut off, but not for good" {
  var uplink = under_5()
  _ = uplink.hear_displace(5, 2, 8, 0s)
  expect uplink.hear_turn_away(8, 3, 8, 1750ms) == [up(9, 8, 2, :ask(4, untrusted(3)))]
  _ = uplink.tick(none, timing, 1800ms)
  expect uplink.hear_turn_away(8, 4, 8, 1800ms) == [up(9, 8, 2, :ask(5, untrusted(3)))]
  _ = uplink.tick(none, timing, 1801ms)
  expect uplink.hear_turn_away(8, 5, 8, 1801ms) == [up(9, 4, 2, :ask(6, untrusted(3)))]
}

test "a displacer that doesn't answer is asked again with the same ticket, until it's taken for gone" {
  var uplink = under_5()
  _ = uplink.hear_displace(5, 2, 8, 0s)
  expect uplink.tick(none, timing, 100ms).is_empty()
  expect uplink.tick(none, timing, 101ms) == [up(9, 8, 2, :ask(3, untrusted(3)))]
  _ = uplink.hear_turn_away(8, 3, 8, 200ms)

  (now, node, ticket) = each((1100ms, 8, 4), (1101ms, 4, 5))
  expect uplink.tick(none, timing, now) == [up(9, node, 2, :ask(ticket, untrusted(3)))]
}

test "a center doesn't wait for any other node that's cut off" {
  var uplink = asking_5()
  expect uplink.hear_turn_away(5, 2, 5, 0s).is_empty()
  expect uplink.link is :resting
}

test "messages from an earlier attempt don't disturb the present parent" {
  var uplink = under_5()
  from = each(0, 5)
  expect uplink.hear_advert(from, 1, [0], none, 0s) == [up(9, from, 2, :leave(1))]
  expect uplink.hear_turn_away(from, 1, 8, 0s).is_empty()
  expect uplink.hear_displace(from, 1, 8, 0s).is_empty()
  expect uplink.ancestry() == [0, 4, 5, 9]
}
