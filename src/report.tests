import ./lectures { Allowance, School, Storm, repairing_plan, stormy_plan }
import ./network { Conditions }
import ./plan { Plan, enroll }
import ./protocol { Route }
import ./runs { run_watched }
import ./schedule { Schedule }

expect average([4, 4, 4]) == "4.00"
expect average(List.filled(999, 4) + [3]) == "3.99"
expect average([0, 0, 1]) == "0.33"

test mark {
  4, 4   => "="
  3, 4   => "3"
  0, 4   => "0"
  10, 12 => "+"
  12, 12 => "="
}

// Stripe 1 has a place for everyone, but two hops take longer than the playback delay.
fn short_of_places() -> Plan {
  Plan {
    schedule: Schedule { stripes: 2, packets: 4, playback_delay: 75ms },
    feeds: 1,
    classrooms: enroll([2, 1, 0], 2),
    lead_in: 3s,
    conditions: Conditions { min_latency: 50ms, max_latency: 50ms, loss: 0.0 },
    seed: 1,
  }
}

test "the report shows each tree, who's left out, and what was late or missing" {
  expect describe(simulation.run(short_of_places())) == """
    Trees at the end of the lecture, as parent (children/capacity) -> children

    Stripe 1 reaches 3 of 3
      institute (1/1) -> 1
        1 (2/2) -> 2 3

    Stripe 2 reaches 2 of 3
      institute (1/1) -> 2
        2 (1/1) -> 1
      not connected: 3

    Stripes in time for playback, out of 2

    center  relays  fewest  average  late  missing  gaps in  timeline  note
         1       1       1     1.00     4        0  2        1111
         2       2       1     1.00     4        0  1        1111
         3       2       0     0.00     4        4  1 2      0000

    Each timeline mark is 100ms, and shows the fewest stripes in time.
    = is all of them, + is more than 9, and . is away.

    """
}

// When and how the first copy of each packet reached each center.
data Arrival { at: Duration, route: Route }
type Arrivals = Map<(NodeId, Stripe, Int), Arrival>

// The words of a center's row, up to its note. This is worked out from the traffic and the rules in
// README.md and NOTES.md, and uses none of the report's code.
fn expected_row(plan: Plan, id: NodeId, arrivals: Arrivals, resent: Size) -> Text {
  room = plan.classrooms[id - 1]
  stripes = plan.schedule.stripes
  per_mark = (plan.schedule.packets + 29) / 30
  var worst = List.filled((plan.schedule.packets + per_mark - 1) / per_mark, stripes + 1)
  var attended = 0, played = 0, late = 0, missing = 0, repaired = 0, gaps = Set<Int>()
  for number in 0..plan.schedule.packets {
    due = 100ms * number + plan.schedule.playback_delay
    if (room.late_arrival else 0s) > 100ms * number or (room.departure?.at else 1h) <= due {
      continue
    }

    var in_time = 0
    for stripe in 0..stripes {
      arrival = arrivals.get((id, stripe, number))
      if arrival is some(first) and first.at <= due {
        in_time += 1
        if first.route != :live { repaired += 1 }
        continue
      }

      if arrival is none { missing += 1 } else { late += 1 }
      gaps.add(stripe + 1)
    }

    attended += 1
    played += in_time
    worst[number / per_mark] = min(worst[number / per_mark], in_time)
  }

  counts = if attended == 0 {
    "- -"
  } else {
    "{worst.min() else 0} {played / attended}.{played * 10 / attended % 10}{played * 100 / attended % 10}"
  }

  gap_list = if gaps.is_empty() { "-" } else { gaps.keys().sorted().map(gap => "{gap}").join(" ") }
  marks =
    worst.map(n => if n > stripes { "." } else if n == stripes { "=" } else { "{n}" }).join("")
  repairs = if plan.repair is none { "" } else { "{repaired} {resent} " }
  "{id} {room.stripe + 1} {counts} {late} {missing} {repairs}{gap_list} {marks}"
}

test "in a storm, each printed row agrees with the traffic" (
  school: School,
  storm: Storm,
  repair: Allowance,
) {
  var plan = if each(false, true) {
    repairing_plan(school, storm, repair)
  } else {
    stormy_plan(school, storm)
  }

  plan.schedule.packets = each(30, 31, 70)  // A mark is one packet, two or three.
  var arrivals = Arrivals()
  ended = run_watched(plan, delivery => {
    if delivery.envelope.message is :down(:packet(number, route)) {
      _ = arrivals.get_or_insert((delivery.envelope.to, delivery.envelope.stripe, number), Arrival {
        at: delivery.at,
        route,
      })
    }
  })

  report = describe(ended)
  rows = report.lines().map(line => line.words().list().join(" ") + " ")
  heading = rows.find_where(row => row.starts_with("center relays")) else panic("no table")
  var attending = 0, with_no_gap = 0
  for id in 1..=plan.classrooms.size {
    expected = expected_row(plan, id, arrivals, ended.center(id).relay.resent)
    expect rows[heading + id].starts_with(expected + " ")

    [_, _, fewest, _, late, missing, ..] = expected.words().list() else panic("a short row")
    if fewest == "-" { continue }
    attending += 1
    if late == "0" and missing == "0" { with_no_gap += 1 }
  }

  expect report.ends_with(
    if plan.repair is none {
      "and . is away.\n"
    } else {
      "\nClassrooms with no gap: {with_no_gap} of {attending}\n"
    }
  )
}

test "a timeline mark shows the worst of its packets" {
  // The center misses the first packet while it finds a parent, and a mark covers two.
  plan = Plan {
    ..short_of_places(),
    schedule: Schedule { stripes: 1, packets: 31, playback_delay: 1s },
    classrooms: enroll([0], 1),
    lead_in: 0s,
  }

  report = describe(simulation.run(plan))
  expect report.contains("0     0.96     0        1  1        0===============\n")
  expect report.contains("Each timeline mark is 200ms")
}

// The lines for a node and its branch, by the links that are in the nodes themselves.
fn expected_branch(
  ended: Simulation,
  stripe: Stripe,
  id: NodeId,
  indent: Str,
  edit reached: Set<NodeId>,
) -> Text {
  relay = if id == 0 { ended.institute.relays[stripe] } else { ended.centers[id - 1].relay }
  var children = List<NodeId>()
  for at, center in ended.centers {
    is_agreed =
      center.uplinks[stripe].parent() == id and relay.children.any(child => child.id == at + 1)
    if is_agreed and ended.plan.classrooms[at].departure is none { children.push(at + 1) }
  }

  if id != 0 and children.is_empty() { return "" }
  name = if id == 0 { "institute" } else { "{id}" }
  var lines = "{indent}{name} ({children.size}/{relay.capacity}) -> {list(children)}\n"
  for child in children {
    reached.add(child)
    lines.add(expected_branch(ended, stripe, child, "{indent}  ", edit reached))
  }

  lines
}

test "in a storm, each printed tree agrees with the nodes" (school: School, storm: Storm) {
  ended = simulation.run(stormy_plan(school, storm))
  staying = List
    .filled_by(ended.centers.size, at => NodeId(at + 1))
    .filter(id => ended.plan.classrooms[id - 1].departure is none)
  for stripe in 0..school.stripes {
    var reached = Set<NodeId>()
    lines = expected_branch(ended, stripe, 0, "  ", edit reached)
    others = staying.filter(id => not reached.has(id))
    left_out = if others.is_empty() { "" } else { "  not connected: {list(others)}\n" }
    expect tree(ended, stripe)
      == "Stripe {stripe + 1} reaches {reached.size} of {staying.size}\n{lines}{left_out}"
  }
}
