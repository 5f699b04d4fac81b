// Describes a finished lecture. People count stripes from 1.
import unicode { Align }
import ./plan { Classroom }
import ./playback { Playback }
import ./protocol { NodeId, institute_id }
import ./schedule { Stripe, sent_at }
import ./simulation { Simulation }
import ./tally { Tally, fewest_played, repaired }

const timeline_width = 30

pub fn describe(ended: Simulation) -> Text {
  var text = "Trees at the end of the lecture, as parent (children/capacity) -> children\n\n"
  for stripe in 0..ended.plan.schedule.stripes { text.add("{tree(ended, stripe)}\n") }
  text.add(reception(ended))
  if ended.plan.repair is not none { text.add("\n{repair_summary(ended)}") }
  text
}

fn tree(ended: Simulation, stripe: Stripe) -> Text {
  connected = Set.of(ended.connected(stripe))
  centers = List.filled_by(ended.centers.size, at => Size(at + 1)).filter(id => ended.remains(id))
  left_out = centers.filter(id => not connected.has(id))
  var text = "Stripe {stripe + 1} reaches {connected.size} of {centers.size}\n"

  // A tree can be as deep as it has relays, so this keeps its own stack.
  var stack: List<(NodeId, Size)> = [(institute_id, 1)]
  while stack.pop() is some((id, depth)) {
    children = ended.children(id, stripe)
    if children.is_empty() and id != institute_id { continue }
    (name, capacity) = if id == institute_id {
      ("institute", ended.plan.feeds)
    } else {
      ("{id}", ended.center(id).relay.capacity)
    }

    text.add("{"  ".repeat(depth)}{name} ({children.size}/{capacity}) -> {list(children)}\n")
    for child in reverse children { stack.push((child, depth + 1)) }
  }

  if not left_out.is_empty() { text.add("  not connected: {list(left_out)}\n") }
  text
}

fn list(numbers: [Size]) -> Text {
  if numbers.is_empty() { "-" } else { numbers.map(number => "{number}").join(" ") }
}

fn reception(ended: Simulation) -> Text {
  // Below its heading, the table has each center's row, and nothing else.
  spec per_mark = max(ended.plan.schedule.packets.ceil_div(timeline_width), 1)
  claim before unicode.format_table(table_rows, _) {
    table_rows.size == ended.centers.size + 1
      and every id in 1..table_rows.size { table_rows[id] == reception_row(ended, id, per_mark) }
  }

  schedule = ended.plan.schedule
  packets_per_mark = max(schedule.packets.ceil_div(timeline_width), 1)
  var headings: List<Text> = ["center", "relays", "fewest", "average", "late", "missing"]
  if ended.plan.repair is not none { headings.append(["repaired", "resent"]) }
  alignments = List.filled(headings.size, Align.right)
  headings.append(["gaps in", "timeline", "note"])

  var rows: List<List<Text>> = [headings]
  for id in 1..=ended.centers.size { rows.push(reception_row(ended, id, packets_per_mark)) }

  """
    Stripes in time for playback, out of {schedule.stripes}

    {unicode.format_table(rows, alignments)}
    Each timeline mark is {sent_at(packets_per_mark)}, and shows the fewest stripes in time.
    = is all of them, + is more than 9, and . is away.

    """
}

fn reception_row(ended: Simulation, id: NodeId, packets_per_mark: Size) -> List<Text> {
  // The cells under fewest, average, late, missing, repaired and timeline are from this center's
  // own marks, and the one under resent is from its own count.
  spec planned = ended.plan.classrooms[id - 1]
  spec marks = ended.centers[id - 1].playback
  spec counted = Tally.of(planned, marks)
  claim result.size == if ended.plan.repair is none { 9 } else { 11 }
  claim result[0] == "{id}" and result[1] == "{planned.stripe + 1}"
  claim result[2] == if counted.in_time.min() is some(fewest) { "{fewest}" } else { "-" }
  claim result[3] == average(counted.in_time)
  claim result[4] == "{counted.late}" and result[5] == "{counted.missing}"
  claim result[result.size - 2] == timeline(planned, marks, packets_per_mark)
  claim if ended.plan.repair is not none {
    result[6] == "{repaired(planned, marks)}"
      and result[7] == "{ended.centers[id - 1].relay.resent}"
  }

  room = ended.plan.classrooms[id - 1]
  playback = ended.center(id).playback
  tally = Tally.of(room, playback)
  var cells: List<Text> = [
    "{id}",
    "{room.stripe + 1}",
    if tally.in_time.min() is some(fewest) { "{fewest}" } else { "-" },
    average(tally.in_time),
    "{tally.late}",
    "{tally.missing}",
  ]
  if ended.plan.repair is not none {
    cells.append(["{repaired(room, playback)}", "{ended.center(id).relay.resent}"])
  }

  cells.append([
    list(tally.gaps.map(stripe => Size(stripe + 1))),
    timeline(room, playback, packets_per_mark),
    note(room),
  ])
  cells
}

fn repair_summary(ended: Simulation) -> Text {
  var attending = 0, with_no_gap = 0
  for at, room in ended.plan.classrooms {
    tally = Tally.of(room, ended.centers[at].playback)
    if tally.in_time.is_empty() { continue }
    attending += 1
    if tally.gaps.is_empty() { with_no_gap += 1 }
  }

  """
    Resent by the institute: {ended.institute.relays.sum(relay => relay.resent)}
    Classrooms with no gap: {with_no_gap} of {attending}

    """
}

fn timeline(room: Classroom, playback: Playback, packets_per_mark: Size) -> Text {
  require packets_per_mark > 0
  spec packets = playback.schedule.packets
  claim result.size == packets.ceil_div(packets_per_mark)
  claim every at in 0..result.size {
    first = at * packets_per_mark
    fewest = fewest_played(room, playback, first, min(first + packets_per_mark, packets))
    shows(result[at], fewest, playback.schedule.stripes)
  }

  schedule = playback.schedule
  var marks = ""
  for at in 0..schedule.packets.ceil_div(packets_per_mark) {
    first = at * packets_per_mark
    end = min(first + packets_per_mark, schedule.packets)
    marks.add(mark(fewest_played(room, playback, first, end), schedule.stripes))
  }

  marks
}

fn note(room: Classroom) -> Text {
  var notes = List<Text>()
  if room.is_trusted { notes.push("trusted") }
  if room.late_arrival is some(at) { notes.push("arrived at {at}") }
  if room.departure is some(departure) {
    notes.push(match departure.manner {
      :crash => "crashed at {departure.at}"
      :leave => "left at {departure.at}"
    })
  }

  notes.join(", ")
}

// This rounds down, so that a classroom with any gap never shows full marks.
fn average(counts: [Int]) -> Text {
  claim if counts.is_empty() {
    result == "-"
  } else if counts.sum() >= 0 {
    whole = counts.sum() / counts.size
    hundredths = counts.sum() % counts.size * 100 / counts.size
    result == "{whole}.{hundredths.zero_pad(2)}"
  }

  if counts.is_empty() { return "-" }
  hundredths = counts.sum() * 100 / counts.size
  "{hundredths / 100}.{(hundredths % 100).zero_pad(2)}"
}

// Whether a symbol says this many stripes, by the key that's printed under the table.
spec fn shows(symbol: u8, fewest: Int?, stripes: Size) -> Bool {
  count = fewest else return symbol == '.'
  match symbol {
    '=' => count == stripes
    '+' => count > 9 and count != stripes
    '0'..='9' => count == symbol - '0' and count != stripes
    else => false
  }
}

fn mark(fewest: Int?, stripes: Size) -> Text {
  claim if (fewest else 0) >= 0 { result.size == 1 and shows(result[0], fewest, stripes) }

  match fewest {
    none => "."
    some(count) if count == stripes => "="
    some(count) => if count > 9 { "+" } else { "{count}" }
  }
}
