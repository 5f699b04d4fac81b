// Describes a finished lecture. People count stripes from 1.
import unicode { Align }
import ./plan { Classroom, Plan }
import ./playback { Playback }
import ./protocol { NodeId, institute_id }
import ./schedule { Stripe, sent_at }
import ./simulation { Simulation }
import ./tally { Tally, fewest_played }

const timeline_width = 30

// The columns of the table of classrooms, from left to right.
table Column | heading: Str | alignment: Align | needs_repair: Bool {
  center     | "center"     | :right           | false
  relays     | "relays"     | :right           | false
  fewest     | "fewest"     | :right           | false
  average    | "average"    | :right           | false
  late       | "late"       | :right           | false
  missing    | "missing"    | :right           | false
  repaired   | "repaired"   | :right           | true
  resent     | "resent"     | :right           | true
  gaps       | "gaps in"    | :left            | false
  timeline   | "timeline"   | :left            | false
  note       | "note"       | :left            | false
}

pub fn describe(ended: Simulation) -> Text {
  var text = "Trees at the end of the lecture, as parent (children/capacity) -> children\n\n"
  for stripe in 0..ended.plan.schedule.stripes { text.add("{tree(ended, stripe)}\n") }
  text.add(reception(ended))
  text
}

fn tree(ended: Simulation, stripe: Stripe) -> Text {
  connected = Set.of(ended.connected(stripe))
  centers = List.filled_by(ended.centers.size, at => Size(at + 1)).filter(id => ended.remains(id))
  left_out = centers.filter(id => not connected.has(id))
  var text = "Stripe {stripe + 1} reaches {connected.size} of {centers.size}\n"

  // A tree can be as deep as it has relays, so this keeps its own stack.
  var stack: List<(NodeId, Size)> = [(institute_id, 1)]
  while stack.pop() is some((id, depth)) {
    children = ended.children(id, stripe)
    if children.is_empty() and id != institute_id { continue }
    (name, capacity) = if id == institute_id {
      ("institute", ended.plan.feeds)
    } else {
      ("{id}", ended.center(id).relay.capacity)
    }

    text.add("{"  ".repeat(depth)}{name} ({children.size}/{capacity}) -> {list(children)}\n")
    for child in reverse children { stack.push((child, depth + 1)) }
  }

  if not left_out.is_empty() { text.add("  not connected: {list(left_out)}\n") }
  text
}

fn list(numbers: [Size]) -> Text {
  if numbers.is_empty() { "-" } else { numbers.map(number => "{number}").join(" ") }
}

fn columns_for(plan: Plan) -> List<Column> {
  claim result.size == if plan.repair is none { 9 } else { 11 }
  claim result[..6] == [Column.center, :relays, :fewest, :average, :late, :missing]
  claim if plan.repair is not none { result[6..8] == [Column.repaired, :resent] }
  claim result[result.size - 3..] == [Column.gaps, :timeline, :note]

  Column.all.filter(column => plan.repair is not none or not column.needs_repair)
}

// The table of classrooms, with its key, and the totals if repair was asked for.
fn reception(ended: Simulation) -> Text {
  // Below its heading, the table has each center's row, from its own marks, and nothing else.
  spec per_mark = max(ended.plan.schedule.packets.ceil_div(timeline_width), 1)
  claim before unicode.format_table(table_rows, _) {
    table_rows.size == ended.centers.size + 1 and every id in 1..table_rows.size {
      counted = Tally.of(ended.plan.classrooms[id - 1], ended.centers[id - 1].playback)
      table_rows[id] == reception_row(ended, id, counted, columns_for(ended.plan), per_mark)
    }
  }

  schedule = ended.plan.schedule
  packets_per_mark = max(schedule.packets.ceil_div(timeline_width), 1)
  columns = columns_for(ended.plan)
  var rows: List<List<Text>> = [columns.map(column => "{column.heading}")]

  // A tally is as long as the lecture, so each is used for the totals here, and isn't kept.
  var attending = 0, with_no_gap = 0
  for id in 1..=ended.centers.size {
    tally = Tally.of(ended.plan.classrooms[id - 1], ended.center(id).playback)
    rows.push(reception_row(ended, id, tally, columns, packets_per_mark))
    if tally.in_time.is_empty() { continue }
    attending += 1
    if tally.gaps.is_empty() { with_no_gap += 1 }
  }

  var text = """
    Stripes in time for playback, out of {schedule.stripes}

    {unicode.format_table(rows, columns.map(column => column.alignment))}
    Each timeline mark is {sent_at(packets_per_mark)}, and shows the fewest stripes in time.
    = is all of them, + is more than 9, and . is away.

    """
  if ended.plan.repair is not none {
    text.add("\nResent by the institute: {ended.institute.relays.sum(relay => relay.resent)}\n")
    text.add("Classrooms with no gap: {with_no_gap} of {attending}\n")
  }

  text
}

fn reception_row(
  ended: Simulation,
  id: NodeId,
  tally: Tally,
  columns: [Column],
  packets_per_mark: Size,
) -> List<Text> {
  // Each cell has the number that its column names, for this center.
  spec planned = ended.plan.classrooms[id - 1]
  claim result.size == columns.size and every at, shown in result {
    match columns[at] {
      :center => shown == "{id}"
      :relays => shown == "{planned.stripe + 1}"
      :fewest => shown == if tally.in_time.min() is some(fewest) { "{fewest}" } else { "-" }
      :average => shown == average(tally.in_time)
      :late => shown == "{tally.late}"
      :missing => shown == "{tally.missing}"
      :repaired => shown == "{tally.repaired}"
      :resent => shown == "{ended.centers[id - 1].relay.resent}"
      :timeline => shown == timeline(planned, ended.centers[id - 1].playback, packets_per_mark)
      :gaps | :note => true
    }
  }

  room = ended.plan.classrooms[id - 1]
  center = ended.center(id)
  columns.map(column => match column {
    :center => "{id}"
    :relays => "{room.stripe + 1}"
    :fewest => if tally.in_time.min() is some(fewest) { "{fewest}" } else { "-" }
    :average => average(tally.in_time)
    :late => "{tally.late}"
    :missing => "{tally.missing}"
    :repaired => "{tally.repaired}"
    :resent => "{center.relay.resent}"
    :gaps => list(tally.gaps.map(stripe => Size(stripe + 1)))
    :timeline => timeline(room, center.playback, packets_per_mark)
    :note => note(room)
  })
}

fn timeline(room: Classroom, playback: Playback, packets_per_mark: Size) -> Text {
  require packets_per_mark > 0
  spec packets = playback.schedule.packets
  claim result.size == packets.ceil_div(packets_per_mark)
  claim every at in 0..result.size {
    first = at * packets_per_mark
    fewest = fewest_played(room, playback, first, min(first + packets_per_mark, packets))
    shows(result[at], fewest, playback.schedule.stripes)
  }

  schedule = playback.schedule
  var marks = ""
  for at in 0..schedule.packets.ceil_div(packets_per_mark) {
    first = at * packets_per_mark
    end = min(first + packets_per_mark, schedule.packets)
    marks.add(mark(fewest_played(room, playback, first, end), schedule.stripes))
  }

  marks
}

fn note(room: Classroom) -> Text {
  var notes = List<Text>()
  if room.is_trusted { notes.push("trusted") }
  if room.late_arrival is some(at) { notes.push("arrived at {at}") }
  if room.departure is some(departure) {
    notes.push(match departure.manner {
      :crash => "crashed at {departure.at}"
      :leave => "left at {departure.at}"
    })
  }

  notes.join(", ")
}

// This rounds down, so that a classroom with any gap never shows full marks.
fn average(counts: [Int]) -> Text {
  claim if counts.is_empty() {
    result == "-"
  } else if counts.sum() >= 0 {
    whole = counts.sum() / counts.size
    hundredths = counts.sum() % counts.size * 100 / counts.size
    result == "{whole}.{hundredths.zero_pad(2)}"
  }

  if counts.is_empty() { return "-" }
  hundredths = counts.sum() * 100 / counts.size
  "{hundredths / 100}.{(hundredths % 100).zero_pad(2)}"
}

// Whether a symbol says this many stripes, by the key that's printed under the table.
spec fn shows(symbol: u8, fewest: Int?, stripes: Size) -> Bool {
  count = fewest else return symbol == '.'
  match symbol {
    '=' => count == stripes
    '+' => count > 9 and count != stripes
    '0'..='9' => count == symbol - '0' and count != stripes
    else => false
  }
}

fn mark(fewest: Int?, stripes: Size) -> Text {
  claim if (fewest else 0) >= 0 { result.size == 1 and shows(result[0], fewest, stripes) }

  match fewest {
    none => "."
    some(count) if count == stripes => "="
    some(count) => if count > 9 { "+" } else { "{count}" }
  }
}
