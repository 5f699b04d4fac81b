// Describes a finished lecture. People count stripes from 1.
import unicode { Align }
import ./plan { Classroom }
import ./playback { Playback }
import ./protocol { NodeId, institute_id }
import ./schedule { Stripe, sent_at }
import ./simulation { Simulation }
import ./tally { Tally, fewest_played }

const timeline_width = 30

pub fn describe(ended: Simulation) -> Text {
  var text = "Trees at the end of the lecture, as parent (children/capacity) -> children\n\n"
  for stripe in 0..ended.plan.schedule.stripes { text.add("{tree(ended, stripe)}\n") }
  text + reception(ended)
}

fn tree(ended: Simulation, stripe: Stripe) -> Text {
  connected = Set.of(ended.connected(stripe))
  centers = List.filled_by(ended.centers.size, at => Size(at + 1)).filter(id => ended.remains(id))
  left_out = centers.filter(id => not connected.has(id))
  var text = "Stripe {stripe + 1} reaches {connected.size} of {centers.size}\n"

  // A tree can be as deep as it has relays, so this keeps its own stack.
  var stack: List<(NodeId, Size)> = [(institute_id, 1)]
  while stack.pop() is some((id, depth)) {
    children = ended.children(id, stripe)
    if children.is_empty() and id != institute_id { continue }
    (name, capacity) = if id == institute_id {
      ("institute", ended.plan.feeds)
    } else {
      ("{id}", ended.center(id).relay.capacity)
    }

    text.add("{"  ".repeat(depth)}{name} ({children.size}/{capacity}) -> {list(children)}\n")
    for child in reverse children { stack.push((child, depth + 1)) }
  }

  if not left_out.is_empty() { text.add("  not connected: {list(left_out)}\n") }
  text
}

fn list(numbers: [Size]) -> Text {
  if numbers.is_empty() { "-" } else { numbers.map(number => "{number}").join(" ") }
}

fn reception(ended: Simulation) -> Text {
  schedule = ended.plan.schedule
  packets_per_mark = max(schedule.packets.ceil_div(timeline_width), 1)
  var rows: List<List<Text>> = [
    ["center", "relays", "fewest", "average", "late", "missing", "gaps in", "timeline", "note"],
  ]
  for id in 1..=ended.centers.size { rows.push(reception_row(ended, id, packets_per_mark)) }

  alignments = [Align.right, :right, :right, :right, :right, :right]
  """
    Stripes in time for playback, out of {schedule.stripes}

    {unicode.format_table(rows, alignments)}
    Each timeline mark is {sent_at(packets_per_mark)}, and shows the fewest stripes in time.
    = is all of them, + is more than 9, and . is away.

    """
}

fn reception_row(ended: Simulation, id: NodeId, packets_per_mark: Size) -> List<Text> {
  room = ended.plan.classrooms[id - 1]
  playback = ended.center(id).playback
  tally = Tally.of(room, playback)
  [
    "{id}",
    "{room.stripe + 1}",
    if tally.in_time.min() is some(fewest) { "{fewest}" } else { "-" },
    average(tally.in_time),
    "{tally.late}",
    "{tally.missing}",
    list(tally.gaps.map(stripe => Size(stripe + 1))),
    timeline(room, playback, packets_per_mark),
    note(room),
  ]
}

fn timeline(room: Classroom, playback: Playback, packets_per_mark: Size) -> Text {
  schedule = playback.schedule
  var marks = ""
  for at in 0..schedule.packets.ceil_div(packets_per_mark) {
    first = at * packets_per_mark
    end = min(first + packets_per_mark, schedule.packets)
    marks.add(mark(fewest_played(room, playback, first, end), schedule.stripes))
  }

  marks
}

fn note(room: Classroom) -> Text {
  var notes = List<Text>()
  if room.late_arrival is some(at) { notes.push("arrived at {at}") }
  if room.departure is some(departure) {
    notes.push(match departure.manner {
      :crash => "crashed at {departure.at}"
      :leave => "left at {departure.at}"
    })
  }

  notes.join(", ")
}

// This rounds down, so that a classroom with any gap never shows full marks.
fn average(counts: [Int]) -> Text {
  if counts.is_empty() { return "-" }
  hundredths = counts.sum() * 100 / counts.size
  "{hundredths / 100}.{(hundredths % 100).zero_pad(2)}"
}

fn mark(fewest: Int?, stripes: Size) -> Text {
  match fewest {
    none => "."
    some(count) if count == stripes => "="
    some(count) => if count > 9 { "+" } else { "{count}" }
  }
}
