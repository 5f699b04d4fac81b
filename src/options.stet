// The command line, and the plan that it stands for.
import cli
import ./network { Conditions, Percent }
import ./plan { Departure, Manner, Plan, enroll }
import ./schedule { Schedule, packet_interval }

const max_duration = 24h
const max_repair_delay = 60s
const max_streams = 500_000        // A stream is one stripe, as one center receives it.
const max_packets = 1_000_000_000  // in all the streams together

// Simulates a live lecture that centers relay to each other, as stripes along separate trees.
pub data Options {
  centers: Factor = Whole { value: 20 },  // how many centers there are, numbered from 1
  stripes: Factor = Whole { value: 3 },   // how many stripes the lecture is divided into
  // how many children centers 1, 2 and so on can feed; the list repeats
  capacity: Capacities = Capacities { pattern: [6, 4, 3] },
  feeds: Count = 2,  // how many centers the institute can feed in each stripe
  length: Positive = 30s,  // how long the lecture lasts
  delay: NotNegative = 1s,  // how long after it's sent a packet is played
  lead_in: NotNegative = 5s,  // how long before the lecture the centers start
  min_latency: Positive = 10ms,  // the least time that a message takes
  max_latency: Positive = 60ms,  // the most time that a message takes
  loss: Percent = 0.0,  // the percentage of messages that are lost
  repair: u32?,  // how many packets a node may resend in a stripe, every 200ms
  trust: List<Count>,  // a center outranks those that aren't trusted, in the stripe that it relays
  arrive: List<(Count, NotNegative)>,  // a center is away until this time
  crash: List<(Count, NotNegative)>,  // a center falls silent at this time
  leave: List<(Count, NotNegative)>,  // a center says goodbye and goes at this time
  seed: u64 = 1,  // chooses the latencies and losses
} where min_latency <= max_latency, "--min-latency is above --max-latency"

pub Options is cli.Cli {
  centers as "--centers N",
  stripes as "--stripes N",
  capacity as "--capacity N,N,...",
  loss as "--loss PERCENT",
  repair as "--repair N",
  trust as "--trust CENTER",
  arrive as "--arrive CENTER=TIME",
  crash as "--crash CENTER=TIME",
  leave as "--leave CENTER=TIME"
}

// Options that can each be read, but that don't make a run.
pub type Conflict { pub message: LogLine }

type Count = u32 where it >= 1, "must be at least 1"
type Factor = Whole where it.value >= 1, "must be at least 1"
type Positive = Duration where it > 0s, "must be more than 0s"
type NotNegative = Duration where it >= 0s, "can't be negative"

// An integer with any number of digits, so that a huge count gets the same refusal as a large one.
pub type Whole { value: Int }

pub Whole is Shown {
  fn text(self) -> Text { "{@value}" }
}

pub Whole is FromText {
  misfit = "has to be an integer"

  fn read(text: Str) -> Whole? {
    if text.to_int() is some(value) { return Whole { value } }
    digits = text.trim_prefix("+")
    if digits.is_empty() or not digits.bytes.all(byte => byte.is_digit()) { return none }
    Whole { value: Int.max_value() }  // Either way, it's over the limit.
  }
}

pub type Capacities { pattern: List<u32> } where pattern.size > 0

pub Capacities is Shown {
  fn text(self) -> Text { @pattern.map(capacity => "{capacity}").join(",") }
}

pub Capacities is FromText {
  misfit = "must be whole numbers with commas between them, as in 6,4,0"

  fn read(text: Str) -> Capacities? {
    var pattern = List<u32>()
    for part in text.split(',') { pattern.push(try u32.of(try part.to_u64())) }
    Capacities { pattern }
  }
}

pub fn Options.plan(self) -> Plan {
  // The limits and the deadlines are the ones that were asked for.
  claim if succeeds {
    result.classrooms.size == @centers.value and every at, room in result.classrooms {
      room.capacity == @capacity.pattern[at % @capacity.pattern.size]
        and room.stripe < @stripes.value
    }
  }

  claim if succeeds {
    result.feeds == @feeds
      and result.schedule.stripes == @stripes.value
      and result.schedule.playback_delay == @delay
      and result.repair == @repair.map(allowance => Size(allowance))
  }

  // Just the centers that were named are trusted.
  claim if succeeds {
    every at, room in result.classrooms {
      room.is_trusted == any center in @trust { center == at + 1 }
    }
  }

  // The length is rounded up to a whole packet.
  claim if succeeds {
    0 <= result.schedule.packets * 100_000 - @length.micros() < 100_000
  }

  // A run that's over a limit is refused before any center is enrolled.
  spec is_within_limits = @length <= 24h
    and @lead_in <= 24h
    and @centers.value * @stripes.value <= 500_000
    and @centers.value * @stripes.value * @length.micros().ceil_div(100_000) <= 1_000_000_000
    and (@repair is none or @delay <= 60s)
  claim if not is_within_limits { fails and enroll never called }

  // Apart from that, only a center's coming or going can be refused, or trust in one that isn't
  // there.
  spec trusts_a_stranger = any center in @trust { center > @centers.value }
  claim if trusts_a_stranger { fails }
  claim if is_within_limits and @arrive.is_empty() and @crash.is_empty() and @leave.is_empty() {
    succeeds or trusts_a_stranger
  }

  @check_size()
  pattern = @capacity.pattern
  capacities = List.filled_by(@centers.value, at => Size(pattern[at % pattern.size]))
  var classrooms = enroll(capacities, @stripes.value)
  for (center, at) in @arrive {
    @check_event("arrive", center, at)
    edit room = classrooms[center - 1]
    if room.late_arrival is not none { fail Conflict { message: "center {center} arrives twice" } }
    room.late_arrival = at
  }

  for (manner, departures) in [(Manner.crash, @crash), (Manner.leave, @leave)] {
    for (center, at) in departures {
      @check_event(manner.name, center, at)
      edit room = classrooms[center - 1]
      if room.departure is not none { fail Conflict { message: "center {center} departs twice" } }
      if not room.is_present(at) {
        fail Conflict { message: "center {center} departs before it arrives" }
      }

      room.departure = Departure { at, manner }
    }
  }

  for center in @trust {
    @check_center("trust", center)
    classrooms[center - 1].is_trusted = true
  }

  Plan {
    schedule: Schedule { stripes: @stripes.value, packets: @packets(), playback_delay: @delay },
    feeds: @feeds,
    classrooms,
    lead_in: @lead_in,
    conditions: Conditions { min_latency: @min_latency, max_latency: @max_latency, loss: @loss },
    seed: @seed,
    repair: @repair.map(allowance => Size(allowance)),
  }
}

fn Options.packets(self) -> Int { @length.micros().ceil_div(packet_interval.micros()) }

// Reports the first limit that's broken.
fn Options.check_size(self) {
  if @length > max_duration { fail Conflict { message: "--length: must be at most 24h" } }
  if @lead_in > max_duration { fail Conflict { message: "--lead-in: must be at most 24h" } }

  // This divides, because the product might not fit in an Int.
  if @centers.value > max_streams / @stripes.value {
    fail Conflict { message: "the run is too large: centers x stripes must be at most 500,000" }
  }

  if @centers.value * @stripes.value * @packets() > max_packets {
    fail Conflict {
      message: "the run is too large: centers x stripes x packets must be at most 1,000,000,000",
    }
  }

  if @repair is not none and @delay > max_repair_delay {
    fail Conflict { message: "--delay: must be at most 60s with --repair" }
  }
}

fn Options.check_center(self, option: Str, center: Count) {
  if center > @centers.value {
    fail Conflict { message: "--{option}: there's no center {center}" }
  }
}

fn Options.check_event(self, option: Str, center: Count, at: Duration) {
  @check_center(option, center)
  if at >= @length {
    fail Conflict { message: "--{option}: the lecture is over by {at}" }
  }
}
