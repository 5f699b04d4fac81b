// Everything that's settled before a lecture is simulated.
import ./network { Conditions }
import ./schedule { PacketNumber, Schedule, Stripe, sent_at }

pub data Plan {
  schedule: Schedule,
  feeds: Size,                  // the institute's capacity in each stripe
  classrooms: List<Classroom>,  // center 1 is first
  lead_in: Duration,            // how long before the lecture the nodes start
  conditions: Conditions,
  seed: u64,
  repair: Size? = none,  // as --repair gives it
}

// How many packets a node may resend in a stripe, from one beat to the next.
pub fn Plan.allowance(self) -> Size { @repair else 0 }

// The last packet's deadline, if packets are resent.
pub fn Plan.end_of_repair(self) -> Duration? {
  if @allowance() == 0 or @schedule.packets == 0 { return none }
  @schedule.deadline(@schedule.packets - 1)
}

// When the trees stop changing.
pub fn Plan.freeze_time(self) -> Duration {
  claim result >= @schedule.length()
  claim if @allowance() == 0 { result == @schedule.length() }

  // With repair, that's never while a packet could still be played.
  claim if @allowance() > 0 {
    every number in 0..@schedule.packets { result >= @schedule.deadline(number) }
  }

  last_deadline = @end_of_repair() else return @schedule.length()
  max(last_deadline, @schedule.length())
}

pub data Classroom {
  capacity: Size,
  stripe: Stripe,
  is_trusted: Bool = false,
  late_arrival: Duration? = none,
  departure: Departure? = none,
}

// A center that crashes just falls silent, and one that leaves says goodbye. Neither comes back.
pub type Manner = crash | leave
pub data Departure { at: Duration, manner: Manner }

pub fn Classroom.is_present(self, now: Duration) -> Bool {
  if @late_arrival is some(arrival) and now < arrival { return false }
  if @departure is some(departure) { now < departure.at } else { true }
}

// Whether the classroom was there for a packet, from when it was sent until it was due to be
// played.
pub fn Classroom.attends(self, schedule: Schedule, number: PacketNumber) -> Bool {
  spec came_later = @late_arrival is some(arrival) and arrival > 100ms * number
  spec went_sooner = @departure is some(departure) and departure.at <= schedule.deadline(number)
  claim if schedule.playback_delay >= 0s { result == not (came_later or went_sooner) }

  @is_present(sent_at(number)) and @is_present(schedule.deadline(number))
}

// Assigns the stripes so that their trees get about the same number of places: the largest capacity
// goes first, and each center joins the stripe that has the fewest so far.
pub fn enroll(capacities: [Size], stripes: Size) -> List<Classroom> {
  require stripes > 0
  claim result.size == capacities.size
  claim every at, room in result { room.capacity == capacities[at] and room.stripe < stripes }
  claim every room in result { not room.is_trusted }

  var classrooms = capacities.map(capacity => Classroom { capacity, stripe: 0 })
  var places = List.filled(stripes, 0)
  for at in List.filled_by(capacities.size, at => at).sorted_by(at => -capacities[at]) {
    poorest = places.find_min_by(count => count) else panic("there's at least one stripe")
    classrooms[at].stripe = poorest
    places[poorest] += capacities[at]
  }

  classrooms
}
