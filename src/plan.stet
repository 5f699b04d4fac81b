// Everything that's settled before a lecture is simulated.
import ./network { Conditions }
import ./protocol { Strength }
import ./schedule { Schedule, Stripe }

pub data Plan {
  schedule: Schedule,
  feeds: Strength,              // the institute's capacity in each stripe
  classrooms: List<Classroom>,  // center 1 is first
  lead_in: Duration,            // how long before the lecture the nodes start
  conditions: Conditions,
  seed: u64,
}

pub data Classroom { capacity: Strength, stripe: Stripe }

// Assigns the stripes so that their trees get about the same number of places: the strongest center
// goes first, and each one joins the stripe that has the fewest so far.
pub fn enroll(capacities: [Strength], stripes: Size) -> List<Classroom> {
  require stripes > 0
  claim result.size == capacities.size
  claim every at, room in result { room.capacity == capacities[at] and room.stripe < stripes }

  var classrooms = capacities.map(capacity => Classroom { capacity, stripe: 0 })
  var places = List.filled(stripes, 0)
  for at in List.filled_by(capacities.size, at => at).sorted_by(at => -capacities[at]) {
    poorest = places.find_min_by(count => count) else panic("there's at least one stripe")
    classrooms[at].stripe = poorest
    places[poorest] += capacities[at]
  }

  classrooms
}
