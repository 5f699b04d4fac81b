// Whole runs in which some centers are trusted.
import ./lectures { Allowance, School, Storm, calm_plan, repairing_plan, stormy_plan }
import ./plan { Plan }
import ./protocol { Envelope, NodeId, institute_id }
import ./runs { run_watched, traffic }
import ./simulation { run }

// When each message of a run arrives, who sent it and who got it.
fn hops(plan: Plan) -> List<(Duration, NodeId, NodeId)> {
  traffic(plan).map(delivery => (delivery.at, delivery.envelope.from, delivery.envelope.to))
}

test "a trusted relay ends up above larger ones, whether or not it arrives late" (seed: u64) {
  school = School { stripes: 1, feeds: 1, capacities: [1, 5, 0, 2], seed, trust: [true] }
  var plan = calm_plan(school, 3)
  if each(false, true) { plan.classrooms[0].late_arrival = 1s }
  ended = run(plan)
  expect ended.children(institute_id, 0) == [1] and ended.children(1, 0) == [2]
  expect ended.connected(0).size == 4
}

// A center only ever hangs under a node that has sent it an advert, so this covers every moment.
test "in a storm, no trusted relay is offered a place under a center that isn't trusted" (
  school: School,
  storm: Storm,
  allowance: Allowance,
) {
  var plan = repairing_plan(school, storm, allowance)
  if each(false, true) { plan.repair = none }
  if each(false, true) { plan.conditions.loss = 0.0 }
  _ = run_watched(plan, delivery => {
    Envelope { from, to, stripe, message } = delivery.envelope
    :down(:advert(_, ancestry, _)) = message else return
    room = plan.classrooms[to - 1]
    if room.is_trusted and room.capacity > 0 and room.stripe == stripe {
      for above in ancestry + [from] {
        expect above == institute_id or plan.classrooms[above - 1].is_trusted
      }
    }
  })
}

test "trusting every center is like trusting none" (school: School, storm: Storm) {
  everyone = School { ..school, trust: List.filled(school.capacities.size, true) }
  nobody = School { ..school, trust: [] }
  expect hops(stormy_plan(everyone, storm)) == hops(stormy_plan(nobody, storm))
}
