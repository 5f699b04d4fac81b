// Ways to look at a run, for the tests of the simulation and the report.
import ./network { Delivery }
import ./plan { Plan }
import ./schedule { Stripe }
import ./simulation { Simulation, run_filtered }

// Shows `watch` each message that reaches a node.
pub fn run_watched(plan: Plan, watch: fn(Delivery)) -> Simulation {
  run_filtered(plan, delivery => {
    watch(delivery)
    true
  })
}

// The run of this plan in which one message never arrives.
pub fn run_without(plan: Plan, lost: Delivery) -> Simulation {
  var is_lost = false
  ended = run_filtered(plan, delivery => {
    if delivery == lost { is_lost = true }
    delivery != lost
  })

  expect is_lost
  ended
}

// Everything that's delivered in a run, in order.
pub fn traffic(plan: Plan) -> List<Delivery> {
  var deliveries = List<Delivery>()
  _ = run_watched(plan, delivery => deliveries.push(delivery))
  deliveries
}

// How many centers a tree could hold at the end, if every place were used.
pub fn could_connect(plan: Plan, stripe: Stripe) -> Int {
  staying = plan.classrooms.filter(room => room.departure is none)
  relayed = staying.filter(room => room.stripe == stripe).sum(room => room.capacity)
  min(staying.size, plan.feeds + relayed)
}

pub fn total_resent(ended: Simulation) -> Int {
  ended.institute.relays.sum(relay => relay.resent)
    + ended.centers.sum(center => center.relay.resent)
}
