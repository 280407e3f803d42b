// The skipper leaves waved vehicles alone, and puts each port's others behind them in island order.
// She puts nobody off who has a place, and takes those on the quay in turn if any arrangement has
// room for them. Then she boxes in as few as she can, and after that changes as few vehicles' lanes
// as she can. She has two searches with those aims, and this chooses between them.
import ./plans { Plan }
import ./skipper/no_joiners
import ./skipper/proposals { Proposal }
import ./skipper/whole_run

// The search of the whole run suits any plan, but may stop short. The other never does.
pub fn propose(plan: Plan) -> Proposal {
  claim every it in result.placed { it.place != :quay }

  if plan.bookings.all(it => it.vehicle.boards_at == :kirkhaven) {
    no_joiners.propose(plan)
  } else {
    whole_run.propose(plan, whole_run.tries_for(plan))
  }
}
