// Everything that can be done to the book. The page writes by `make` and `retrace` alone, so their
// claims also hold for any change that's added later.
import ./boarding
import ./old_ticks { OldTick }
import ./plans { Move, Plan, keeps_waved }
import ./skipper
import ./skipper/proposals
import ./vehicles { Vehicle }

// How much the eraser rubs out. The ticks go in every case.
pub type Erasure = ticks | deck | bookings(fresh: Plan)

pub type Change =
  | move(Move)
  | swap(id: Int, other_id: Int)
  | book(Vehicle)
  | amend(id: Int, vehicle: Vehicle)
  | strike_out(id: Int)
  | ask_the_skipper
  | erase(Erasure)
  | wave_on(id: Int)
  | back_one
  | adopt_old_ticks(List<OldTick>)

// The plan that Undo or Redo goes back to. Only the eraser's steps bring back ticks, and they have
// `ticks_left`, which are the ticks that they have to find.
pub type UndoStep { pub readonly plan: Plan, pub readonly ticks_left: List<Int>? }

fn erase(edit plan: Plan, erasure: Erasure) {
  plan.rub_out_ticks()
  match erasure {
    :ticks => {}
    :deck => for booking in boarding.order(plan) {
      plan.move(Move { id: booking.id, to: :quay }) catch _ { panic("the quay takes anyone") }
    }
    :bookings(fresh) => plan.start_again(fresh)
  }
}

// `undo` is the step that would take the change back.
pub data Outcome { undo: UndoStep, skipper_stopped_short: Bool }

pub fn make(edit plan: Plan, change: Change) -> Outcome {
  claim if fails { identical(plan, old plan) }
  claim if fails {
    change is :move(_) | :swap(_, _) | :amend(_, _) | :strike_out(_)
  }

  claim match change {
    :erase(_) => plan.ticks.is_empty()
    :wave_on(id) => plan.ticks == old plan.ticks or plan.ticks == old plan.ticks + [id]
    :back_one => plan.ticks == (old plan.ticks)[..max(old plan.ticks.size - 1, 0)]
    :adopt_old_ticks(_) => plan.ticks == old plan.ticks or (old plan.ticks).is_empty()
    else => keeps_waved(old plan, plan)
  }

  claim if change is :wave_on(_) | :back_one | :adopt_old_ticks(_) {
    plan.bookings == old plan.bookings
  }

  claim if succeeds { result.undo.plan == old plan }
  claim if succeeds {
    if change is :erase(_) {
      result.undo.ticks_left == plan.ticks
    } else {
      result.undo.ticks_left is none
    }
  }

  before = copy plan
  var skipper_stopped_short = false
  match change {
    :move(move) => plan.move(move)
    :swap(id, other_id) => plan.swap(id, other_id)
    :book(vehicle) => _ = plan.book(vehicle)
    :amend(id, vehicle) => plan.amend(id, vehicle)
    :strike_out(id) => plan.strike_out(id)
    :ask_the_skipper => {
      proposal = skipper.propose(plan)
      skipper_stopped_short = proposal.stopped_short
      if proposals.carry_out(plan, proposal) is some(better) { plan = better }
    }
    :erase(erasure) => erase(edit plan, erasure)
    :wave_on(id) => plan.wave_on(id)
    :back_one => plan.back_one()
    :adopt_old_ticks(ticks) => old_ticks.adopt(edit plan, ticks)
  }

  undo = UndoStep { plan: before, ticks_left: if change is :erase(_) { plan.ticks } else { none } }
  Outcome { undo, skipper_stopped_short }
}

// Undoes or redoes a step, and returns the one that leads back again.
pub fn retrace(edit plan: Plan, step: UndoStep) -> UndoStep {
  claim if fails { identical(plan, old plan) }
  claim if succeeds {
    plan.bookings == step.plan.bookings and result.plan == old plan
  }

  claim if step.ticks_left is some(left) {
    succeeds == (old plan.ticks == left)
      and (if succeeds {
        plan.ticks == step.plan.ticks and result.ticks_left == plan.ticks
      })
  } else {
    keeps_waved(old plan, plan) and (if succeeds { result.ticks_left is none })
  }

  before = copy plan
  left = step.ticks_left else {
    plan.restore(step.plan)
    return UndoStep { plan: before, ticks_left: none }
  }

  plan.restore_with_ticks(step.plan, left)
  UndoStep { plan: before, ticks_left: plan.ticks }
}
