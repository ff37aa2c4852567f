// The scheduler's decisions, and what a list of them means. The scheduler claims that its moves
// lead to its own state, and the kernel that it carries them out, both in the terms given here.
import ./pages { JobId, PageCount, Ticks }

pub type Action =
  | hold        // kept out on arrival, because its size doesn't fit
  | start       // let in after a hold
  | shed        // parked because the running jobs need more than the memory
  | rotate_out  // parked to make way for a more urgent or an overdue job
  | bring_back

// A decision for the kernel to carry out. `demand` is the running jobs' pages after it.
pub data Move { tick: Ticks, job: JobId, action: Action, estimate: PageCount, demand: Int }

// A job is absent before it arrives, and after it finishes.
pub type Place = absent | held | running | parked

// Where these moves take a job. It's none if one of them can't be made from where the job is.
pub spec fn place_after(moves: [Move], job: JobId, start: Place) -> Place? {
  last = moves.last() else return start
  place = try place_after(moves[..moves.size - 1], job, start)
  if last.job != job { return place }
  place_after_action(place, last.action)
}

pub spec fn place_after_action(place: Place, action: Action) -> Place? {
  match (place, action) {
    (:absent, :hold) => Place.held
    (:held, :start) => Place.running
    (:running, :shed | :rotate_out) => Place.parked
    (:parked, :bring_back) => Place.running
    else => none
  }
}

pub proof fn prefix_is_legal(moves: [Move], count: Int, job: JobId, start: Place) {
  require 0 <= count <= moves.size and place_after(moves, job, start) is not none
  claim place_after(moves[..count], job, start) is not none
}

// No job is moved within `stay` ticks of a return.
pub spec fn respects_return_stays(moves: [Move], stay: Int) -> Bool {
  every later in 0..moves.size {
    every earlier in 0..later {
      if moves[earlier].action is :bring_back and moves[earlier].job == moves[later].job {
        moves[later].tick >= moves[earlier].tick + stay
      }
    }
  }
}

// No job is rotated out within `stay` ticks of its start.
pub spec fn respects_start_stays(moves: [Move], stay: Int) -> Bool {
  every later in 0..moves.size {
    every earlier in 0..later {
      if moves[earlier].action is :start
          and moves[later].action is :rotate_out
          and moves[earlier].job == moves[later].job {
        moves[later].tick >= moves[earlier].tick + stay
      }
    }
  }
}
