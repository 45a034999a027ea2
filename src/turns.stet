// The positions that a crew can send, and why a position or an undo may be refused.
import error
import ./operations { Operations, Position, stuck_at }

// A crew knows where it has left a valve, so it can't send `unknown`.
pub table Turn | position: Position {
  open         | :open
  closed       | :closed
}

// `in_use` has the id of a repair that holds the valve. These are kept for retries, so a case can't
// be renamed.
pub type Refusal = in_use(Int) | stuck | nothing_to_undo

pub fn Refusal.to_error(self) -> error.Error {
  match self {
    :in_use(repair) => error.conflict("repair {repair} needs that valve closed", code: "in_use")
    :stuck => error.conflict("that valve is stuck, so report it as working first", code: "stuck")
    :nothing_to_undo =>
      error.conflict("that valve has no position to take back", code: "nothing_to_undo")
  }
}

pub fn turn_refusal(operations: Operations, id: Text, turn: Turn) -> Refusal? {
  claim (result is none) == match turn {
    :open => not operations.must_stay_closed(id)
    :closed => operations.stuck.get(id) != some(:stuck_open)
  }

  if turn is :open
      and operations.active.first_where(repair => repair.valves.has(id)) is some(holder) {
    return :in_use(holder.id)
  }

  if stuck_at(operations.condition(id)) is some(position) and position != turn.position {
    return :stuck
  }

  none
}
