// What's on record of one valve's position, with enough to take back the last that a crew sent.
import sql { Row }
import ./operations { Position }

// `undo_to` is none if there's nothing to take back.
pub data Tracked is Row { id: Text, position: Position, undo_to: Position? }

// A position that the valve already has doesn't count as sent.
pub fn Tracked.sent(self, position: Position) -> Tracked {
  claim result.id == @id and result.position == position
  claim if position == @position { result == self }

  // A slip that's taken back straight away leaves the position that the valve had before it.
  claim if position != @position { result.undone() is some(back) and back.position == @position }

  if position == @position { return self }
  Tracked { id: @id, position, undo_to: @position }
}

pub fn Tracked.undone(self) -> Tracked? {
  claim (result is none) == (@undo_to is none)

  // It goes back one step only.
  claim if result is some(back) { back.id == @id and back.undo_to is none }

  Tracked { id: @id, position: try @undo_to, undo_to: none }
}
