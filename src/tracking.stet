// What's on record of one valve, with enough to take back the last position that a crew sent.
import sql { Row }
import ./operations { Condition, Position }

// `undo_to` is none if there's nothing to take back.
pub data Tracked is Row { id: Text, condition: Condition, position: Position, undo_to: Position? }

// A position that the valve already has doesn't count as sent.
pub fn Tracked.sent(self, position: Position) -> Tracked {
  claim result.id == @id and result.condition == @condition and result.position == position
  claim if position == @position { result == self }

  // A slip that's taken back straight away leaves the position that the valve had before it, with
  // `unknown` in place of `closed`.
  claim if position != @position {
    result.undone() is some(back)
      and back.position == if @position is :closed { :unknown } else { @position }
  }

  if position == @position { return self }
  Tracked { ..self, position, undo_to: @position }
}

pub fn Tracked.undone(self) -> Tracked? {
  claim if @undo_to == some(:closed) and @position != :closed {
    result?.position == some(:unknown)
  } else {
    result?.position == @undo_to
  }

  // Only a crew at the valve can say that it's closed, so no undo makes it so.
  claim if result is some(back) and back.position is :closed { @position is :closed }

  // It goes back one step only.
  claim if result is some(back) {
    back.id == @id and back.condition == @condition and back.undo_to is none
  }

  earlier = try @undo_to
  would_close = earlier is :closed and @position != :closed
  Tracked { ..self, position: if would_close { :unknown } else { earlier }, undo_to: none }
}

// A valve is where it stuck, whatever was sent for it before. But `working` is also how a crew
// takes back a wrong report of `stuck_closed`, so then nobody knows where it is.
pub fn Tracked.reported(self, condition: Condition) -> Tracked {
  claim result.id == @id and result.condition == condition
  claim (result.undo_to is none) == (@undo_to is none)
  claim match condition {
    :working => result.position == if @condition is :stuck_closed { :unknown } else { @position }
    :stuck_open => result.position is :open
    :stuck_closed => result.position is :closed
  }

  // A `closed` never outlasts the report that it may have come from.
  claim if result.position is :closed and condition != :stuck_closed {
    @position is :closed and @condition != :stuck_closed
  }

  // No undo has a valve that stuck open hold water back, or hides one that stuck closed.
  claim if result.undone() is some(back) {
    (condition != :stuck_open or back.position is :open)
      and (condition != :stuck_closed or back.position != :open)
  }

  claim if condition is :working { result.undo_to == @undo_to }
  claim if condition is :stuck_closed and @undo_to != some(:open) { result.undo_to == @undo_to }

  position = match condition {
    :working => if @condition is :stuck_closed { :unknown } else { @position }
    :stuck_open => :open
    :stuck_closed => :closed
  }

  undo_to = @undo_to.map(earlier => undo_after_report(condition, earlier))
  Tracked { id: @id, condition, position, undo_to }
}

// Where an undo should lead after that report, if until now it led to `earlier`.
table undo_after_report(condition: Condition, earlier: Position) -> Position {
  :working      | _        => earlier
  :stuck_open   | _        => :open     // It holds no water back, wherever it was before.
  :stuck_closed | :unknown => :unknown  // The crew's slip is taken back, and it still isn't open.
  :stuck_closed | _        => :closed   // Those behind it have to stay named.
}
