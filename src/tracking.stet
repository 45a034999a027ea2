// What's on record of one valve, and how a position, an undo, a report and a move each change it.
import sql { Row }
import ./layout { Valve }
import ./operations { Condition, Position }

// `undo_to` is for taking back the last position that a crew sent, and is none if there isn't one.
pub data Tracked is Row { id: Text, condition: Condition, position: Position, undo_to: Position? }

fn Tracked.new(take id: Text) -> Tracked {
  Tracked { id, condition: :working, position: :open, undo_to: none }
}

// A position that the valve already has doesn't count as sent.
pub fn Tracked.sent(self, position: Position) -> Tracked {
  claim result.id == @id and result.condition == @condition and result.position == position
  claim if position == @position { result == self }

  // A slip that's taken back straight away leaves the position that the valve had before it, with
  // `unknown` in place of `closed`.
  claim if position != @position {
    result.undone() is some(back)
      and back.position == if @position is :closed { :unknown } else { @position }
  }

  if position == @position { return self }
  Tracked { ..self, position, undo_to: @position }
}

pub fn Tracked.undone(self) -> Tracked? {
  claim if @undo_to == some(:closed) and @position != :closed {
    result?.position == some(:unknown)
  } else {
    result?.position == @undo_to
  }

  // Only a crew at the valve can say that it's closed, so no undo makes it so.
  claim if result is some(back) and back.position is :closed { @position is :closed }

  // It goes back one step only.
  claim if result is some(back) {
    back.id == @id and back.condition == @condition and back.undo_to is none
  }

  earlier = try @undo_to
  would_close = earlier is :closed and @position != :closed
  Tracked { ..self, position: if would_close { :unknown } else { earlier }, undo_to: none }
}

// A valve is where it stuck, whatever was sent for it before. But `working` is also how a crew
// takes back a wrong report of `stuck_closed`, so then nobody knows where it is.
pub fn Tracked.reported(self, condition: Condition) -> Tracked {
  claim result.id == @id and result.condition == condition
  claim (result.undo_to is none) == (@undo_to is none)
  claim match condition {
    :working => result.position == if @condition is :stuck_closed { :unknown } else { @position }
    :stuck_open => result.position is :open
    :stuck_closed => result.position is :closed
  }

  // A `closed` never outlasts the report that it may have come from.
  claim if result.position is :closed and condition != :stuck_closed {
    @position is :closed and @condition != :stuck_closed
  }

  // No undo has a valve that stuck open hold water back, or hides one that stuck closed.
  claim if result.undone() is some(back) {
    (condition != :stuck_open or back.position is :open)
      and (condition != :stuck_closed or back.position != :open)
  }

  claim if condition is :working { result.undo_to == @undo_to }
  claim if condition is :stuck_closed and @undo_to != some(:open) { result.undo_to == @undo_to }

  position = match condition {
    :working => if @condition is :stuck_closed { :unknown } else { @position }
    :stuck_open => :open
    :stuck_closed => :closed
  }

  undo_to = @undo_to.map(earlier => undo_after_report(condition, earlier))
  Tracked { id: @id, condition, position, undo_to }
}

// Where an undo should lead after that report, if until now it led to `earlier`.
table undo_after_report(condition: Condition, earlier: Position) -> Position {
  :working      | _        => earlier
  :stuck_open   | _        => :open     // It holds no water back, wherever it was before.
  :stuck_closed | :unknown => :unknown  // The crew's slip is taken back, and it still isn't open.
  :stuck_closed | _        => :closed   // Those behind it have to stay named.
}

// An id that has moved may now stand for a different valve, which no crew has closed.
fn Tracked.moved(self) -> Tracked {
  claim result.id == @id and result.condition == @condition
  claim result.position == if @position is :closed { :unknown } else { @position }
  claim result.undo_to == if @undo_to == some(:closed) { some(:unknown) } else { @undo_to }

  Tracked { ..self, position: unconfirmed(@position), undo_to: @undo_to.map(unconfirmed) }
}

fn unconfirmed(position: Position) -> Position {
  if position is :closed { :unknown } else { position }
}

// A valve's record, and where the network has it.
pub data Placed is Row { tracked: Tracked, main: Text, node: Text }

// Gives each of a replacement's valves its record. `earlier` is the valves that the network has had
// until now, and one that isn't in `records` is as good as new.
pub fn carried_over(records: Map<Text, Tracked>, earlier: [Valve], later: [Valve]) -> List<Placed> {
  proved require every id, record in records { record.id == id }
  claim result.size == later.size
  claim every at, placed in result {
    placed.tracked.id == later[at].id and later[at].sits_at(placed.main, placed.node)
  }

  claim every at, placed in result {
    placed.tracked == match records.get(later[at].id) {
      some(was) => if earlier.has(later[at]) { was } else { was.moved() }
      none => Tracked { id: later[at].id, condition: :working, position: :open, undo_to: none }
    }
  }

  old_places = Set.of(earlier.filter(valve => records.has(valve.id)))
  later.map(valve => Placed {
    tracked: match records.get(valve.id) {
      some(was) => if old_places.has(valve) { was } else { was.moved() }
      none => Tracked.new(valve.id)
    },
    main: valve.main,
    node: valve.at,
  })
}
