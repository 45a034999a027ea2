// What crews have reported of one network, and so which of its valves are closed. Each repair has
// its own list, which encloses its leak whatever other repairs do. A valve counts as closed as long
// as any active repair holds it, and after that until it's open.
import json { Json }
import sql { Row }
import ./isolation
import ./layout { Layout, Main, Valve }
import ./water { Place }

pub type Condition = working | stuck_open | stuck_closed
pub Condition is Json
pub Condition is Row

// Where a valve was left, as far as crews have said.
pub type Position = open | closed | unknown
pub Position is Json
pub Position is Row

pub table stuck_at(condition: Condition) -> Position? {
  :working      => none
  :stuck_open   => :open
  :stuck_closed => :closed
}

pub type Status = enclosed | cannot_isolate | finished
pub Status is Json
pub Status is Row

// `valves` is those that the repair needs closed, or needed when it finished.
pub data Repair is Row { id: Int, main: Text, status: Status, valves: Set<Text> }

pub data Operations {
  active: List<Repair>,
  stuck: Map<Text, Condition>,     // A valve that isn't here is working.
  positions: Map<Text, Position>,  // A valve that isn't here is open.
}

pub fn Operations.condition(self, valve: Text) -> Condition { @stuck.get(valve) else :working }
pub fn Operations.position(self, valve: Text) -> Position { @positions.get(valve) else :open }

// Whether an active repair holds the valve.
pub spec fn Operations.is_held(self, valve: Text) -> Bool {
  any repair in @active { repair.valves.has(valve) }
}

pub spec fn Operations.is_held_by_another(self, valve: Text, besides: Int) -> Bool {
  any repair in @active { repair.id != besides and repair.valves.has(valve) }
}

fn Operations.held_valves(self) -> Set<Text> {
  claim every valve: Text { result.has(valve) == @is_held(valve) }

  var held = Set<Text>()
  for repair in @active { held.add_all(repair.valves) }

  held
}

// The valves that can hold water back. One that's stuck closed does.
pub fn Operations.closable(self, valves: [Valve]) -> Set<Text> {
  claim every id: Text {
    result.has(id) == (valves.any(valve => valve.id == id) and @stuck.get(id) != some(:stuck_open))
  }

  Set.of(valves.filter(valve => @condition(valve.id) != :stuck_open).map(valve => valve.id))
}

// Whether the layout has every active repair's main and valves.
pub spec fn Operations.fits(self, layout: Layout) -> Bool {
  every repair in @active {
    layout.has_main(repair.main) and every valve in repair.valves { layout.has_valve(valve) }
  }
}

// Whether each active repair's main ends at the same nodes in `later` as it did in `earlier`. If
// not, its trench could be anywhere along the old main, and so outside its shutdown.
pub spec fn Operations.keeps_leaks_in_place(self, earlier: [Main], later: [Main]) -> Bool {
  every repair in @active {
    every was in earlier {
      was.id != repair.main or any main in later { main.is_same_pipe(was) }
    }
  }
}

// Whether a crew can rely on the repair's status and its valves.
pub spec fn Repair.is_sound(self, layout: Layout, closable: Set<Text>) -> Bool {
  leak = Place.main(@main)
  @status == (if water.is_fed(layout, closable, leak) { :cannot_isolate } else { :enclosed })
    // Closing the listed valves leaves no open path from any reservoir to the leak.
    and (@status != :enclosed or not water.is_fed(layout, @valves, leak))
    // It lists no valve that's stuck open.
    and every valve in @valves { closable.has(valve) }
}

// Whether the repair is enclosed, and its leak's nearest valves are all `closed`.
pub spec fn Repair.may_narrow(
  self,
  layout: Layout,
  closable: Set<Text>,
  operations: Operations,
) -> Bool {
  @status is :enclosed and every valve: Text {
    if water.is_nearest(layout, closable, @main, valve) {
      operations.positions.get(valve) == some(:closed)
    }
  }
}

// What a repair has to be, once it's been brought up to date from `before`.
pub spec fn Repair.is_update_of(
  self,
  before: Repair,
  layout: Layout,
  closable: Set<Text>,
  operations: Operations,
) -> Bool {
  @id == before.id
    and @main == before.main
    and @is_sound(layout, closable)
    // It narrows as soon as it may, and until then lets go of no valve that can be closed.
    and (if @may_narrow(layout, closable, operations) {
      every valve: Text {
        @valves.has(valve) == water.is_nearest(layout, closable, @main, valve)
      }
    } else {
      every valve in before.valves { not closable.has(valve) or @valves.has(valve) }
    })
    // It gains the nearest valves, if they enclose the leak, and no others.
    and (every valve: Text {
      before.valves.has(valve)
        or @valves.has(valve)
          == (@status is :enclosed and water.is_nearest(layout, closable, @main, valve))
    })
    // A first list leaves as few taps dry as can be.
    and (not before.valves.is_empty() or water.spares_most(layout, closable, @main, @valves))
}

// Returns the active repairs, each with the valves that enclose its leak today.
pub fn Operations.updated(self, layout: Layout) -> List<Repair> {
  claim result.size == @active.size
  claim every at, repair in result {
    if layout.is_valid() {
      repair.is_update_of(@active[at], layout, @closable(layout.valves), self)
    }
  }

  closable = @closable(layout.valves)
  leaks = @active.map(repair => repair.main)
  nearest = isolation.enclose_leaks(layout, closable, leaks)
  var repairs = List<Repair>()
  for at, repair in @active {
    invariant repairs.size == at

    repairs.push(repair.updated(layout, closable, nearest[repair.main], self))
  }

  repairs
}

// Until the nearest valves are closed, a repair also keeps those that it had, since its crew may
// have closed them and be in the trench.
fn Repair.updated(
  self,
  layout: Layout,
  closable: Set<Text>,
  nearest: Set<Text>?,
  operations: Operations,
) -> Repair {
  claim if water.is_enclosure(layout, closable, @main, nearest) {
    result.is_update_of(self, layout, closable, operations)
  }

  kept = @valves.intersection(closable)
  prove every other: Set<Text> {
    if (every valve in other { closable.has(valve) })
        and water.is_fed(layout, closable, :main(@main)) {
      water.is_fed(layout, other, :main(@main))
    }
  }

  around = nearest
    else return Repair { id: @id, main: @main, status: :cannot_isolate, valves: kept }

  if operations.are_closed(around) {
    return Repair { id: @id, main: @main, status: :enclosed, valves: around }
  }

  valves = kept.union(around)
  proof water.stays_fed(layout, valves, around)
  prove if @valves.is_empty() {
    every place: Place {
      if water.is_fed(layout, around, place) { water.is_fed(layout, valves, place) }
    }
  } by {
    water.stays_fed(layout, around, valves)
  }

  Repair { id: @id, main: @main, status: :enclosed, valves }
}

// Returns the valves that any active repair would gain, if it became its counterpart in `updated`.
pub fn Operations.valves_gained(self, updated: [Repair]) -> Set<Text> {
  require updated.size == @active.size
  claim every valve: Text {
    result.has(valve) == any at in 0..updated.size {
      updated[at].valves.has(valve) and not @active[at].valves.has(valve)
    }
  }

  var gained = Set<Text>()
  for at, repair in updated { gained.add_all(repair.valves.difference(@active[at].valves)) }

  gained
}

// Whether an active repair holds the valve, and `later` has it in a place where `earlier` didn't.
pub spec fn Operations.has_moved(self, earlier: [Valve], later: [Valve], id: Text) -> Bool {
  @is_held(id) and any valve in later { valve.id == id and not earlier.has(valve) }
}

// An id that has moved may now stand for a different valve, which no crew has closed.
pub fn Operations.valves_moved(self, earlier: [Valve], later: [Valve]) -> Set<Text> {
  claim every id: Text { result.has(id) == @has_moved(earlier, later, id) }

  held = @held_valves()
  were = Set.of(earlier.filter(valve => held.has(valve.id)))
  Set.of(later.filter(valve => held.has(valve.id) and not were.has(valve)).map(valve => valve.id))
}

fn Operations.without(self, id: Int) -> Operations {
  claim every valve: Text {
    result.must_stay_closed(valve)
      == (@stuck.get(valve) == some(:stuck_closed) or @is_held_by_another(valve, besides: id))
  }

  Operations {
    active: @active.filter(repair => repair.id != id),
    stuck: @stuck,
    positions: @positions,
  }
}

pub spec fn Operations.must_stay_closed(self, valve: Text) -> Bool {
  @stuck.get(valve) == some(:stuck_closed) or @is_held(valve)
}

pub fn Operations.keep_closed(self) -> Set<Text> {
  claim every valve: Text { result.has(valve) == @must_stay_closed(valve) }

  var closed = Set<Text>()
  for valve, condition in @stuck {
    if condition is :stuck_closed { closed.add(valve) }
  }

  for repair in @active { closed.add_all(repair.valves) }

  closed
}

pub fn Operations.to_close(self, repair: Repair) -> Set<Text> {
  claim every valve: Text {
    result.has(valve) == (repair.valves.has(valve) and @positions.get(valve) != some(:closed))
  }

  repair.valves.filter(valve => @position(valve) != :closed)
}

pub fn Operations.is_safe_to_dig(self, repair: Repair) -> Bool {
  claim result
    == (repair.status is :enclosed
      and every valve in repair.valves { @positions.get(valve) == some(:closed) })

  // No water reaches the leak, even if every valve that isn't `closed` is really open.
  claim every layout: Layout, closable: Set<Text>, really_closed: Set<Text> {
    if result
        and repair.is_sound(layout, closable)
        and (every valve, position in @positions {
          position != :closed or really_closed.has(valve)
        }) {
      not water.is_fed(layout, really_closed, :main(repair.main))
    }
  } by {
    water.stays_fed(layout, really_closed, repair.valves)
  }

  repair.status is :enclosed and @are_closed(repair.valves)
}

fn Operations.are_closed(self, valves: Set<Text>) -> Bool {
  valves.all(valve => @position(valve) is :closed)
}

pub spec fn Operations.is_to_open(self, valve: Text) -> Bool {
  @condition(valve) is :working and @position(valve) != :open and not @is_held(valve)
}

pub fn Operations.to_open(self) -> Set<Text> {
  claim every valve: Text { result.has(valve) == @is_to_open(valve) }

  @may_reopen(@not_open())
}

// The valves that may be keeping water from anyone, or soon will.
pub fn Operations.closed_valves(self) -> Set<Text> {
  claim every valve: Text {
    result.has(valve) == (@must_stay_closed(valve) or @position(valve) != :open)
  }

  @keep_closed().union(@not_open())
}

fn Operations.not_open(self) -> Set<Text> {
  claim every valve: Text { result.has(valve) == (@position(valve) != :open) }

  Set.of(@positions.keys().filter(valve => @position(valve) != :open))
}

// The valves that would count as closed without that repair. Its own don't, wherever they are now,
// unless they have another reason to stay closed.
pub fn Operations.closed_without(self, id: Int) -> Set<Text> {
  claim every valve: Text {
    result.has(valve)
      == (@stuck.get(valve) == some(:stuck_closed)
        or @is_to_open(valve)
        or @is_held_by_another(valve, besides: id))
  }

  @without(id).keep_closed().union(@to_open())
}

// Returns those of the valves that a crew may open now. Both a finished repair's `reopen` and the
// outage's `to_open` come from this.
pub fn Operations.may_reopen(self, valves: Set<Text>) -> Set<Text> {
  claim every valve in result { not @is_held(valve) }

  // No valve that can be opened is left closed for nothing.
  claim every valve: Text {
    result.has(valve)
      == (valves.has(valve) and @condition(valve) is :working and not @is_held(valve))
  }

  closed = @keep_closed()
  valves.filter(valve => not closed.has(valve) and @condition(valve) is :working)
}
