// What crews have reported of one network, and so which of its valves are closed. Each repair has
// its own list, which encloses its leak whatever other repairs do. A valve is closed as long as any
// active repair lists it.
import json { Json }
import sql { Row }
import ./isolation
import ./layout { Valve }
import ./pipework { Pipework }
import ./water { Place }

pub type Condition = working | stuck_open | stuck_closed
pub Condition is Json
pub Condition is Row

pub type Status = enclosed | cannot_isolate | finished
pub Status is Json
pub Status is Row

// `valves` is those that the repair needs closed, or needed when it finished.
pub data Repair is Row { id: Int, main: Text, status: Status, valves: Set<Text> }

pub data Operations {
  active: List<Repair>,
  stuck: Map<Text, Condition>,  // A valve that isn't here is working.
}

pub fn Operations.condition(self, valve: Text) -> Condition { @stuck.get(valve) else :working }

// The valves that can hold water back. One that's stuck closed does.
pub fn Operations.closable(self, valves: [Valve]) -> Set<Text> {
  claim every id: Text {
    result.has(id) == (valves.any(valve => valve.id == id) and @stuck.get(id) != some(:stuck_open))
  }

  Set.of(valves.filter(valve => @condition(valve.id) != :stuck_open).map(valve => valve.id))
}

// What a repair has to be, once it's been brought up to date from `before`.
pub spec fn Repair.is_update_of(
  self,
  before: Repair,
  pipes: Pipework,
  closable: Set<Text>,
) -> Bool {
  leak = Place.main(before.main)
  @id == before.id
    and @main == before.main
    and @status == (if pipes.is_fed(closable, leak) { :cannot_isolate } else { :enclosed })
    // Closing the listed valves leaves no open path from any reservoir to the leak.
    and (@status != :enclosed or not pipes.is_fed(@valves, leak))
    // It lists no valve that's stuck open, and lets go of no other.
    and (every valve in @valves { closable.has(valve) })
    and (every valve in before.valves { not closable.has(valve) or @valves.has(valve) })
    // A first list leaves as few taps dry as can be.
    and (not (before.valves.is_empty() and pipes.has_unique_valves())
      or isolation.spares_most(pipes, closable, @main, @valves))
}

// Returns the active repairs, each with the valves that enclose its leak today.
pub fn Operations.widened(self, pipes: Pipework, closable: Set<Text>) -> List<Repair> {
  claim result.size == @active.size
  claim every at, repair in result { repair.is_update_of(@active[at], pipes, closable) }

  leaks = @active.map(repair => repair.main)
  nearest = isolation.enclose_each(pipes, closable, leaks)
  var repairs = List<Repair>()
  for at, repair in @active {
    invariant repairs.size == at

    repairs.push(repair.widened(pipes, closable, nearest[repair.main]))
  }

  repairs
}

// A repair also keeps the valves that it had, since its crew may have closed those and be in the
// trench.
fn Repair.widened(self, pipes: Pipework, closable: Set<Text>, nearest: Set<Text>?) -> Repair {
  proved require isolation.is_enclosure(pipes, closable, @main, nearest)
  claim result.is_update_of(self, pipes, closable)

  kept = @valves.intersection(closable)
  around = nearest
    else return Repair { id: @id, main: @main, status: :cannot_isolate, valves: kept }

  valves = kept.union(around)
  proof pipework.stays_fed(pipes, valves, around)
  prove if @valves.is_empty() {
    every place: Place {
      if pipes.is_fed(around, place) { pipes.is_fed(valves, place) }
    }
  } by {
    pipework.stays_fed(pipes, around, valves)
  }

  Repair { id: @id, main: @main, status: :enclosed, valves }
}

pub fn Operations.without(self, id: Int) -> Operations {
  Operations { active: @active.filter(repair => repair.id != id), stuck: @stuck }
}

pub fn Operations.closed_valves(self) -> Set<Text> {
  claim every valve: Text {
    result.has(valve)
      == (@stuck.get(valve) == some(:stuck_closed)
        or @active.any(repair => repair.valves.has(valve)))
  }

  var closed = Set<Text>()
  for valve, condition in @stuck {
    if condition is :stuck_closed { closed.add(valve) }
  }

  for repair in @active { closed.add_all(repair.valves) }

  closed
}

// Returns those of a finished repair's valves that its crew may open now.
pub fn Operations.may_reopen(self, valves: Set<Text>) -> Set<Text> {
  claim every repair in @active {
    every valve in repair.valves { not result.has(valve) }
  }

  // No valve that can be opened is left closed for nothing.
  claim every valve: Text {
    result.has(valve)
      == (valves.has(valve)
        and @condition(valve) is :working
        and @active.all(repair => not repair.valves.has(valve)))
  }

  closed = @closed_valves()
  valves.filter(valve => not closed.has(valve) and @condition(valve) is :working)
}
