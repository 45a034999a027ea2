// What crews have reported of one network, and so which of its valves are closed. Each repair has
// its own list, which encloses its leak whatever other repairs do. A valve is closed as long as any
// active repair lists it.
import json { Json }
import sql { Row }
import ./isolation
import ./layout { Valve }
import ./pipework { Pipework }

pub type Condition = working | stuck_open | stuck_closed
pub Condition is Json
pub Condition is Row

pub type Status = enclosed | cannot_isolate | finished
pub Status is Json
pub Status is Row

// `valves` is those that the repair needs closed, or needed when it finished.
pub data Repair is Row { id: Int, main: Text, status: Status, valves: Set<Text> }

pub data Operations {
  active: List<Repair>,
  stuck: Map<Text, Condition>,  // A valve that isn't here is working.
}

pub fn Operations.condition(self, valve: Text) -> Condition { @stuck.get(valve) else :working }

// The valves that can hold water back. One that's stuck closed does.
pub fn Operations.closable(self, valves: [Valve]) -> Set<Text> {
  claim every id: Text {
    result.has(id) == (valves.any(valve => valve.id == id) and @stuck.get(id) != some(:stuck_open))
  }

  Set.of(valves.filter(valve => @condition(valve.id) != :stuck_open).map(valve => valve.id))
}

// Returns the repair with the valves that enclose its leak today. It also keeps the ones that it
// had, since its crew may have closed those and be in the trench.
pub fn Repair.widened(self, pipes: Pipework, closable: Set<Text>) -> Repair {
  claim result.id == @id and result.main == @main
  claim if result.status is :enclosed { not pipes.is_fed(result.valves, :main(@main)) }
  claim result.status
    == if pipes.is_fed(closable, :main(@main)) { :cannot_isolate } else { :enclosed }
  claim every valve in result.valves { closable.has(valve) }
  claim every valve in @valves {
    if closable.has(valve) { result.valves.has(valve) }
  }

  // A first list is the nearest valves, and nothing more.
  claim if @valves.is_empty() and isolation.enclose(pipes, closable, @main) is some(nearest) {
    result.valves == nearest
  }

  kept = @valves.intersection(closable)
  nearest = isolation.enclose(pipes, closable, @main)
    else return Repair { id: @id, main: @main, status: :cannot_isolate, valves: kept }

  valves = kept.union(nearest)
  prove every reservoir in pipes.reservoirs {
    not pipes.has_open_path(valves, :node(reservoir), :main(@main))
  } by {
    pipework.stays_open(pipes, valves, nearest, :node(reservoir), :main(@main))
  }

  Repair { id: @id, main: @main, status: :enclosed, valves }
}

pub fn Operations.without(self, id: Int) -> Operations {
  Operations { active: @active.filter(repair => repair.id != id), stuck: @stuck }
}

pub fn Operations.closed_valves(self) -> Set<Text> {
  claim every valve: Text {
    result.has(valve)
      == (@stuck.get(valve) == some(:stuck_closed)
        or @active.any(repair => repair.valves.has(valve)))
  }

  var closed = Set<Text>()
  for valve, condition in @stuck {
    if condition is :stuck_closed { closed.add(valve) }
  }

  for repair in @active { closed.add_all(repair.valves) }

  closed
}

// Returns those of a finished repair's valves that its crew may open now.
pub fn Operations.may_reopen(self, valves: Set<Text>) -> Set<Text> {
  claim every repair in @active {
    every valve in repair.valves { not result.has(valve) }
  }

  // No valve that can be opened is left closed for nothing.
  claim every valve: Text {
    result.has(valve)
      == (valves.has(valve)
        and @condition(valve) is :working
        and @active.all(repair => not repair.valves.has(valve)))
  }

  closed = @closed_valves()
  valves.filter(valve => not closed.has(valve) and @condition(valve) is :working)
}
