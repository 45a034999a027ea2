// Which valves to close around a leak. Throughout, `closable` is the valves that can hold water
// back, which is all but those that are stuck open.
import ./pipework { Pipework, Place }

// The leak's zone: all that water can reach it from, even with every closable valve closed.
pub fn zone(pipes: Pipework, closable: Set<Text>, leak: Text) -> Set<Place> {
  claim every place: Place {
    result.has(place) == pipes.has_open_path(closable, :main(leak), place)
  }

  claim pipes.is_sealed(closable, result)

  pipes.spread(closable, [:main(leak)])
}

// Returns the nearest closable valves on every side of a leak in the main `leak`, or none if a
// reservoir comes before them.
pub fn enclose(pipes: Pipework, closable: Set<Text>, leak: Text) -> Set<Text>? {
  claim (result is none) == pipes.is_fed(closable, :main(leak))
  claim if result is some(valves) { not pipes.is_fed(valves, :main(leak)) }
  claim if result is some(valves) {
    every valve in valves { closable.has(valve) }
  }

  // No other way to isolate the leak keeps water in a place that this one leaves dry.
  claim every other: Set<Text>, place: Place {
    if result is some(valves)
        and pipes.has_unique_valves()
        and (every valve in other { closable.has(valve) })
        and not pipes.is_fed(other, :main(leak))
        and pipes.is_fed(other, place) {
      pipes.is_fed(valves, place)
    }
  }

  area = zone(pipes, closable, leak)
  prove every reservoir in pipes.reservoirs {
    area.has(:node(reservoir)) == pipes.has_open_path(closable, :node(reservoir), :main(leak))
  } by {
    pipework.runs_backward(pipes, closable, :node(reservoir), :main(leak))
    pipework.runs_backward(pipes, closable, :main(leak), :node(reservoir))
  }

  if pipes.reservoirs.any(reservoir => area.has(:node(reservoir))) { return none }

  valves = pipes.valves_around(area)
  proof pipework.edge_seals(pipes, closable, area, valves)
  proof pipework.reaches_itself(pipes, closable, :main(leak))
  proof pipework.stays_inside(pipes, valves, area, :main(leak))
  prove every reservoir in pipes.reservoirs {
    not pipes.has_open_path(valves, :node(reservoir), :main(leak))
  } by {
    pipework.runs_backward(pipes, valves, :node(reservoir), :main(leak))
  }

  prove every other: Set<Text>, place: Place {
    if pipes.has_unique_valves()
        and (every valve in other { closable.has(valve) })
        and not pipes.is_fed(other, :main(leak))
        and pipes.is_fed(other, place) {
      pipes.is_fed(valves, place)
    }
  } by {
    prove every inside: Place {
      if area.has(inside) { pipes.has_open_path(other, inside, :main(leak)) }
    } by {
      pipework.stays_open(pipes, closable, other, :main(leak), inside)
      pipework.runs_backward(pipes, other, :main(leak), inside)
    }

    pipework.edge_spares(pipes, other, area, valves, :main(leak), place)
  }

  valves
}
