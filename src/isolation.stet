// Which valves to close around a leak. Throughout, `closable` is the valves that can hold water
// back, which is all but those that are stuck open.
import ./layout { Layout }
import ./pipework { Pipework }
import ./water { Place }

// The leak's zone: all that water can reach it from, even with every closable valve closed.
pub fn zone(pipes: Pipework, closable: Set<Text>, leak: Text) -> Set<Place> {
  claim every place: Place {
    result.has(place) == pipes.has_open_path(closable, :main(leak), place)
  }

  claim pipes.is_sealed(closable, result)

  pipes.spread(closable, [:main(leak)])
}

// These three say of a graph what their namesakes in water.stet say of a layout.
spec fn spares_most(pipes: Pipework, closable: Set<Text>, leak: Text, valves: Set<Text>) -> Bool {
  every other: Set<Text>, closed: Set<Text>, place: Place {
    if (every valve in other { closable.has(valve) })
        and (every valve in closed { valves.has(valve) or other.has(valve) })
        and not pipes.is_fed(other, :main(leak))
        and pipes.is_fed(other, place) {
      pipes.is_fed(closed, place)
    }
  }
}

spec fn is_nearest(pipes: Pipework, closable: Set<Text>, leak: Text, valve: Text) -> Bool {
  any from: Place, to: Place {
    pipes.joins(from, to, some(valve))
      and pipes.has_open_path(closable, :main(leak), from)
      and not pipes.has_open_path(closable, :main(leak), to)
  }
}

spec fn is_enclosure(pipes: Pipework, closable: Set<Text>, leak: Text, found: Set<Text>?) -> Bool {
  valves = found else return pipes.is_fed(closable, :main(leak))
  (every valve in valves { closable.has(valve) })
    and not pipes.is_fed(valves, :main(leak))
    and (not pipes.has_unique_valves() or spares_most(pipes, closable, leak, valves))
    and every valve: Text {
      valves.has(valve) == is_nearest(pipes, closable, leak, valve)
    }
}

// Returns the nearest closable valves on every side of a leak in the main `leak`, or none if a
// reservoir comes before them.
fn enclose(pipes: Pipework, closable: Set<Text>, leak: Text) -> Set<Text>? {
  claim is_enclosure(pipes, closable, leak, result)

  area = zone(pipes, closable, leak)
  prove every reservoir in pipes.reservoirs {
    area.has(:node(reservoir)) == pipes.has_open_path(closable, :node(reservoir), :main(leak))
  } by {
    pipework.runs_backward(pipes, closable, :node(reservoir), :main(leak))
  }

  if pipes.reservoirs.any(reservoir => area.has(:node(reservoir))) { return none }

  valves = pipes.valves_around(area)
  proof pipework.edge_seals(pipes, closable, area, valves)
  proof pipework.stays_inside(pipes, valves, area, :main(leak))

  // Those valves seal the zone, and it has no reservoir in it.
  prove every reservoir in pipes.reservoirs {
    not pipes.has_open_path(valves, :node(reservoir), :main(leak))
  }

  // Any way of isolating the leak leaves its whole zone dry, so it has no use for these valves.
  prove every other: Set<Text>, closed: Set<Text>, place: Place {
    if pipes.has_unique_valves()
        and (every valve in other { closable.has(valve) })
        and (every valve in closed { valves.has(valve) or other.has(valve) })
        and not pipes.is_fed(other, :main(leak))
        and pipes.is_fed(other, place) {
      pipes.is_fed(closed, place)
    }
  } by {
    prove every inside: Place {
      if area.has(inside) { pipes.has_open_path(other, inside, :main(leak)) }
    } by {
      pipework.stays_open(pipes, closable, other, :main(leak), inside)
    }

    pipework.edge_spares(pipes, other, area, closed, :main(leak), place)
  }

  prove every valve: Text {
    valves.has(valve) == is_nearest(pipes, closable, leak, valve)
  }

  valves
}

// Returns the valves to close around each leak, or none for one that can't be isolated.
pub fn enclose_leaks(layout: Layout, closable: Set<Text>, leaks: [Text]) -> Map<Text, Set<Text>?> {
  claim every leak in leaks { result.has(leak) }
  claim every leak, valves in result {
    if layout.is_valid() { water.is_enclosure(layout, closable, leak, valves) }
  }

  pipes = Pipework.of(layout)
  found = enclose_each(pipes, closable, leaks)
  prove every leak, valves in found {
    if layout.is_valid() { water.is_enclosure(layout, closable, leak, valves) }
  } by {
    encloses_in_layout(pipes, layout, closable, leak, valves)
  }

  found
}

// Leaks in one zone have the same valves. Each zone is searched for just one of them, so the work
// doesn't multiply when a large zone has many leaks.
fn enclose_each(pipes: Pipework, closable: Set<Text>, leaks: [Text]) -> Map<Text, Set<Text>?> {
  claim every leak in leaks { result.has(leak) }
  claim every leak, valves in result { is_enclosure(pipes, closable, leak, valves) }

  var found = Map<Text, Set<Text>?>()
  for at, leak in leaks {
    invariant every done in leaks[..at] { found.has(done) }

    if found.has(leak) { continue }
    (area, nearest) = (zone(pipes, closable, leak), enclose(pipes, closable, leak))
    found[leak] = nearest
    for other in leaks {
      if area.has(:main(other)) {
        proof shares_enclosure(pipes, closable, leak, other, nearest)
        found[other] = nearest
      }
    }
  }

  found
}

proof fn shares_enclosure(
  pipes: Pipework,
  closable: Set<Text>,
  leak: Text,
  other: Text,
  found: Set<Text>?,
) {
  require pipes.has_open_path(closable, :main(leak), :main(other)),
    is_enclosure(pipes, closable, leak, found)
  claim is_enclosure(pipes, closable, other, found)

  // The two leaks have the same zone, and so the same nearest valves.
  pipework.runs_backward(pipes, closable, :main(leak), :main(other))
  prove every place: Place {
    pipes.has_open_path(closable, :main(leak), place)
      == pipes.has_open_path(closable, :main(other), place)
  } by {
    pipework.joins_up(pipes, closable, :main(leak), :main(other), place)
  }

  prove every closed: Set<Text> {
    if every valve in closed { closable.has(valve) } {
      pipes.is_fed(closed, :main(leak)) == pipes.is_fed(closed, :main(other))
    }
  } by {
    pipework.stays_open(pipes, closable, closed, :main(leak), :main(other))
    pipework.fed_together(pipes, closed, :main(leak), :main(other))
  }
}

proof fn encloses_in_layout(
  pipes: Pipework,
  layout: Layout,
  closable: Set<Text>,
  leak: Text,
  found: Set<Text>?,
) {
  require pipes.is_graph_of(layout), pipes.flows_like(layout), pipes.has_unique_valves()
  require layout.is_valid(), is_enclosure(pipes, closable, leak, found)
  claim water.is_enclosure(layout, closable, leak, found)

  pipework.has_same_valves(pipes, layout)
  prove every valve: Text {
    is_nearest(pipes, closable, leak, valve) == water.is_nearest(layout, closable, leak, valve)
  }
}
