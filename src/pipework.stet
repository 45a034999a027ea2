// Where water can go. This is a network's mains and nodes as a graph, whose edges are the joints
// between them. A valve sits in a joint, and water flows either way through any that isn't closed.
part proofs/paths

import graph
import ./layout { Layout, Valve }

pub type Place = node(Text) | main(Text)

// One direction of a joint, as seen from the place at its other side.
pub data Outlet { to: Place, valve: Text? }

pub type Pipework { outlets: Map<Place, List<Outlet>>, pub readonly reservoirs: List<Text> }
  // A joint is the same from both sides.
  claim every from: Place, to: Place, valve: Text? {
    if @joins(from, to, valve) { @joins(to, from, valve) }
  }

pub spec fn Pipework.joins(self, from: Place, to: Place, valve: Text?) -> Bool {
  @outlets.get(from) is some(outlets) and outlets.has(Outlet { to, valve })
}

// Whether water can pass straight from one place to the other.
pub spec fn Pipework.flows(self, closed: Set<Text>, from: Place, to: Place) -> Bool {
  @outlets.get(from) is some(outlets) and any outlet in outlets {
    outlet.to == to and not (outlet.valve is some(valve) and closed.has(valve))
  }
}

pub spec data Path { places: List<Place> }

pub spec fn Pipework.is_open_path(
  self,
  closed: Set<Text>,
  path: Path,
  from: Place,
  to: Place,
) -> Bool {
  places = path.places
  places.size > 0
    and places[0] == from
    and places[places.size - 1] == to
    and every i in 1..places.size { @flows(closed, places[i - 1], places[i]) }
}

pub spec fn Pipework.has_open_path(self, closed: Set<Text>, from: Place, to: Place) -> Bool {
  any path: Path { @is_open_path(closed, path, from, to) }
}

// Whether any reservoir has an open path to the place.
pub spec fn Pipework.is_fed(self, closed: Set<Text>, place: Place) -> Bool {
  any reservoir in @reservoirs { @has_open_path(closed, :node(reservoir), place) }
}

// Whether no valve's id is in two joints, as is so of any layout that's been accepted.
pub spec fn Pipework.has_unique_valves(self) -> Bool {
  every a: Place, b: Place, c: Place, d: Place, valve: Text {
    if @joins(a, b, some(valve)) and @joins(c, d, some(valve)) { c == a or d == a }
  }
}

// Whether no water can leave `area`.
pub spec fn Pipework.is_sealed(self, closed: Set<Text>, area: Set<Place>) -> Bool {
  every from: Place, to: Place {
    if area.has(from) and @flows(closed, from, to) { area.has(to) }
  }
}

pub fn Pipework.of(layout: Layout) -> Pipework {
  claim result.reservoirs == layout.reservoirs

  // No main is left out, so a path that the layout has can't be overlooked.
  claim every main in layout.mains {
    result.has_end(layout.valves, main.id, main.from)
      and result.has_end(layout.valves, main.id, main.to)
  }

  var valves = Map<(Text, Text), Text>()
  for valve in layout.valves {
    invariant every end, id in valves {
      any other in layout.valves { other.id == id and other.main == end.0 and other.at == end.1 }
    }

    valves[(valve.main, valve.at)] = valve.id
  }

  var pipework = Pipework { outlets: Map(), reservoirs: layout.reservoirs }
  for at, main in layout.mains {
    invariant every done in layout.mains[..at] {
      pipework.joins(:main(done.id), :node(done.from), valves.get((done.id, done.from)))
        and pipework.joins(:main(done.id), :node(done.to), valves.get((done.id, done.to)))
    }

    pipework.join(:main(main.id), :node(main.from), valves.get((main.id, main.from)))
    pipework.join(:main(main.id), :node(main.to), valves.get((main.id, main.to)))
  }

  pipework
}

// Whether the main is joined to the node, either directly or by a valve that was entered there.
pub spec fn Pipework.has_end(self, valves: [Valve], main: Text, node: Text) -> Bool {
  @joins(:main(main), :node(node), none) or any valve in valves {
    valve.main == main and valve.at == node and @joins(:main(main), :node(node), some(valve.id))
  }
}

fn Pipework.join(edit self, a: Place, b: Place, valve: Text?) {
  claim @joins(a, b, valve) and @reservoirs == old @reservoirs
  claim every from: Place, to: Place, other: Text? {
    if (old self).joins(from, to, other) { @joins(from, to, other) }
  }

  @outlets.get_or_insert(a, []).push(Outlet { to: b, valve })
  @outlets.get_or_insert(b, []).push(Outlet { to: a, valve })
}

fn Pipework.open_neighbors(self, closed: Set<Text>, from: Place) -> List<Place> {
  claim every to: Place { result.has(to) == @flows(closed, from, to) }

  outlets = @outlets.get(from) else return []
  outlets
    .filter(outlet => not (outlet.valve is some(valve) and closed.has(valve)))
    .map(outlet => outlet.to)
}

// Returns every place that water reaches from `starts`, while the `closed` valves are shut.
pub fn Pipework.spread(self, closed: Set<Text>, starts: [Place]) -> Set<Place> {
  claim every to: Place {
    result.has(to) == any start in starts { @has_open_path(closed, start, to) }
  }

  claim @is_sealed(closed, result)

  reached = graph.reachable(starts, place => @open_neighbors(closed, place))
  prove @is_sealed(closed, reached)
  proof found_in_order(self, closed, starts, reached.keys(), reached.size)
  prove every start in starts {
    every to: Place {
      if @has_open_path(closed, start, to) { reached.has(to) }
    }
  } by {
    stays_inside(self, closed, reached, start)
  }

  reached
}

// Whether the valve has one side in `area`, and the other outside it.
pub spec fn Pipework.is_on_edge(self, area: Set<Place>, valve: Text) -> Bool {
  any from: Place, to: Place {
    area.has(from) and not area.has(to) and @joins(from, to, some(valve))
  }
}

pub fn Pipework.valves_around(self, area: Set<Place>) -> Set<Text> {
  claim every from: Place, to: Place, valve: Text {
    if area.has(from) and not area.has(to) and @joins(from, to, some(valve)) { result.has(valve) }
  }

  claim every valve in result { @is_on_edge(area, valve) }

  var valves = Set<Text>()
  for place in area {
    invariant every from: Place, to: Place, valve: Text {
      if area.has(from)
          and not _rest.has(from)
          and not area.has(to)
          and @joins(from, to, some(valve)) {
        valves.has(valve)
      }
    }

    valves.extend(@valves_out_of(area, place))
  }

  valves
}

fn Pipework.valves_out_of(self, area: Set<Place>, from: Place) -> List<Text> {
  claim every to: Place, valve: Text {
    if not area.has(to) and @joins(from, to, some(valve)) { result.has(valve) }
  }

  claim every valve in result {
    any to: Place { not area.has(to) and @joins(from, to, some(valve)) }
  }

  outlets = @outlets.get(from) else return []
  outlets.filter_map(outlet => if area.has(outlet.to) { none } else { copy outlet.valve })
}
