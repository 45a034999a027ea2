// Where water can go. This is a network's mains and nodes as a graph, whose edges are the joints
// between them. A valve sits in a joint, and water flows either way through any that isn't closed.
part proofs/layouts, proofs/paths

import graph
import ./layout { Layout, Valve }
import ./water { Path, Place }

// One direction of a joint, as seen from the place at its other side.
pub data Outlet { to: Place, valve: Text? }

pub type Pipework { outlets: Map<Place, List<Outlet>>, pub readonly reservoirs: List<Text> }
  // A joint is the same from both sides.
  claim every from: Place, to: Place, valve: Text? {
    if @joins(from, to, valve) { @joins(to, from, valve) }
  }

pub spec fn Pipework.joins(self, from: Place, to: Place, valve: Text?) -> Bool {
  @outlets.get(from) is some(outlets) and outlets.has(Outlet { to, valve })
}

// Whether water can pass straight from one place to the other.
pub spec fn Pipework.flows(self, closed: Set<Text>, from: Place, to: Place) -> Bool {
  @outlets.get(from) is some(outlets) and any outlet in outlets {
    outlet.to == to and not (outlet.valve is some(valve) and closed.has(valve))
  }
}

pub spec fn Pipework.is_open_path(
  self,
  closed: Set<Text>,
  path: Path,
  from: Place,
  to: Place,
) -> Bool {
  places = path.places
  places.size > 0
    and places[0] == from
    and places[places.size - 1] == to
    and every i in 1..places.size { @flows(closed, places[i - 1], places[i]) }
}

pub spec fn Pipework.has_open_path(self, closed: Set<Text>, from: Place, to: Place) -> Bool {
  any path: Path { @is_open_path(closed, path, from, to) }
}

// Whether any reservoir has an open path to the place.
pub spec fn Pipework.is_fed(self, closed: Set<Text>, place: Place) -> Bool {
  any reservoir in @reservoirs { @has_open_path(closed, :node(reservoir), place) }
}

// Whether no valve's id is in two joints.
pub spec fn Pipework.has_unique_valves(self) -> Bool {
  every a: Place, b: Place, c: Place, d: Place, valve: Text {
    if @joins(a, b, some(valve)) and @joins(c, d, some(valve)) { c == a or d == a }
  }
}

// Whether no water can leave `area`.
pub spec fn Pipework.is_sealed(self, closed: Set<Text>, area: Set<Place>) -> Bool {
  every from: Place, to: Place {
    if area.has(from) and @flows(closed, from, to) { area.has(to) }
  }
}

// Whether the main ends at the node, with that valve there, or with none.
spec fn has_joint(layout: Layout, main: Text, node: Text, id: Text?) -> Bool {
  layout.has_end(main, node) and match id {
    some(named) => any valve in layout.valves { valve.sits_at(main, node) and valve.id == named }
    none => every valve in layout.valves { not valve.sits_at(main, node) }
  }
}

spec fn is_joint(layout: Layout, from: Place, to: Place, valve: Text?) -> Bool {
  (from is :main(main) and to is :node(node) and has_joint(layout, main, node, valve))
    or (from is :node(node) and to is :main(main) and has_joint(layout, main, node, valve))
}

// Whether it has the layout's reservoirs, joints and valves, and no others.
pub spec fn Pipework.is_graph_of(self, layout: Layout) -> Bool {
  @reservoirs == layout.reservoirs and every from: Place, to: Place, valve: Text? {
    @joins(from, to, valve) == is_joint(layout, from, to, valve)
  }
}

// Whether water goes just where it would in the layout, whichever valves are closed.
pub spec fn Pipework.flows_like(self, layout: Layout) -> Bool {
  (every closed: Set<Text>, from: Place, to: Place {
    @has_open_path(closed, from, to) == water.has_open_path(layout, closed, from, to)
  })
    and every closed: Set<Text>, place: Place {
      @is_fed(closed, place) == water.is_fed(layout, closed, place)
    }
}

pub fn Pipework.of(layout: Layout) -> Pipework {
  claim result.reservoirs == layout.reservoirs
  claim if layout.is_valid() { result.is_graph_of(layout) and result.has_unique_valves() }
  claim if layout.is_valid() { result.flows_like(layout) }

  // No main is left out, even of a layout that isn't valid.
  claim every main in layout.mains {
    result.has_end(layout.valves, main.id, main.from)
      and result.has_end(layout.valves, main.id, main.to)
  }

  valves = valves_by_end(layout.valves)
  var pipework = Pipework { outlets: Map(), reservoirs: layout.reservoirs }
  for at, main in layout.mains {
    invariant every done in layout.mains[..at] {
      pipework.joins(:main(done.id), :node(done.from), valves.get((done.id, done.from)))
        and pipework.joins(:main(done.id), :node(done.to), valves.get((done.id, done.to)))
    }

    invariant every from: Place, to: Place, valve: Text? {
      if pipework.joins(from, to, valve) { is_joint(layout, from, to, valve) }
    }

    prove has_joint(layout, main.id, main.from, valves.get((main.id, main.from)))
    prove has_joint(layout, main.id, main.to, valves.get((main.id, main.to)))
    pipework.join(:main(main.id), :node(main.from), valves.get((main.id, main.from)))
    pipework.join(:main(main.id), :node(main.to), valves.get((main.id, main.to)))
  }

  prove every main: Text, node: Text, valve: Text? {
    if layout.is_valid() and has_joint(layout, main, node, valve) {
      pipework.joins(:main(main), :node(node), valve)
    }
  } by {
    prove valves.get((main, node)) == valve
  }

  prove if layout.is_valid() { pipework.is_graph_of(layout) }
  prove if layout.is_valid() { pipework.has_unique_valves() } by {
    keeps_valves_apart(pipework, layout)
  }

  prove if layout.is_valid() { pipework.flows_like(layout) } by { has_same_paths(pipework, layout) }

  pipework
}

// Returns the valves' ids, by their mains and nodes.
fn valves_by_end(valves: [Valve]) -> Map<(Text, Text), Text> {
  claim every valve in valves { result.has((valve.main, valve.at)) }
  claim every end, id in result {
    any valve in valves { valve.id == id and valve.sits_at(end.0, end.1) }
  }

  var by_end = Map<(Text, Text), Text>()
  for valve in valves { by_end[(valve.main, valve.at)] = valve.id }

  by_end
}

// Whether the main is joined to the node, either directly or by a valve that was entered there.
pub spec fn Pipework.has_end(self, valves: [Valve], main: Text, node: Text) -> Bool {
  @joins(:main(main), :node(node), none) or any valve in valves {
    valve.main == main and valve.at == node and @joins(:main(main), :node(node), some(valve.id))
  }
}

fn Pipework.join(edit self, a: Place, b: Place, valve: Text?) {
  claim @reservoirs == old @reservoirs
  claim every from: Place, to: Place, other: Text? {
    @joins(from, to, other)
      == ((old self).joins(from, to, other)
        or (other == valve and ((from == a and to == b) or (from == b and to == a))))
  }

  @outlets.get_or_insert(a, []).push(Outlet { to: b, valve })
  @outlets.get_or_insert(b, []).push(Outlet { to: a, valve })
}

fn Pipework.open_neighbors(self, closed: Set<Text>, from: Place) -> List<Place> {
  claim every to: Place { result.has(to) == @flows(closed, from, to) }

  outlets = @outlets.get(from) else return []
  outlets
    .filter(outlet => not (outlet.valve is some(valve) and closed.has(valve)))
    .map(outlet => outlet.to)
}

// Returns every place that water reaches from `starts`, while the `closed` valves are shut.
pub fn Pipework.spread(self, closed: Set<Text>, starts: [Place]) -> Set<Place> {
  claim every to: Place {
    result.has(to) == any start in starts { @has_open_path(closed, start, to) }
  }

  claim @is_sealed(closed, result)

  reached = graph.reachable(starts, place => @open_neighbors(closed, place))
  prove @is_sealed(closed, reached)
  proof found_in_order(self, closed, starts, reached.keys(), reached.size)
  prove every start in starts {
    every to: Place {
      if @has_open_path(closed, start, to) { reached.has(to) }
    }
  } by {
    stays_inside(self, closed, reached, start)
  }

  reached
}

// Whether the valve has one side in `area`, and the other outside it.
pub spec fn Pipework.is_on_edge(self, area: Set<Place>, valve: Text) -> Bool {
  any from: Place, to: Place {
    area.has(from) and not area.has(to) and @joins(from, to, some(valve))
  }
}

pub fn Pipework.valves_around(self, area: Set<Place>) -> Set<Text> {
  claim every from: Place, to: Place, valve: Text {
    if area.has(from) and not area.has(to) and @joins(from, to, some(valve)) { result.has(valve) }
  }

  claim every valve in result { @is_on_edge(area, valve) }

  var valves = Set<Text>()
  for place in area {
    invariant every from: Place, to: Place, valve: Text {
      if area.has(from)
          and not _rest.has(from)
          and not area.has(to)
          and @joins(from, to, some(valve)) {
        valves.has(valve)
      }
    }

    valves.extend(@valves_out_of(area, place))
  }

  valves
}

fn Pipework.valves_out_of(self, area: Set<Place>, from: Place) -> List<Text> {
  claim every to: Place, valve: Text {
    if not area.has(to) and @joins(from, to, some(valve)) { result.has(valve) }
  }

  claim every valve in result {
    any to: Place { not area.has(to) and @joins(from, to, some(valve)) }
  }

  outlets = @outlets.get(from) else return []
  outlets.filter_map(outlet => if area.has(outlet.to) { none } else { copy outlet.valve })
}
