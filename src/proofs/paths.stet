// Lemmas about open paths.
part of pipework

pub proof fn reaches_itself(pipework: Pipework, closed: Set<Text>, place: Place) {
  claim pipework.has_open_path(closed, place, place)

  prove pipework.is_open_path(closed, Path { places: [place] }, place, place)
}

pub proof fn goes_on(pipework: Pipework, closed: Set<Text>, from: Place, via: Place, to: Place) {
  require pipework.has_open_path(closed, from, via), pipework.flows(closed, via, to)
  claim pipework.has_open_path(closed, from, to)

  prove every path: Path {
    if pipework.is_open_path(closed, path, from, via) { pipework.has_open_path(closed, from, to) }
  } by {
    prove pipework.is_open_path(closed, Path { places: path.places + [to] }, from, to)
  }
}

proof fn path_stays_inside(
  pipework: Pipework,
  closed: Set<Text>,
  area: Set<Place>,
  path: Path,
  from: Place,
  to: Place,
  at: Int,
) {
  require pipework.is_sealed(closed, area),
    area.has(from),
    pipework.is_open_path(closed, path, from, to)
  require 0 <= at < path.places.size
  claim area.has(path.places[at])
  decreases at

  if at > 0 {
    path_stays_inside(pipework, closed, area, path, from, to, at - 1)
  }
}

pub proof fn stays_inside(pipework: Pipework, closed: Set<Text>, area: Set<Place>, from: Place) {
  require pipework.is_sealed(closed, area), area.has(from)
  claim every to: Place {
    if pipework.has_open_path(closed, from, to) { area.has(to) }
  }

  prove every to: Place, path: Path {
    if pipework.is_open_path(closed, path, from, to) { area.has(to) }
  } by {
    path_stays_inside(pipework, closed, area, path, from, to, path.places.size - 1)
  }
}

// A search only finds places that have an open path from a start.
proof fn found_in_order(
  pipework: Pipework,
  closed: Set<Text>,
  starts: [Place],
  found: [Place],
  count: Int,
) {
  require 0 <= count <= found.size
  require every at, place in found {
    starts.has(place) or any earlier in 0..at { pipework.flows(closed, found[earlier], place) }
  }

  claim every at in 0..count {
    any start in starts { pipework.has_open_path(closed, start, found[at]) }
  }

  decreases count

  if count > 0 {
    found_in_order(pipework, closed, starts, found, count - 1)
    last = found[count - 1]
    reaches_itself(pipework, closed, last)
    prove every earlier in 0..count - 1 {
      every start in starts {
        if pipework.has_open_path(closed, start, found[earlier])
            and pipework.flows(closed, found[earlier], last) {
          pipework.has_open_path(closed, start, last)
        }
      }
    } by {
      goes_on(pipework, closed, start, found[earlier], last)
    }
  }
}

pub proof fn runs_backward(pipework: Pipework, closed: Set<Text>, from: Place, to: Place) {
  claim if pipework.has_open_path(closed, from, to) { pipework.has_open_path(closed, to, from) }

  prove every a: Place, b: Place {
    if pipework.flows(closed, a, b) { pipework.flows(closed, b, a) }
  }

  prove every path: Path {
    if pipework.is_open_path(closed, path, from, to) { pipework.has_open_path(closed, to, from) }
  } by {
    prove pipework.is_open_path(closed, Path { places: path.places.reversed() }, to, from)
  }
}

// Opening valves blocks no path.
pub proof fn stays_open(
  pipework: Pipework,
  more: Set<Text>,
  fewer: Set<Text>,
  from: Place,
  to: Place,
) {
  require every valve in fewer { more.has(valve) }
  claim if pipework.has_open_path(more, from, to) { pipework.has_open_path(fewer, from, to) }
}

pub proof fn joins_up(pipework: Pipework, closed: Set<Text>, from: Place, via: Place, to: Place) {
  claim if pipework.has_open_path(closed, from, via) and pipework.has_open_path(closed, via, to) {
    pipework.has_open_path(closed, from, to)
  }

  prove every first: Path, second: Path {
    if pipework.is_open_path(closed, first, from, via)
        and pipework.is_open_path(closed, second, via, to) {
      pipework.has_open_path(closed, from, to)
    }
  } by {
    prove pipework.is_open_path(
      closed,
      Path { places: first.places + second.places[1..] },
      from,
      to,
    )
  }
}

// Closing the valves on an area's edge seals it, if any set of valves does.
pub proof fn edge_seals(
  pipework: Pipework,
  closable: Set<Text>,
  area: Set<Place>,
  edge: Set<Text>,
) {
  require pipework.is_sealed(closable, area)
  require every from: Place, to: Place, valve: Text {
    if area.has(from) and not area.has(to) and pipework.joins(from, to, some(valve)) {
      edge.has(valve)
    }
  }

  claim pipework.is_sealed(edge, area)
  claim every valve: Text {
    if pipework.is_on_edge(area, valve) { closable.has(valve) }
  }
}

// If `other` keeps an area dry, then whatever it leaves fed is fed by a path outside that area. No
// valve on the area's edge is on such a path.
pub proof fn edge_spares(
  pipework: Pipework,
  other: Set<Text>,
  area: Set<Place>,
  closed: Set<Text>,
  center: Place,
  place: Place,
) {
  require pipework.has_unique_valves()
  require every valve in closed { pipework.is_on_edge(area, valve) or other.has(valve) }
  require every inside: Place {
    if area.has(inside) { pipework.has_open_path(other, inside, center) }
  }

  require not pipework.is_fed(other, center), pipework.is_fed(other, place)
  claim pipework.is_fed(closed, place)

  prove every reservoir in pipework.reservoirs {
    every path: Path {
      if pipework.is_open_path(other, path, :node(reservoir), place) {
        pipework.is_open_path(closed, path, :node(reservoir), place)
      }
    }
  } by {
    prove every at in 0..path.places.size { not area.has(path.places[at]) } by {
      prove pipework.is_open_path(
        other,
        Path { places: path.places[..at + 1] },
        :node(reservoir),
        path.places[at],
      )
      joins_up(pipework, other, :node(reservoir), path.places[at], center)
    }

    prove every at in 1..path.places.size {
      pipework.flows(closed, path.places[at - 1], path.places[at])
    } by {
      flows_outside(pipework, other, area, closed, path.places[at - 1], path.places[at])
    }
  }
}

proof fn flows_outside(
  pipework: Pipework,
  other: Set<Text>,
  area: Set<Place>,
  closed: Set<Text>,
  from: Place,
  to: Place,
) {
  require pipework.has_unique_valves()
  require every valve in closed { pipework.is_on_edge(area, valve) or other.has(valve) }
  require pipework.flows(other, from, to), not area.has(from), not area.has(to)
  claim pipework.flows(closed, from, to)
}

pub proof fn fed_together(pipework: Pipework, closed: Set<Text>, a: Place, b: Place) {
  require pipework.has_open_path(closed, a, b)
  claim pipework.is_fed(closed, a) == pipework.is_fed(closed, b)

  runs_backward(pipework, closed, a, b)
  prove every reservoir in pipework.reservoirs {
    pipework.has_open_path(closed, :node(reservoir), a)
      == pipework.has_open_path(closed, :node(reservoir), b)
  } by {
    joins_up(pipework, closed, :node(reservoir), a, b)
  }
}
