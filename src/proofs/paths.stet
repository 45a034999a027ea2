// Lemmas about open paths.
part of pipework

pub proof fn reaches_itself(pipework: Pipework, closed: Set<Text>, place: Place) {
  claim pipework.has_open_path(closed, place, place)

  prove pipework.is_open_path(closed, Path { places: [place] }, place, place)
}

pub proof fn goes_on(pipework: Pipework, closed: Set<Text>, from: Place, via: Place, to: Place) {
  require pipework.has_open_path(closed, from, via), pipework.flows(closed, via, to)
  claim pipework.has_open_path(closed, from, to)

  prove every path: Path {
    if pipework.is_open_path(closed, path, from, via) { pipework.has_open_path(closed, from, to) }
  } by {
    prove pipework.is_open_path(closed, Path { places: path.places + [to] }, from, to)
  }
}

proof fn path_stays_inside(
  pipework: Pipework,
  closed: Set<Text>,
  area: Set<Place>,
  path: Path,
  from: Place,
  to: Place,
  at: Int,
) {
  require pipework.is_sealed(closed, area),
    area.has(from),
    pipework.is_open_path(closed, path, from, to)
  require 0 <= at < path.places.size
  claim area.has(path.places[at])
  decreases at

  if at > 0 {
    path_stays_inside(pipework, closed, area, path, from, to, at - 1)
  }
}

pub proof fn stays_inside(pipework: Pipework, closed: Set<Text>, area: Set<Place>, from: Place) {
  require pipework.is_sealed(closed, area), area.has(from)
  claim every to: Place {
    if pipework.has_open_path(closed, from, to) { area.has(to) }
  }

  prove every to: Place, path: Path {
    if pipework.is_open_path(closed, path, from, to) { area.has(to) }
  } by {
    path_stays_inside(pipework, closed, area, path, from, to, path.places.size - 1)
  }
}

// A search only finds places that have an open path from a start.
proof fn found_in_order(
  pipework: Pipework,
  closed: Set<Text>,
  starts: [Place],
  found: [Place],
  count: Int,
) {
  require 0 <= count <= found.size
  require every at, place in found {
    starts.has(place) or any earlier in 0..at { pipework.flows(closed, found[earlier], place) }
  }

  claim every at in 0..count {
    any start in starts { pipework.has_open_path(closed, start, found[at]) }
  }

  decreases count

  if count > 0 {
    found_in_order(pipework, closed, starts, found, count - 1)
    last = found[count - 1]
    reaches_itself(pipework, closed, last)
    prove every earlier in 0..count - 1 {
      every start in starts {
        if pipework.has_open_path(closed, start, found[earlier])
            and pipework.flows(closed, found[earlier], last) {
          pipework.has_open_path(closed, start, last)
        }
      }
    } by {
      goes_on(pipework, closed, start, found[earlier], last)
    }
  }
}
