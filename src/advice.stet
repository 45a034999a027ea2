// What a crew is told about its repair. It's worked out afresh for each reply.
import json { Json }
import ./isolation
import ./layout { CustomerKind, Layout, Valve }
import ./operations { Operations, Repair }
import ./pipework { Pipework }
import ./supply { Affected }
import ./water { Place }

pub data Enclosed {
  closing_list: List<Text>,
  to_close: List<Text>,
  safe_to_dig: Bool,
  affected: Affected,
}

pub data CannotIsolate {
  fed_by: List<Text>,  // the reservoirs that can't be shut off from the leak
  // those that it reaches and that are stuck open, which may be worth mending
  stuck_valves: List<Text>,
  keep_closed: List<Text>,  // what it closed while it could still be isolated
  to_close: List<Text>,
  safe_to_dig: Bool,
  affected: Affected,
}

pub data Finished {
  reopen: List<Text>,
  to_open: List<Text>,      // those of `reopen` that aren't open yet
  keep_closed: List<Text>,  // those that an active repair needs, or that are stuck closed
}

pub type Advice = enclosed(Enclosed) | cannot_isolate(CannotIsolate) | finished(Finished)
pub Advice is Json { tag = :member("status") }

// Whether the list has those valves, each once, and no others.
pub spec fn lists(told: [Text], valves: Set<Text>) -> Bool {
  told.size == valves.size and every valve: Text { told.has(valve) == valves.has(valve) }
}

pub fn in_order(valves: Set<Text>) -> List<Text> {
  claim lists(result, valves)

  valves.keys().sorted()
}

// Whether it names those whom the `own` valves would leave dry by themselves, and those who would
// have water if only the `others` were closed.
pub spec fn names_affected(
  told: Affected,
  layout: Layout,
  own: Set<Text>,
  others: Set<Text>,
) -> Bool {
  opaque
  every kind: CustomerKind, id: Text {
    told.names(kind, id) == any customer in layout.customers {
      customer.kind == kind
        and customer.id == id
        and (water.is_dry(layout, own, customer)
          or (water.is_dry(layout, others.union(own), customer)
            and not water.is_dry(layout, others, customer)))
    }
  }
}

// Whether it names just the reservoirs, and the valves that are stuck open, that the leak reaches.
pub spec fn CannotIsolate.explains(self, layout: Layout, closable: Set<Text>, leak: Text) -> Bool {
  (every id: Text {
    @fed_by.has(id) == any reservoir in layout.reservoirs {
      reservoir == id and water.has_open_path(layout, closable, :main(leak), :node(id))
    }
  })
    and every id: Text {
      @stuck_valves.has(id) == any valve in layout.valves {
        valve.id == id
          and not closable.has(id)
          and water.has_open_path(layout, closable, :main(leak), :main(valve.main))
      }
    }
}

pub fn for_active(repair: Repair, layout: Layout, operations: Operations) -> Advice {
  claim match result {
    :enclosed(told) => repair.status is :enclosed and lists(told.closing_list, repair.valves)
    :cannot_isolate(told) => repair.status != :enclosed and lists(told.keep_closed, repair.valves)
    :finished(_) => false
  }

  claim match result {
    :enclosed(Enclosed { to_close, safe_to_dig, .. })
      | :cannot_isolate(CannotIsolate { to_close, safe_to_dig, .. }) => lists(
        to_close,
        operations.to_close(repair),
      ) and safe_to_dig == operations.is_safe_to_dig(repair)
    :finished(_) => false
  }

  // A crew that has closed what it's told to is safe, whatever happens to the other valves.
  claim every closed: Set<Text> {
    if repair.is_sound(layout, operations.closable(layout.valves))
        and result is :enclosed(told)
        and (every valve in told.closing_list { closed.has(valve) }) {
      not water.is_fed(layout, closed, :main(repair.main))
    }
  } by {
    water.stays_fed(layout, closed, repair.valves)
  }

  claim if layout.is_valid() and result is :enclosed(told) {
    names_affected(told.affected, layout, repair.valves, operations.closed_without(repair.id))
  }

  claim if layout.is_valid() and result is :cannot_isolate(told) {
    names_affected(told.affected, layout, repair.valves, operations.closed_without(repair.id))
      and told.explains(layout, operations.closable(layout.valves), repair.main)
  }

  pipes = Pipework.of(layout)
  valves = in_order(repair.valves)
  others = operations.closed_without(repair.id)
  affected = supply.affected_by(pipes, layout.customers, repair.valves, others)
  prove if layout.is_valid() { names_affected(affected, layout, repair.valves, others) } by {
    supply.dries_alike(pipes, layout)
  }

  to_close = in_order(operations.to_close(repair))
  safe_to_dig = operations.is_safe_to_dig(repair)
  if repair.status is :enclosed {
    return :enclosed(Enclosed { closing_list: valves, to_close, safe_to_dig, affected })
  }

  closable = operations.closable(layout.valves)
  zone = isolation.zone(pipes, closable, repair.main)
  prove every place: Place {
    if layout.is_valid() {
      zone.has(place) == water.has_open_path(layout, closable, :main(repair.main), place)
    }
  }

  :cannot_isolate(CannotIsolate {
    fed_by: reservoirs_in(zone, layout),
    stuck_valves: stuck_valves_in(zone, layout, closable),
    keep_closed: valves,
    to_close,
    safe_to_dig,
    affected,
  })
}

fn reservoirs_in(zone: Set<Place>, layout: Layout) -> List<Text> {
  claim every id: Text {
    result.has(id) == any reservoir in layout.reservoirs { reservoir == id and zone.has(:node(id)) }
  }

  layout.reservoirs.filter(reservoir => zone.has(:node(reservoir)))
}

fn stuck_valves_in(zone: Set<Place>, layout: Layout, closable: Set<Text>) -> List<Text> {
  claim every id: Text {
    result.has(id) == any valve in layout.valves {
      valve.id == id and not closable.has(id) and zone.has(:main(valve.main))
    }
  }

  layout.valves
    .filter(valve => zone.has(:main(valve.main)) and not closable.has(valve.id))
    .map(valve => valve.id)
}

pub fn for_finished(repair: Repair, operations: Operations) -> Advice {
  claim result is :finished(told) and every valve in told.reopen { not operations.is_held(valve) }

  // Each of its valves is on just one list, apart from any that's stuck open and so can't be
  // turned.
  claim result is :finished(told) and every valve: Text {
    told.keep_closed.has(valve) == (repair.valves.has(valve) and operations.must_stay_closed(valve))
      and told.reopen.has(valve)
        == (repair.valves.has(valve)
          and not operations.must_stay_closed(valve)
          and operations.stuck.get(valve) != some(:stuck_open))
  }

  claim result is :finished(told) and every valve: Text {
    told.to_open.has(valve) == (told.reopen.has(valve) and operations.is_to_open(valve))
  }

  reopen = operations.may_reopen(repair.valves)
  :finished(Finished {
    reopen: in_order(reopen),
    to_open: in_order(reopen.intersection(operations.to_open())),
    keep_closed: in_order(repair.valves.intersection(operations.keep_closed())),
  })
}

// The valves that a change added to repairs' lists or moved, apart from any that are no longer
// needed, as may be so by the time of a retry.
pub fn also_close(added: Set<Text>, operations: Operations) -> List<Text> {
  claim every valve: Text {
    result.has(valve) == (added.has(valve) and operations.must_stay_closed(valve))
  }

  in_order(added.intersection(operations.keep_closed()))
}

// The ids of the active repairs that no valves can isolate, and so that `also_close` can't help.
pub fn cannot_isolate(operations: Operations) -> List<Int> {
  claim every id: Int {
    result.has(id)
      == any repair in operations.active { repair.id == id and repair.status != :enclosed }
  }

  // No water reaches a repair that isn't named.
  claim every layout: Layout, closable: Set<Text> {
    every repair in operations.active {
      if repair.is_sound(layout, closable) and not result.has(repair.id) {
        not water.is_fed(layout, repair.valves, :main(repair.main))
      }
    }
  }

  operations.active.filter(repair => repair.status != :enclosed).map(repair => repair.id)
}

pub fn unsafe(operations: Operations) -> List<Int> {
  claim every id: Int {
    result.has(id) == any repair in operations.active {
      repair.id == id and not operations.is_safe_to_dig(repair)
    }
  }

  operations.active.filter(repair => not operations.is_safe_to_dig(repair)).map(repair => repair.id)
}

// Opening any or all of `to_open` lets no water reach a repair that's safe to dig.
pub proof fn to_open_is_harmless(
  operations: Operations,
  layout: Layout,
  closable: Set<Text>,
  left_closed: Set<Text>,
) {
  require every valve, position in operations.positions {
    if position is :closed { left_closed.has(valve) or operations.is_to_open(valve) }
  }

  claim every repair in operations.active {
    if repair.is_sound(layout, closable) and operations.is_safe_to_dig(repair) {
      not water.is_fed(layout, left_closed, :main(repair.main))
    }
  } by {
    water.stays_fed(layout, left_closed, repair.valves)
  }
}

// Crews that had closed their lists, and then close what a change asks for, have missed no valve.
pub proof fn also_close_is_enough(before: Operations, after: Operations) {
  require before.active.size == after.active.size
  claim every at, repair in after.active {
    every valve in repair.valves {
      before.active[at].valves.has(valve)
        or also_close(before.valves_gained(after.active), after).has(valve)
    }
  }
}

// Nor has a replacement left them at the wrong place: each valve on a list is either where its crew
// closed it, or is asked for. `earlier` and `later` are the network's valves on either side of it.
// As in networks.enter_network, the moved valves are those that repairs hold after their update.
pub proof fn also_close_follows_valves(
  before: Operations,
  after: Operations,
  earlier: [Valve],
  later: [Valve],
) {
  require before.active.size == after.active.size
  claim every at, repair in after.active {
    every valve in later {
      if repair.valves.has(valve.id) {
        (before.active[at].valves.has(valve.id) and earlier.has(valve))
          or also_close(
            before.valves_gained(after.active).union(after.valves_moved(earlier, later)),
            after,
          ).has(valve.id)
      }
    }
  }
}
