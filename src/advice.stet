// What a crew is told about its repair. It's worked out afresh for each reply.
import json { Json }
import ./isolation
import ./layout { Layout }
import ./operations { Operations, Repair }
import ./pipework { Pipework }
import ./supply { Affected }

pub data Enclosed { closing_list: List<Text>, affected: Affected }

pub data CannotIsolate {
  fed_by: List<Text>,  // the reservoirs that can't be shut off from the leak
  // those that it reaches and that are stuck open, which may be worth mending
  stuck_valves: List<Text>,
  keep_closed: List<Text>,  // what it closed while it could still be isolated
  affected: Affected,
}

pub data Finished {
  reopen: List<Text>,
  keep_closed: List<Text>,  // those that an active repair needs, or that are stuck closed
}

pub type Advice = enclosed(Enclosed) | cannot_isolate(CannotIsolate) | finished(Finished)
pub Advice is Json { tag = :member("status") }

pub fn for_active(repair: Repair, layout: Layout, operations: Operations) -> Advice {
  pipes = Pipework.of(layout)
  valves = repair.valves.keys().sorted()
  others = operations.without(repair.id).closed_valves()
  affected = supply.affected_by(pipes, layout.customers, repair.valves, others)
  if repair.status is :enclosed {
    return :enclosed(Enclosed { closing_list: valves, affected })
  }

  zone = isolation.zone(pipes, operations.closable(layout.valves), repair.main)
  :cannot_isolate(CannotIsolate {
    fed_by: pipes.reservoirs.filter(reservoir => zone.has(:node(reservoir))),
    stuck_valves: layout.valves
      .filter(
        valve => zone.has(:main(valve.main)) and operations.condition(valve.id) is :stuck_open
      )
      .map(valve => valve.id),
    keep_closed: valves,
    affected,
  })
}

pub fn for_finished(repair: Repair, operations: Operations) -> Advice {
  claim result is :finished(told) and every other in operations.active {
    every valve in other.valves { not told.reopen.has(valve) }
  }

  :finished(Finished {
    reopen: operations.may_reopen(repair.valves).keys().sorted(),
    keep_closed: repair.valves.intersection(operations.closed_valves()).keys().sorted(),
  })
}

// The valves that a change added to repairs' lists, apart from any that are no longer needed, as
// may be so by the time of a retry.
pub fn also_close(added: Set<Text>, operations: Operations) -> List<Text> {
  added.intersection(operations.closed_valves()).keys().sorted()
}
