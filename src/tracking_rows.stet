// Saves and loads what's on record of valves.
import error
import server/db { Tx }
import ./access { Locked, Network }
import ./tracking { Tracked }

pub fn find(edit tx: Tx, network: Network, id: Text) -> Tracked {
  error.found(tx.find<Tracked>(network.valves(), id))
}

pub fn save(edit tx: Tx, locked: Locked, valve: Tracked) {
  tx.must_change("""
    update {locked.valves()}
    set condition = {valve.condition}, position = {valve.position}, undo_to = {valve.undo_to}
    where id = {valve.id}
    """)
}

// This and the next each have an index, since nearly every request needs them.
pub fn load_stuck(edit tx: Tx, network: Network) -> List<Tracked> {
  tx.all<Tracked>("select * from {network.valves()} where condition <> 'working' order by id")
}

pub fn load_not_open(edit tx: Tx, network: Network) -> List<Tracked> {
  tx.all<Tracked>("select * from {network.valves()} where position <> 'open' order by id")
}

// The records that differ from a new valve's, by their ids.
pub fn load_touched(edit tx: Tx, network: Network) -> Map<Text, Tracked> {
  touched = tx.all<Tracked>("""
    select * from {network.valves()}
    where condition <> 'working' or position <> 'open' or undo_to is not null
    """)
  Map.of(touched, valve => (valve.id, valve))
}
