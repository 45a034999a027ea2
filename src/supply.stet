// Who loses water. This is always worked out for all of the closed valves at once, since two
// shutdowns on a loop can cut off someone whom neither would alone.
import json { Json }
import ./layout { Customer, CustomerKind, Layout }
import ./pipework { Pipework }
import ./water { Place }

pub type Affected {
  pub readonly household_count: Int,
  pub readonly households: Set<Text>,
  pub readonly tanker_sites: Set<Text>,
}
  // A set has nobody twice, so a household counts once.
  claim @household_count == @households.size

pub Affected is Json

// Whether no reservoir has an open path to any of the customer's mains.
pub spec fn is_dry(pipes: Pipework, closed: Set<Text>, customer: Customer) -> Bool {
  every main in customer.mains { not pipes.is_fed(closed, :main(main)) }
}

pub proof fn dries_alike(pipes: Pipework, layout: Layout) {
  require pipes.flows_like(layout)
  claim every closed: Set<Text>, customer: Customer {
    is_dry(pipes, closed, customer) == water.is_dry(layout, closed, customer)
  }
}

pub spec fn Affected.names(self, kind: CustomerKind, id: Text) -> Bool {
  match kind {
    :household => @households.has(id)
    :priority_site => @tanker_sites.has(id)
  }
}

fn Affected.of(customers: [Customer]) -> Affected {
  claim every kind: CustomerKind, id: Text {
    result.names(kind, id)
      == any customer in customers { customer.kind == kind and customer.id == id }
  }

  var households = Set<Text>(), tanker_sites = Set<Text>()
  for at, customer in customers {
    invariant every id: Text {
      households.has(id)
        == any done in customers[..at] { done.kind is :household and done.id == id }
    }

    invariant every id: Text {
      tanker_sites.has(id)
        == any done in customers[..at] { done.kind is :priority_site and done.id == id }
    }

    match customer.kind {
      :household => households.add(customer.id)
      :priority_site => tanker_sites.add(customer.id)
    }
  }

  Affected { household_count: households.size, households, tanker_sites }
}

fn wet_places(pipes: Pipework, closed: Set<Text>) -> Set<Place> {
  claim every place: Place { result.has(place) == pipes.is_fed(closed, place) }

  starts = pipes.reservoirs.map(reservoir => Place.node(reservoir))
  pipes.spread(closed, starts)
}

fn has_water(customer: Customer, wet: Set<Place>) -> Bool {
  customer.mains.any(main => wet.has(:main(main)))
}

// Everyone who is dry while the `closed` valves are shut.
pub fn dry_customers(pipes: Pipework, customers: [Customer], closed: Set<Text>) -> Affected {
  claim every kind: CustomerKind, id: Text {
    result.names(kind, id) == any customer in customers {
      customer.kind == kind and customer.id == id and is_dry(pipes, closed, customer)
    }
  }

  wet = wet_places(pipes, closed)
  prove every customer in customers {
    has_water(customer, wet) == not is_dry(pipes, closed, customer)
  }

  Affected.of(customers.filter(customer => not has_water(customer, wet)))
}

// Those whom one repair would leave dry by itself, and those who would have water but for it. `own`
// is its valves, and `others` is those that would be closed without it.
pub fn affected_by(
  pipes: Pipework,
  customers: [Customer],
  own: Set<Text>,
  others: Set<Text>,
) -> Affected {
  claim every kind: CustomerKind, id: Text {
    result.names(kind, id) == any customer in customers {
      customer.kind == kind
        and customer.id == id
        and (is_dry(pipes, own, customer)
          or (is_dry(pipes, others.union(own), customer) and not is_dry(pipes, others, customer)))
    }
  }

  alone = wet_places(pipes, own)
  together = wet_places(pipes, others.union(own))
  without = wet_places(pipes, others)
  prove every customer in customers {
    has_water(customer, alone) == not is_dry(pipes, own, customer)
  }

  prove every customer in customers {
    has_water(customer, together) == not is_dry(pipes, others.union(own), customer)
  }

  prove every customer in customers {
    has_water(customer, without) == not is_dry(pipes, others, customer)
  }

  Affected.of(customers.filter(customer => {
    not has_water(customer, alone)
      or (has_water(customer, without) and not has_water(customer, together))
  }))
}
