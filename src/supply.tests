import ./sample

// Lists the households, and then the sites that need a tanker.
fn summary(affected: Affected) -> Text {
  "{affected.households.keys().join(" ")} | {affected.tanker_sites.keys().join(" ")}"
}

fn dry(closed: List<Text>) -> Text {
  ring = sample.ring()
  summary(dry_customers(Pipework.of(ring), ring.customers, Set.of(closed)))
}

fn affected(own: List<Text>, others: List<Text>) -> Text {
  ring = sample.ring()
  summary(affected_by(Pipework.of(ring), ring.customers, Set.of(own), Set.of(others)))
}

test "a site with two connections is dry only when both are" {
  expect dry([]) == " | "
  expect dry(["ab-a", "ab-b"]) == "abrahams | "
  expect dry(["ab-a", "da-a"]) == "abrahams botha dlamini essop | clinic hospital"
}

test "those beyond a shutdown lose supply too" {
  expect dry(["ab-a", "cd-c"]) == "abrahams botha essop | clinic"
}

test "a repair affects those whom it cuts off together with another" {
  expect affected(["cd-c", "cd-d"], []) == " | "
  expect affected(["cd-c", "cd-d"], ["ab-a", "ab-b"]) == "botha essop | clinic"
}

test "a repair affects those whom it would cut off alone, even if they're dry already" {
  expect affected(["spur-c"], ["trunk-dam"]) == "essop | clinic"
}
