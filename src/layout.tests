import ./sample

// Returns the field that the sample is refused for, after `change`.
fn refused_field(change: fn(edit Layout)) -> Text? {
  var layout = sample.ring()
  change(edit layout)
  layout.validate() catch e { return error.field_of(e) }
  none
}

expect refused_field(_ => {}) is none

test "ids are unique among nodes, mains, valves and customers" {
  expect refused_field(layout => layout.reservoirs.push("dam")) == "reservoirs[1]"
  expect refused_field(layout => layout.junctions.push("dam")) == "junctions[5]"
  expect refused_field(layout => layout.mains[1].id = "ab") == "mains[1].id"
  expect refused_field(layout => layout.valves[1].id = "ab-a") == "valves[1].id"
  expect refused_field(layout => layout.customers[1].id = "abrahams") == "customers[1].id"
  expect refused_field(layout => layout.junctions.push("trunk")) is none
}

test "a main joins two different nodes" {
  expect refused_field(layout => layout.mains[0].from = "z") == "mains[0].from"
  expect refused_field(layout => layout.mains[0].to = "z") == "mains[0].to"
  expect refused_field(layout => layout.mains[0].to = "a") == "mains[0].to"
}

test "a valve has an end of a main to itself" {
  expect refused_field(layout => layout.valves[0].main = "z") == "valves[0].main"
  expect refused_field(layout => layout.valves[0].at = "c") == "valves[0].at"
  expect refused_field(layout => layout.valves[1].at = "a") == "valves[1].at"
}

test "a customer's mains exist, and differ" {
  expect refused_field(layout => layout.customers[0].mains.push(each("z", "ab")))
    == "customers[0].mains[1]"
}

test "a name is safe in a path" {
  expect is_name(each("V1", "7", "main_road-2.a")) and is_name("x".repeat(64))
  expect not is_name(each("", "..", "a/b", "a b", "é", "a\0")) and not is_name("x".repeat(65))
}
