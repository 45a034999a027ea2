import ./sample

// The sample's mains that water reaches from the dam.
fn wet_mains(closed: List<Text>) -> List<Text> {
  ring = sample.ring()
  wet = Pipework.of(ring).spread(Set.of(closed), [:node("dam")])
  ring.mains.map(main => main.id).filter(id => wet.has(:main(id)))
}

test "water goes the other way round a loop" {
  expect wet_mains([]) == ["ab", "bc", "cd", "da", "spur", "trunk"]
  expect wet_mains(["ab-a"]) == wet_mains([])
  expect wet_mains(["ab-a", "ab-b"]) == ["bc", "cd", "da", "spur", "trunk"]
}

test "a valve cuts off its own main, and not the others at its node" {
  expect wet_mains(["spur-c"]) == ["ab", "bc", "cd", "da", "trunk"]
  expect wet_mains(["ab-a", "da-a"]) == ["trunk"]
  expect wet_mains(["trunk-dam"]) == []
}
