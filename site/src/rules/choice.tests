import ./fixtures { family }

test "a chosen child has gone unless one has both their id and their name" {
  (mia, leo) = (family().children[0], family().children[1])
  choice = Choice.of(leo.id, [mia, leo])
  expect not choice.has_gone([Child { ..leo, name: "LEO", goes_to_school: false }])
  expect choice.has_gone([mia]) and choice.has_gone([mia, Child { ..leo, name: "Theo" }])
  expect choice.has_gone([Child { ..leo, id: mia.id }, Child { ..mia, id: leo.id }])
}

expect not Choice.of(none, family().children).has_gone([])
expect Choice.of(2, []).has_gone(family().children)
