import /tests/fixtures { galaxy }

test "case, accents and outer spaces don't matter" {
  var names = Names.new()
  first = names.add(galaxy())
  respelled = Phone { ..galaxy(), model: " a54 ", region: "YUCATAN" }
  expect names.find(respelled) == first
  expect names.add(respelled) == first
}

test "other names get other numbers" {
  var names = Names.new()
  first = names.add(galaxy())
  other = Phone { ..galaxy(), model: "A54+" }
  expect names.find(other).1.model == unknown
  second = names.add(other)
  expect second.1.model != unknown and second.1.model != first.1.model
}
