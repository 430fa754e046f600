test "case, accents and outer spaces don't matter" {
  (name, respelled) = each(("A54", " a54 "), ("Yucatán", "YUCATAN"))
  var names = Names.new()
  first = names.number(name)
  expect names.find(respelled) == first
  expect names.number(respelled) == first
}

test "other names get other numbers" {
  var names = Names.new()
  first = names.number("A54")
  expect names.find("A54+") == unknown
  second = names.number("A54+")
  expect second != unknown and second != first
}

test "names that are absorbed keep the numbers that they already had" {
  var names = Names.new(), other = Names.new()
  for name in ["Salta", "Jujuy"] { _ = names.number(name) }
  for name in ["Chaco", "JUJUY", "chaco"] { _ = other.number(name) }
  expect names.absorb(other) == [3, 2]
  expect names.find("Chaco") == 3 and names.find("JUJUY") == 2
}
