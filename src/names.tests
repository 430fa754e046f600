test "case, accents and outer spaces don't matter" {
  (name, respelled) = each(("A54", " a54 "), ("Yucatán", "YUCATAN"))
  var names = Names.new()
  first = names.number(name)
  expect names.find(respelled) == first
  expect names.number(respelled) == first
}

test "different names get different numbers" {
  var names = Names.new()
  first = names.number("A54")
  expect names.find("A54+") == unknown
  second = names.number("A54+")
  expect second != unknown and second != first
}

test "names that are absorbed keep the numbers that they already had" {
  var names = Names.new(), other = Names.new()
  for name in ["Salta", "Jujuy"] { _ = names.number(name) }
  for name in ["Chaco", "JUJUY", "chaco"] { _ = other.number(name) }
  expect names.absorb(other) == [3, 2]
  expect names.find("Chaco") == 3 and names.find("JUJUY") == 2
}

test "names of any length are told apart by any one byte, or by their length" {
  size = each(1..40)
  var names = Names.new(each(0, 1000))
  _ = names.number("a".repeat(size))
  for at in 0..size {
    other = "a".repeat(at) + "b" + "a".repeat(size - at - 1)
    expect names.find(other) == unknown
    expect names.number(other) == at + 2
  }

  expect names.find("a".repeat(size + 1)) == unknown and names.find("a".repeat(size)) == 1
}
