import random

test "names are found where a plain list has them" (seed: u64) {
  var rng = random.new(seed), index = NameIndex.new(), plain = List<Text>()
  for _ in 0..rng.below(150) {
    name = "{rng.below(60)}".repeat([0, 1, 1, 4, 5, 70][rng.below(6)])
    key = Key.of(name)
    expect index.find(key).map(position => Int(position)) == plain.find(name)
    if not plain.has(name) { index.push(key) }
    plain.push_unique(name)
    if rng.chance(0.05) { index.reserve(rng.below(200)) }
  }

  names = index.into_list()
  expect names.size == plain.size
  for position, name in plain { expect names.at(position) == name.bytes }
}

test "names with the same hash are told apart" {
  var index = NameIndex.new()
  keys = ["a", "b", "c"].map(name => Key { name: name.bytes, hash: u64.max_value() })
  for key in keys[..2] { index.push(key) }
  expect keys.map(key => index.find(key)) == [0, 1, none]
}
