import random

test "the pieces are whole rows, and make up the text" (seed: u64) {
  var rng = random.new(seed), text = "", row_ends = Set<Int>()
  for _ in 0..rng.below(200) {
    text.add(["a,b\n", "\n", "\r\n", "\"a\nb\",c\r\n", "\"\"\"\n\",é\n"][rng.below(5)])
    row_ends.add(text.size)
  }

  var cutter = Cutter.new(), joined = List<u8>()
  for chunk in text.bytes.chunks(rng.between(1, 40)) {
    cutter.add(chunk, piece => {
      joined.extend(piece)
      expect row_ends.has(joined.size)
      expect joined.count(byte => byte == ',') >= 20
    })
  }

  expect concat([joined, cutter.rest()]) == text.bytes
}

test "a long file isn't held whole" {
  var cutter = Cutter.new()
  row = each("a,b\n", "\"a\",b\n")
  for _ in 0..100 {
    cutter.add(row, _ => {})
  }

  expect cutter.rest().is_empty()
}
