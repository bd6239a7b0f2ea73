import random

test "the data pieces are the bytes themselves, padded" {
  pieces = encode(Layout { needed: 2, parity: 1 }, [1, 2, 3])

  // The line through (0, a) and (1, b) is a + 2(a + b) at 2.
  expect pieces.map(piece => copy piece.payload.value) == [[1, 2], [3, 0], [5, 6]]
}

test "every choice of enough pieces gives back the bytes and all the other pieces" {
  layout = Layout { needed: each(1..6), parity: each(0..4) }
  var rng = random.new(1)
  for size in [0, 1, 7, 60] {
    bytes = rng.bytes(size)
    pieces = encode(layout, bytes)
    for choice in 0..(1 << pieces.size) {
      known = pieces.filter(piece => (choice >> piece.index) & 1 == 1)
      if known.size != layout.needed { continue }
      expect decode(known, size) == bytes
      expect pieces.all(piece => payload_at(known, piece.index) == piece.payload)
    }
  }
}

test "the widest layouts decode from pieces in any order" {
  needed = each(1, 20, 255, 256)
  var rng = random.new(needed)
  bytes = rng.bytes(700)
  var pieces = encode(Layout { needed, parity: 256 - needed }, bytes)
  rng.shuffle(edit pieces)
  expect decode(pieces[..needed], bytes.size) == bytes
}
