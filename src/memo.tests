test "a Memo agrees with the built-in Map" (writes: List<(u8, Int)>) {
  var memo = Memo.new(u64(0), 0), model = Map<u64, Int>()
  for (byte, value) in writes {
    memo.put(u64(byte) + 1, value)
    model[u64(byte) + 1] = value
  }

  expect memo.size == model.size
  for key in 0..=256 { expect memo.get(u64(key)) == model.get(u64(key)) }
}

test "nothing is lost as a Memo grows" {
  var memo = Memo.new(u64(0), 0)
  for n in 1..=5000 { memo.put(u64(n) << 40, n) }
  for n in 1..=5000 {
    expect memo.get(u64(n) << 40) == n and memo.get(u64(n)) is none
  }
}

test "a value can be edited in place, and a new key starts with the filler" (keys: List<u8>) {
  var memo = Memo.new(u64(0), 7), model = Map<u64, Int>()
  for byte in keys + keys {
    memo.get_or_insert(u64(byte) + 1) += 1
    model.get_or_insert(u64(byte) + 1, 7) += 1
  }

  expect memo.size == model.size
  for key in 0..=256 { expect memo.get(u64(key)) == model.get(u64(key)) }
}
