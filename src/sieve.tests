test "a repeat is never missed, however full the sieve is" (values: List<U128>, expected: u8) {
  var sieve = Sieve(expected)
  for value in values + values.reversed() { sieve.add(value) }
  expect values.all(value => sieve.may_repeat(value))
}

test "few of the other values get through" {
  shift = each(0, 64, 100)
  values = List.filled_by(10_000, n => u128.wrap(n).shl(shift))
  var sieve = Sieve(values.size)
  for value in values { sieve.add(value) }
  expect values.count(value => sieve.may_repeat(value)) < 100
}
