test "the eggs left over go to the largest fractions, and a tie to the earlier line" {
  expect split([Pool { eggs: 2, parts: [0, 1, 1, 1] }], 4) == [0, 1, 1, 0]
  expect split([Pool { eggs: 1, parts: [1, 2] }], 2) == [0, 1]
  expect split([Pool { eggs: 1, parts: [1, 1, 1] }, Pool { eggs: 1, parts: [0, 1, 1] }], 3)
    == [0, 1, 1]
  expect split([], 2) == [0, 0]
}

test "parts are added up before they're rounded" {
  expect split(List.filled(2, Pool { eggs: 1, parts: [1, 1] }), 2) == [1, 1]
  expect split(List.filled(300, Pool { eggs: 1, parts: [1, 1, 1] }), 3) == [100, 100, 100]
}

test "a tie is exact, however many sizes the flock has had" {
  var pools = [Pool { eggs: 1, parts: [1, 1] }] + List<Pool>()
  for size in 999_900..1_000_000 { pools.push(Pool { eggs: 1, parts: [1, size] }) }
  for size in 999_900..1_000_000 { pools.push(Pool { eggs: 1, parts: [size, 1] }) }
  expect split(pools, 2) == [101, 100]

  // The second line is now ahead by about a trillionth of an egg.
  pools[100].parts[1] += 1
  expect split(pools, 2) == [100, 101]
}
