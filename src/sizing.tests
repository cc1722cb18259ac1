const plenty = 1_000_000

test "a new issuer and a slow line reserve one number at a time" {
  expect block_size(Pace {}, plenty) == 1
  expect block_size(Pace { cartons: 30, packing: 60s, saving: 5ms }, plenty) == 1
}

test "faster packing or a slower disk gets a larger block" {
  expect block_size(Pace { cartons: 100, packing: 1s, saving: 5ms }, plenty) == 50
  expect block_size(Pace { cartons: 100, packing: 300ms, saving: 5ms }, plenty) == 167
  expect block_size(Pace { cartons: 100, packing: 1s, saving: 15ms }, plenty) == 150
}

test "a burst only doubles the block" {
  expect block_size(Pace { cartons: 3, packing: each(0s, 1us), saving: 5ms }, plenty) == 6
}

test "blocks shrink as the numbers run out" {
  fast = Pace { cartons: 100, packing: 1ms, saving: 5ms }
  expect [2000, 200, 39, 1].map(left => block_size(fast, left)) == [100, 10, 1, 1]
}
