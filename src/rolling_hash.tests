import random

test "the weights are SplitMix64's published numbers, and never change" {
  expect weights[0] == 0xe220_a839_7b1d_cdaf and weights[1] == 0x6e78_9e6a_a1b9_65f4
}

test "a rolled hash equals the sum over its window" (seed: u16) {
  var generator = random.new(seed)
  bytes = generator.bytes(200)
  var rolled = start(bytes[..window_size])
  for end in window_size + 1..=bytes.size {
    rolled = roll(rolled, bytes[end - 1])

    var sum: u64 = 0
    for age in 0..window_size { sum = sum +% (weights[bytes[end - 1 - age]] <<% age) }
    expect rolled == sum
  }
}
