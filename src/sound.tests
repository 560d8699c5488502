test "a share is the true share of the power, rounded up" {
  for limit in 0..=max_decibels {
    for heard in -max_decibels..=limit {
      exact = 1_000_000.0 / F64(10).pow(F64(limit - heard) / 10.0)
      expect F64(share(heard, limit)) == exact.ceil()
    }
  }
}

test "two sounds that are each within a limit can pass it together" {
  expect 2 * share(41, 45) <= allowance
  expect 2 * share(42, 45) > allowance
}

test "ten sounds that are 10 dB under a limit just reach it" {
  expect 10 * share(35, 45) == allowance
}

test "levels combine by their power" {
  expect combined([]) is none
  expect combined([45]) == 45
  expect combined([50, 44]) == 51
  expect combined([42, 42]) == 46  // 45.01
}
