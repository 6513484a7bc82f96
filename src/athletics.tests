test "a reading at the limit is legal, and a tenth more isn't" {
  expect wind_verdict(2.0, 2.0) == :eligible
  expect wind_verdict(2.1, 2.0) == :wind_assisted
  expect wind_verdict(2.1, 4.0) == :eligible
}

test "calm and headwinds are legal" {
  expect wind_verdict(each(0, -0.1, -2.1, -99.9), 2.0) == :eligible
}

test "no limit makes a missing reading legal" {
  expect wind_verdict(none, each(-9.9, 0, 2.0, 9.9)) == :wind_missing
}

test "a hand time is rounded up after its offset is added" {
  expect convert_hand_time(10.2, 0.24) == 10.44
  expect convert_hand_time(10.201, 0.24) == 10.45
  expect convert_hand_time(10.2, 0.241) == 10.45
  expect convert_hand_time(9.759, 0.24) == 10.00

  // Rounding each part first would give 10.46.
  expect convert_hand_time(10.205, 0.245) == 10.45
  expect convert_hand_time(86_400, 60) == 86_460
}

test "an automatic time is only rounded up" {
  expect round_automatic_time(9.58) == 9.58
  expect round_automatic_time(9.581) == 9.59
  expect round_automatic_time(0.001) == 0.01
}
