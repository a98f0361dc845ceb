test "gains count as equal within a billionth of a bit, and no further" {
  expect winner_of([[0.5], [0.5 + 0.9e-9]])?.field == 0
  expect winner_of([[0.5], [0.5 + 1.1e-9]])?.field == 1
  expect winner_of([[none, 0.5, 0.5 + 0.9e-9]])?.at == 1
  expect winner_of([[none, 0.5, 0.5 + 1.1e-9]])?.at == 2
}

test "small differences between gains don't add up, and the rival keeps its own gain" {
  expect winner_of([[0.0, 0.8e-9], [1.0e-9, 1.6e-9]])
    == Winner { field: 0, at: 1, gain: 0.8e-9, rival_gain: 1.6e-9 }
}

test "there's no winner unless some question has a gain" {
  expect winner_of([]) is none and winner_of([[], [none]]) is none
  expect winner_of([[], [none, 0.0]]) == Winner { field: 1, at: 1, gain: 0.0, rival_gain: 0.0 }
}
