test "drops are made early only while that's less work" {
  few = List.filled(1200, List.filled(5, Link { state: 0, chance: 0.1 }))
  expect [0, 100, 900, 1200].map(drops => early_drops(few, drops)) == [0, 100, 601, 601]
  expect early_drops(few[..100], 75) == 0
}
