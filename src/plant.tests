test "only the latest reports are kept" {
  set_time_limit(120s)
  var plant = Plant {}
  for _ in 0..4 {
    _ = plant.line.load(5001, :blue)
    _ = plant.record(plant.line.run(86_400))
  }

  expect plant.reports_from(4, 1) fails :forgotten(5)
  expect plant.reports_from(5, 2).map(report => report.panel.number) == [5, 6]
  expect plant.reports_from(20_004, 2).map(report => report.panel.number) == [20_004]
  expect plant.reports_from(Int.max_value(), 2).is_empty()
}
