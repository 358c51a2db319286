test "only the latest reports are kept" {
  set_time_limit(120s)
  var plant = Plant {}
  for _ in 0..4 {
    _ = plant.load(5001, :blue)
    _ = plant.run(86_400)
  }

  expect plant.results.reports_from(4, 1) fails :forgotten(5)
  expect plant.results.reports_from(5, 2).map(report => report.panel.number) == [5, 6]
  expect plant.results.reports_from(20_004, 2).map(report => report.panel.number) == [20_004]
  expect plant.results.reports_from(Int.max_value(), 2).is_empty()
}
