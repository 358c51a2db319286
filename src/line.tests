import ./panel { Exposure }

test "a panel is hung on the next hook, and takes twenty minutes to go round" {
  var line = Line.new()
  expect line.load(1, :white) == 1
  expect line.run(15 + 1199).is_empty()
  expect line.run(1).map(report => (report.panel.number, report.time)) == [(1, 1215)]
}

test "a line that's left as it starts bakes a panel exactly" {
  var line = Line.new()
  _ = line.load(1, :white)
  panel = line.run(3600)[0].panel
  expect panel.exposure
    == Exposure { wash: 120, dryer: 150, booth: 15, flash_off: 180, oven: 600, heat: 48_000 }
  expect panel.defects() == []
}

test "only hooks that leave empty while a panel waits are a cost" {
  var line = Line.new()
  _ = line.load(1, :black)
  _ = line.run(5 * 15)
  _ = line.load(1, :white)
  _ = line.run(3600)
  expect line.gap_hooks == 11 - 4
}

test "a load that doesn't fit is refused whole" {
  var line = Line.new()
  expect line.load(max_waiting - 1, :red) == 1
  expect line.load(2, :red) fails :queue_full
  expect line.load(1, :red) == max_waiting
}
