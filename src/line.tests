import ./panel { Defect, Exposure }

test "a panel is hung on the next hook, and takes twenty minutes to go round" {
  var line = Line.new()
  expect line.load(1, :white) == 1
  expect line.run(15 + 1199).is_empty()
  expect line.run(1).map(report => (report.panel.number, report.time)) == [(1, 1215)]
}

test "a line that's left as it starts bakes a panel exactly" {
  var line = Line.new()
  _ = line.load(1, :white)
  panel = line.run(3600)[0].panel
  expect panel.exposure
    == Exposure { wash: 120, dryer: 150, booth: 15, flash_off: 180, oven: 600, heat: 48_000 }
  expect panel.defects() == []
}

test "only hooks that leave empty while a panel waits are a cost" {
  var line = Line.new()
  _ = line.load(1, :black)
  _ = line.run(5 * 15)
  _ = line.load(1, :white)
  _ = line.run(3600)
  expect line.gap_hooks == 11 - 4
}

test "a load that doesn't fit is refused whole" {
  var line = Line.new()
  expect line.load(max_queued - 1, :red) == 1
  expect line.load(2, :red) fails :queue_full
  expect line.load(1, :red) == max_queued
}

// Panel 1 is about to come off, and panel n is at position 80 - n.
fn full_line() -> Line {
  var line = Line.new()
  _ = line.load(80, :white)
  _ = line.run(1200)
  line
}

// Stops the line for a while, and then returns each panel that comes off spoiled.
fn spoiled_by_stop(edit line: Line, seconds: RunSeconds) -> List<(Int, List<Defect>)> {
  line.stop()
  expect line.run(seconds).is_empty()
  line.start()
  verdicts = line.run(3600).map(report => (report.panel.number, report.panel.defects()))
  verdicts.filter(((_, defects)) => not defects.is_empty())
}

test "a longer stop spoils the panels in more zones, each in its own way" {
  var short = full_line(), medium = full_line(), long = full_line()
  expect spoiled_by_stop(edit short, 75) == []
  expect spoiled_by_stop(edit medium, 179) == [(61, [:runs])]

  spoiled = Map.of_pairs(spoiled_by_stop(edit long, 721))
  for number in 1..=80 {
    expected: List<Defect> = match number {
      9..=48 => [:overbaked]
      49..=60 => [:dusty]
      61 => [:runs]
      72..=79 => [:etched]
      else => []
    }

    expect (spoiled.get(number) else []) == expected
  }
}

test "turning the oven down for a stop saves the panels that are in it" {
  var line = full_line()
  line.stop()
  line.set_heat(150)
  _ = line.run(180)
  line.set_heat(180)
  expect spoiled_by_stop(edit line, 60) == [(61, [:runs])]
}

test "a faster chain needs a hotter oven" {
  (target, defects): (Temperature, List<Defect>) = each((180, [:underbaked]), (190, []))
  var line = Line.new()
  line.set_speed(6)
  line.set_heat(target)
  _ = line.load(1, :white)
  expect line.run(3600)[0].panel.defects() == defects
}

test "some heat makes a good panel at a steady speed of 1 to 6, and none does at 7 to 10" {
  speed = each(1..=10)
  var heats_that_work = 0
  for target in 120..=220 by 5 {
    var line = Line.new()
    line.set_speed(speed)
    line.set_heat(target)
    _ = line.run(600)
    _ = line.load(1, :white)
    defects = line.finish()[0].panel.defects()
    expect defects.has(:blistered) == (speed >= 7)
    if defects.is_empty() { heats_that_work += 1 }
  }

  expect (heats_that_work > 0) == (speed <= 6)
}

test "a chain that stops between two hooks goes on from there" {
  var line = Line.new()
  _ = line.run(14)
  _ = spoiled_by_stop(edit line, 1000)
  expect line.chain.moves == 240
  _ = line.run(1)
  expect line.chain.moves == 241
}

test "finishing gives up after a day" {
  var line = Line.new()
  line.set_speed(1)
  _ = line.load(1500, :red)
  expect line.finish().size == 1440 - 80
  expect line.clock == 86_400
  expect line.finish().size == 140
}
