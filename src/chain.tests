// Hangs each color as soon as the chain allows, and returns the panels as they come off.
fn paint(schedule: [Color]) -> List<Panel> {
  var chain = Chain.new(), finished = List<Panel>()
  while finished.size < schedule.size {
    if chain.advance() is some(panel) { finished.push(panel) }
    if schedule.get(chain.hung()) is some(color) { _ = chain.try_hang(color) }
  }

  finished
}

test "one color fills every hook" {
  expect paint([:red, :red, :red]).map(panel => panel.hook) == [1, 2, 3]
}

test "a change to a lighter color leaves a longer gap" {
  expect paint([:white, :black, :white]).map(panel => panel.hook) == [1, 5, 17]
}

test "hooks that were empty anyway count toward the gap" {
  var chain = Chain.new()
  expect chain.try_hang(:black)
  for _ in 0..11 { _ = chain.advance() }
  expect not chain.try_hang(:white)
  expect chain.try_hang(:silver)
}

test "a hook holds one panel" {
  var chain = Chain.new()
  expect chain.try_hang(:blue)
  expect not chain.try_hang(:blue)
}

test "panels come off as they were hung" (schedule: List<Color>) {
  finished = paint(schedule)
  expect finished.map(panel => panel.color) == schedule
  expect finished.map(panel => panel.number) == List.filled_by(schedule.size, i => i + 1)
}
