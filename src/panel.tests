const normal = Exposure {
  wash: 120,
  dryer: 150,
  booth: 15,
  flash_off: 180,
  oven: 600,
  heat: 48_000,
}

fn judge(exposure: Exposure, color: Color = :white) -> List<Defect> {
  Panel { number: 1, color, hook: 1, exposure }.defects()
}

test "a panel at the very limits is good" {
  expect judge(Exposure { ..normal, wash: 50, dryer: 80, flash_off: 120, heat: 43_200 }) == []
  expect judge(Exposure { ..normal, wash: 600, booth: 90, flash_off: 900, heat: 62_399 }) == []
}

test "a panel just past a limit is spoiled, for that reason" {
  expect judge(Exposure { ..normal, wash: 49 }) == [:dirty]
  expect judge(Exposure { ..normal, wash: 601 }) == [:etched]
  expect judge(Exposure { ..normal, dryer: 79 }) == [:wet]
  expect judge(Exposure { ..normal, booth: 91 }) == [:runs]
  expect judge(Exposure { ..normal, flash_off: 119 }) == [:blistered]
  expect judge(Exposure { ..normal, flash_off: 901 }) == [:dusty]
  expect judge(Exposure { ..normal, heat: 43_199 }) == [:underbaked]
  expect judge(Exposure { ..normal, heat: 62_400 }) == [:overbaked]
}

test "black stands more heat than white" {
  expect judge(Exposure { ..normal, heat: 95_999 }, :black) == []
  expect judge(Exposure { ..normal, heat: 96_000 }, :black) == [:overbaked]
}

test "every reason is given, in the order of the line" {
  expect judge(Exposure {}) == [:dirty, :wet, :blistered, :underbaked]
}

test "too little of a zone only ruins a panel once it has left that zone" {
  (exposure, last_position) = each(
    (Exposure { ..normal, wash: 49 }, 8),
    (Exposure { ..normal, dryer: 79 }, 18),
    (Exposure { ..normal, flash_off: 119 }, 31),
    (Exposure { ..normal, heat: 43_199 }, 71),
  )
  panel = Panel { number: 1, color: :white, hook: 1, exposure }
  for position in 0..80 {
    expect panel.is_ruined_at(position) == (position > last_position)
  }
}
