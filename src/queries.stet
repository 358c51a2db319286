// The requests that only read a plant. Each returns its reply.
import ./colors { Color, cleaning_hooks }
import ./plant { Plant }
import ./protocol { Query }

pub fn answer(plant: Plant, query: Query) -> Text {
  match query {
    :colors => palette()
    :status => status(plant)
  }
}

fn status(plant: Plant) -> Text {
  line = plant.line
  fields = [
    "time={line.clock} speed={line.speed} booth={line.chain.booth.color?.name else "clean"}",
    "waiting={line.waiting.size} hanging={line.chain.panels.size} gap_hooks={line.gap_hooks}",
  ]
  "OK {fields.join(" ")}\n"
}

fn palette() -> Text {
  listing(Color.all.map(from => {
    gaps = Color.all.map(to => "to_{to.name}={cleaning_hooks(from, to)}").join(" ")
    "color={from.name} overbaked_at={from.overbaked_at} {gaps}"
  }))
}

fn listing(rows: [Text]) -> Text {
  var text = "OK lines={rows.size}\n"
  for row in rows { text.add("{row}\n") }
  text
}
