// Words the replies. Each function returns whole lines, with their newlines.
import ./colors { Color, cleaning_hooks }

pub fn palette() -> Text {
  listing(Color.all.map(from => {
    gaps = Color.all.map(to => "to_{to.name}={cleaning_hooks(from, to)}").join(" ")
    "color={from.name} overbaked_at={from.overbaked_at} {gaps}"
  }))
}

fn listing(rows: [Text]) -> Text {
  var text = "OK lines={rows.size}\n"
  for row in rows { text.add("{row}\n") }
  text
}
