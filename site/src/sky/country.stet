// The kinds of country that the flock crosses, from the tundra to the southern marshes.
import ./paint { mixed }

pub data Color { red: F64, green: F64, blue: F64 }

// `autumn` is the share of the woods that has turned. The others are shares of the ground.
pub data Country { ground: Color, snow: F64, ponds: F64, woods: F64, autumn: F64, fields: F64 }

table Region | ground: Color            | snow: F64 | ponds: F64 | woods: F64 | autumn: F64 | fields: F64 {
  tundra     | rgb(140.0, 178.0, 168.0) | 0.55      | 0.35       | 0.4        | 0.0         | 0.0
  taiga      | rgb(128.0, 174.0, 134.0) | 0.0       | 0.3        | 0.85       | 0.1         | 0.0
  woodland   | rgb(172.0, 186.0, 116.0) | 0.0       | 0.12       | 0.75       | 0.85        | 0.0
  farmland   | rgb(170.0, 190.0, 116.0) | 0.0       | 0.0        | 0.22       | 0.3         | 1.0
  marsh      | rgb(140.0, 194.0, 128.0) | 0.0       | 0.55       | 0.5        | 0.0         | 0.0
}

pub fn rgb(red: F64, green: F64, blue: F64) -> Color { Color { red, green, blue } }

// `progress` goes from 0 to 1, and each region blends into the next.
pub fn country_at(progress: F64) -> Country {
  position = progress * F64(Region.all.size - 1)
  index = position.floor().to_int_clamped(0, Region.all.size - 2)
  (north, south, share) = (Region.all[index], Region.all[index + 1], position - F64(index))
  Country {
    ground: north.ground.mixed_with(south.ground, share),
    snow: mixed(north.snow, south.snow, share),
    ponds: mixed(north.ponds, south.ponds, share),
    woods: mixed(north.woods, south.woods, share),
    autumn: mixed(north.autumn, south.autumn, share),
    fields: mixed(north.fields, south.fields, share),
  }
}

pub fn Color.mixed_with(self, other: Color, share: F64) -> Color {
  rgb(
    mixed(@red, other.red, share),
    mixed(@green, other.green, share),
    mixed(@blue, other.blue, share),
  )
}

// The color for a pen, made lighter or darker by `light`.
pub fn Color.css(self, light: F64 = 0.0, opacity: F64 = 1.0) -> Text {
  "rgb({(@red + light).round()} {(@green + light).round()} {(@blue + light).round()} / {opacity})"
}
