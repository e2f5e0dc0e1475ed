// Reads colors back from a drawn map, without any of the code that drew it.

// A strip of one color, as it's measured halfway between its top and its bottom.
data Strip { color: Text, left: F64, right: F64, top: F64, bottom: F64 }

pub type Panel { strips: List<Strip> }

pub fn panels(svg: Str) -> List<Panel> {
  svg.split_text("<g ").list()[1..].map(group => {
    Panel { strips: group.lines().filter(line => line.contains("crispEdges")).flat_map(strips_of) }
  })
}

fn strips_of(path: Str) -> List<Strip> {
  quoted = path.split('\'').list()
  quoted[5].split('Z').filter(outline => not outline.is_empty()).map(outline => {
    n = outline.trim_prefix("M").words().map(word => word.to_float() else panic("it's a number"))
    Strip {
      color: quoted[1],
      left: (n[0] + n[6]) / 2.0,
      right: (n[2] + n[4]) / 2.0,
      top: n[1],
      bottom: n[5],
    }
  })
}

// The map is 320 pixels high, with the front at (320, 200), and the listener's left on the left.
pub fn Panel.color_at(self, azimuth: Int, elevation: Int) -> Text {
  up = F64(elevation) / 180.0
  x = 320.0 - 480.0 * F64(azimuth) / 180.0 * (1.0 / 3.0 - up * up).sqrt()
  y = 200.0 - 320.0 * up
  found = @strips.filter(strip => strip.left < x < strip.right and strip.top < y < strip.bottom)
  found.map(strip => strip.color).join(" and ")
}
