// Reads colors and marks back from a drawn map, without any of the code that drew it.

// A strip of one color, as it's measured halfway between its top and its bottom.
data Strip { color: Text, left: F64, right: F64, top: F64, bottom: F64 }

// A part of the horizon's ring, which runs leftward from one azimuth to the other.
data Sector { color: Text, first: F64, last: F64 }

// The middle of a speaker's circle, or of the spot's diamond.
pub data Mark { color: Text, x: F64, y: F64 }

// A speaker's label, and the middle of the mark that it stands over.
pub data Name { words: Text, x: F64, y: F64 }

// A circle or a diamond.
data Shape { middle: Mark, is_round: Bool }

// An entry of the legend is a color and its caption. `shapes` are in the order they're painted in.
pub type Panel {
  pub title: Text,
  pub legend: List<Text>,
  strips: List<Strip>,
  sectors: List<Sector>,
  shapes: List<Shape>,
  pub names: List<Name>,
  pub speakers: List<Mark>,
  pub spot: Mark,
}

pub fn panels(svg: Str) -> List<Panel> {
  svg.split_text("<g ").list()[1..].map(group => {
    lines = group.lines()
    var legend = List<Text>()
    for at, line in lines {
      if line.starts_with("<rect") {
        legend.push("{line.split('\'').list()[9]} {words_of(lines[at + 1])}")
      }
    }

    shaded = lines.filter(line => line.contains("crispEdges"))
    Panel {
      title: words_of(lines[1]),
      legend,
      strips: shaded.filter(line => not line.contains(" A")).flat_map(strips_of),
      sectors: shaded.filter(line => line.contains(" A")).flat_map(sectors_of),
      shapes: lines.filter_map(shape_of),
      names: lines.filter(line => line.contains("font-size='10'")).map(line => name_of(line)),
      speakers: lines.filter(line => line.starts_with("<circle")).map(line => circle_of(line)),
      spot: diamond_of(
        lines.first_where(line => line.contains("l9 9")) else panic("there's a spot")
      ),
    }
  })
}

fn number(word: Str) -> F64 { word.to_float() else panic("it's a number") }

fn words_of(label: Str) -> Str { (label.cut('>').1 else "").trim_suffix("</text>") }

fn circle_of(circle: Str) -> Mark {
  quoted = circle.split('\'').list()
  Mark { color: quoted[7], x: number(quoted[1]), y: number(quoted[3]) }
}

// Its path starts at its top corner.
fn diamond_of(path: Str) -> Mark {
  quoted = path.split('\'').list()
  corner = quoted[5].trim_prefix("M").cut('l').0.words().map(word => number(word))
  Mark { color: quoted[1], x: corner[0], y: corner[1] + 9.0 }
}

fn shape_of(line: Str) -> Shape? {
  if line.starts_with("<circle") { return Shape { middle: circle_of(line), is_round: true } }
  if line.contains("l9 9") { Shape { middle: diamond_of(line), is_round: false } } else { none }
}

// Its outline counts too.
fn Shape.covers(self, x: F64, y: F64) -> Bool {
  (across, down) = ((x - @middle.x).abs(), (y - @middle.y).abs())
  if @is_round { across * across + down * down <= 25.0 } else { across + down <= 9.8 }
}

// Whether the whole of a circle at `mark` is seen in the color of a speaker that plays.
pub fn Panel.shows_playing(self, mark: Mark) -> Bool {
  [(0.0, 0.0), (4.0, 0.0), (-4.0, 0.0), (0.0, 4.0), (0.0, -4.0)].all(((across, down)) => {
    top = @shapes.last_where(shape => shape.covers(mark.x + across, mark.y + down))
    top is some(shape) and shape.middle.color == "#222222"
  })
}

fn name_of(label: Str) -> Name {
  quoted = label.split('\'').list()
  Name { words: words_of(label), x: number(quoted[1]), y: number(quoted[3]) + 8.0 }
}

fn strips_of(path: Str) -> List<Strip> {
  quoted = path.split('\'').list()
  quoted[5].split('Z').filter(outline => not outline.is_empty()).map(outline => {
    n = outline.trim_prefix("M").words().map(word => number(word))
    Strip {
      color: quoted[1],
      left: (n[0] + n[6]) / 2.0,
      right: (n[2] + n[4]) / 2.0,
      top: n[1],
      bottom: n[5],
    }
  })
}

// The map is 320 pixels high, with the front at (320, 200), and the listener's left on the left.
fn pixel_at(azimuth: F64, elevation: F64) -> (F64, F64) {
  up = elevation / 180.0
  (320.0 - 480.0 * azimuth / 180.0 * (1.0 / 3.0 - up * up).sqrt(), 200.0 - 320.0 * up)
}

// A turn more or less is the same direction, so straight behind is on either edge.
pub fn Mark.is_at(self, azimuth: F64, elevation: F64) -> Bool {
  [azimuth - 360.0, azimuth, azimuth + 360.0].any(around => {
    (x, y) = pixel_at(around, elevation)
    around.abs() <= 180.0 and @x.is_near(x, 0.051) and @y.is_near(y, 0.051)
  })
}

pub fn Panel.color_at(self, azimuth: Int, elevation: Int) -> Text {
  (x, y) = pixel_at(F64(azimuth), F64(elevation))
  found = @strips.filter(strip => strip.left < x < strip.right and strip.top < y < strip.bottom)
  found.map(strip => strip.color).join(" and ")
}

// The horizon's middle is at (320, 206), with the front at the top and the left on the left.
fn azimuth_at(x: Str, y: Str) -> F64 { (320.0 - number(x)).atan2(206.0 - number(y)).to_degrees() }

// Each is a short arc that turns left along the outside, and one that comes back along the inside.
fn sectors_of(path: Str) -> List<Sector> {
  quoted = path.split('\'').list()
  quoted[5].split('Z').filter(outline => not outline.is_empty()).map(outline => {
    n = outline.trim_prefix("M").words().list()
    expect n[2..7].join(" ") == "A152 152 0 0 0" and n[11..16].join(" ") == "A128 128 0 0 1"
    (first, last) = (azimuth_at(n[0], n[1]), azimuth_at(n[7], n[8]))
    expect turn(azimuth_at(n[9].trim_prefix("L"), n[10]), last + 0.1) < 0.2
    expect turn(azimuth_at(n[16], n[17]), first + 0.1) < 0.2
    Sector { color: quoted[1], first, last }
  })
}

// How far it is leftward from one azimuth to another.
fn turn(from: F64, to: F64) -> F64 { (to - from + 720.0) % 360.0 }

pub fn Panel.color_on_horizon(self, azimuth: F64) -> Text {
  found = @sectors.filter(sector => turn(sector.first, azimuth) < turn(sector.first, sector.last))
  found.map(sector => sector.color).join(" and ")
}

// Those at ear height are 110 pixels from the middle.
pub fn Mark.is_seen_from_above_at(self, azimuth: F64, elevation: F64) -> Bool {
  (radius, angle) = (110.0 * elevation.to_radians().cos(), azimuth.to_radians())
  @x.is_near(320.0 - radius * angle.sin(), 0.051)
    and @y.is_near(206.0 - radius * angle.cos(), 0.051)
}
