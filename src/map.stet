// Draws the errors as an SVG picture: four maps of the sphere, as the listener sees it from inside,
// or four of the horizon, as it's seen from above.
import markup
import parallel
import ./layout { Speaker }
import ./mixing { Mix }
import ./scopes { Lowest, Scope }
import ./sphere { Direction, Place }
import ./survey { Errors }

// In degrees.
const cell_size = 2
const columns = 360 / cell_size
const rows = 180 / cell_size

// The horizon is a ring of these many cells, in quarters so that no arc is a whole circle.
const cells_per_quarter = 900
const ring_cells = 4 * cells_per_quarter

// In pixels. A panel is one map, with its title and legend.
const map_height = 320.0
const panel_width = 640
const panel_height = 430
const margin = 24
const line_height = 20
const speaker_radius = 110.0
const inner_radius = 128.0
const outer_radius = 152.0

table Panel | title: Str                        | good: F64             | unit: Str {
  overall   | "Where the room works"            | 1.0                   | ""
  direction | "Direction error"                 | survey.good_direction | "°"
  focus     | "Spread beyond the order's ideal" | survey.good_blur      | "°"
  loudness  | "Loudness error"                  | survey.good_loudness  | " dB"
}

// `limit` is a multiple of the error that counts as good.
table Band | limit: F64     | color: Str {
  perfect  | 0.25           | "#e3f1f7"
  fine     | 0.5            | "#bddfec"
  good     | 1.0            | "#8cc3dc"
  fair     | 2.0            | "#fbd36b"
  poor     | 4.0            | "#e8703f"
  lost     | F64.infinity() | "#a8243a"
}

const ignored_color = "#e6e6e6"

pub fn draw(
  mix: Mix,
  speakers: [Speaker],
  spot: Direction,
  scope: Scope,
  captions: [Text],
) -> Text {
  cells = match scope {
    :above(lowest) => measure_cells(mix, lowest)
    :horizon => measure_ring(mix)
  }

  top = 50 + line_height * (captions.size + 1)
  (width, height) = (2 * (panel_width + margin), top + 2 * panel_height)

  var key = "● speaker, ○ muted speaker, ◆ best spot for one more"
  match scope {
    :above(-90) => {}
    :above(lowest) => key.add(". Directions below {lowest}° are ignored, and gray.")
    :horizon =>
      key.add(". The horizon is seen from above, so high and low speakers are farther in.")
  }

  var parts = List<Html>()
  for at, caption in captions + [key] {
    parts.push(label(F64(margin), F64(58 + line_height * at), "start", 14, caption))
  }

  for panel in Panel.all {
    (left, down) = (margin + Int(panel) % 2 * panel_width, top + Int(panel) / 2 * panel_height)
    contents = [
      label(F64(panel_width) / 2.0, 24.0, "middle", 16, panel.title),
      if scope is :horizon { ring_shading(panel, cells) } else { shading(panel, cells) },
      if scope is :horizon { compass() } else { graticule() },
      marks(speakers, spot, scope, has_names: panel == :overall),
      legend(panel),
    ]

    parts.push("<g transform='translate({left} {down})'>\n{Html.join(contents)}</g>\n")
  }

  picture: Html = """
    <svg xmlns="http://www.w3.org/2000/svg" viewBox="0 0 {width} {height}" font-family="sans-serif">
    <rect width="{width}" height="{height}" fill="#ffffff"/>
    <text x="{margin}" y="34" font-size="22">Errors by direction</text>
    {parts}</svg>

    """

  picture.xml()
}

// The errors in the middle of each cell, in rows from the top left. Those out of reach have none.
fn measure_cells(mix: Mix, lowest: Lowest) -> List<Errors?> {
  parallel.filled_by(rows * columns, at => {
    (row, column) = (F64(at / columns) + 0.5, F64(at % columns) + 0.5)
    source = sphere.direction(180.0 - column * F64(cell_size), 90.0 - row * F64(cell_size))
    if Scope.above(lowest).has(source) {
      survey.errors_at(mix, source, :above(lowest))
    } else {
      none
    }
  })
}

// The errors in the middle of each cell, from the front around to the left.
fn measure_ring(mix: Mix) -> List<Errors?> {
  parallel.map(sphere.horizon(ring_cells), patch => {
    some(survey.errors_at(mix, patch.direction, :horizon))
  })
}

fn Panel.color_of(self, cell: Errors?) -> Str {
  errors = cell else return ignored_color
  size = match self {
    :overall => return verdict_color(errors.verdict())
    :direction => errors.direction
    :focus => errors.blur
    :loudness => errors.loudness.abs()
  }

  // An error that isn't a number is the worst kind.
  band = Band.all.first_where(band => size <= band.limit * @good) else Band.lost
  band.color
}

fn verdict_color(verdict: survey.Verdict) -> Str {
  match verdict {
    :good => Band.fine.color
    :fair => Band.fair.color
    :poor => Band.poor.color
  }
}

// One path for each color. Cells of the same color in a row are joined, to keep the file small.
fn shading(panel: Panel, cells: [Errors?]) -> Html {
  var outlines = Map<Text, Text>()
  for row in 0..rows {
    colors = cells.chunk(row, columns).map(cell => panel.color_of(cell))
    (upper, lower) = (90 - row * cell_size, 90 - (row + 1) * cell_size)
    var left = 180
    for run in colors.chunks_by(color => color) {
      right = left - run.size * cell_size
      corners = [(left, upper), (right, upper), (right, lower), (left, lower)]
      outlines.get_or_insert(run[0], "").add("{line_through(corners)}Z")
      left = right
    }
  }

  filled(outlines)
}

fn ring_shading(panel: Panel, cells: [Errors?]) -> Html {
  var outlines = Map<Text, Text>(), done = 0
  for quarter in cells.chunks(cells_per_quarter) {
    colors = quarter.map(cell => panel.color_of(cell))
    for run in colors.chunks_by(color => color) {
      (first, last) = (F64(done) / F64(ring_cells), F64(done + run.size) / F64(ring_cells))
      outlines.get_or_insert(run[0], "").add(sector(360.0 * first, 360.0 * last))
      done += run.size
    }
  }

  filled(outlines)
}

// Path data for the part of the ring between two azimuths.
fn sector(first: F64, last: F64) -> Text {
  outer = "A{outer_radius} {outer_radius} 0 0 0 {on_circle(last, outer_radius)}"
  inner = "A{inner_radius} {inner_radius} 0 0 1 {on_circle(first, inner_radius)}"
  "M{on_circle(first, outer_radius)} {outer} L{on_circle(last, inner_radius)} {inner}Z"
}

fn filled(outlines: Map<Text, Text>) -> Html {
  Html.join(outlines.map((color, outline) => {
    "<path fill='{color}' shape-rendering='crispEdges' d='{outline}'/>\n"
  }))
}

fn graticule() -> Html {
  var lines = "", labels = List<Html>()
  for elevation in -90..=90 by 30 {
    lines.add(line_through([(180, elevation), (-180, elevation)]))
    (x, y) = project(180.0, F64(elevation))
    labels.push(label(x - 12.0, y + 4.0, "end", 11, "{elevation}°"))
  }

  for azimuth in -180..=180 by 45 {
    lines.add(line_through(List.filled_by(37, step => (azimuth, step * 5 - 90))))
  }

  for (azimuth, side) in [
    (180, "back"),
    (90, "left"),
    (0, "front"),
    (-90, "right"),
    (-180, "back"),
  ] {
    (x, y) = project(F64(azimuth), -90.0)
    named = Place.nearest(sphere.direction(F64(azimuth), 0.0)).azimuth
    labels.push(label(x, y + 16.0, "middle", 11, "{side} {named}°"))
  }

  "<path fill='none' stroke='#000000' stroke-opacity='0.2' d='{lines}'/>\n{labels}"
}

fn compass() -> Html {
  var lines = "", labels = List<Html>()
  for azimuth in 0..360 by 45 {
    lines.add("M{on_circle(0.0, 0.0)} {on_circle(F64(azimuth), outer_radius)}")
  }

  for (azimuth, side, anchor) in [
    (0, "front", "middle"),
    (90, "left", "end"),
    (180, "back", "middle"),
    (-90, "right", "start"),
  ] {
    (x, y) = from_above(sphere.direction(F64(azimuth), 0.0), outer_radius + 10.0)
    labels.push(label(x, y + 4.0, anchor, 11, "{side} {azimuth}°"))
  }

  "<path fill='none' stroke='#000000' stroke-opacity='0.2' d='{lines}'/>\n{labels}"
}

// Those that play are painted last, so that nothing can hide them.
fn marks(speakers: [Speaker], spot: Direction, scope: Scope, has_names: Bool) -> Html {
  muted = speakers.filter(speaker => speaker.is_muted).map(speaker => circle(speaker, scope))
  playing = speakers.filter(speaker => not speaker.is_muted).map(speaker => circle(speaker, scope))
  labels = if has_names { names(speakers, scope) } else { [] }
  (x, y) = position_of(spot, scope)
  diamond = "M{pixels(x)} {pixels(y - 9.0)}l9 9 -9 9 -9 -9Z"
  "{muted}{labels}<path fill='#6a1fc2' stroke='#ffffff' d='{diamond}'/>\n{playing}"
}

fn circle(speaker: Speaker, scope: Scope) -> Html {
  (x, y) = position_of(speaker.direction, scope)
  (fill, stroke) = if speaker.is_muted { ("#ffffff", "#222222") } else { ("#222222", "#ffffff") }
  "<circle cx='{pixels(x)}' cy='{pixels(y)}' r='4.5' fill='{fill}' stroke='{stroke}'/>\n"
}

// One label for each point that speakers are drawn at.
fn names(speakers: [Speaker], scope: Scope) -> List<Html> {
  by_point = speakers.group_by(speaker => {
    (x, y) = position_of(speaker.direction, scope)
    (pixels(x), pixels(y))
  })

  by_point.map((_, here) => {
    words = here.map(speaker => {
      if speaker.is_muted and here.size > 1 { "{speaker.name} (muted)" } else { speaker.name }
    })

    (x, y) = position_of(here[0].direction, scope)
    label(x, y - 8.0, "middle", 10, words.join(", "))
  })
}

fn legend(panel: Panel) -> Html {
  entries = if panel == :overall {
    survey.Verdict.all.map(verdict => (verdict_color(verdict), "{verdict.name}"))
  } else {
    Band.all.map(band => (band.color, band_caption(panel, band)))
  }

  var parts = List<Html>()
  for at, (color, caption) in entries {
    x = panel_width / 2 + (2 * at - entries.size) * 44
    parts.push("<rect x='{x}' y='388' width='88' height='10' fill='{color}'/>\n")
    parts.push(label(F64(x + 44), 412.0, "middle", 11, caption))
  }

  Html.join(parts)
}

fn band_caption(panel: Panel, band: Band) -> Text {
  if band == :lost { "more" } else { "up to {band.limit * panel.good}{panel.unit}" }
}

fn label(x: F64, y: F64, anchor: Str, size: Int, words: Str) -> Html {
  "<text x='{pixels(x)}' y='{pixels(y)}' text-anchor='{anchor}' font-size='{size}'>{words}</text>\n"
}

// Path data for a line through points, each an azimuth and an elevation.
fn line_through(points: [(Int, Int)]) -> Text {
  coordinates = points.map(((azimuth, elevation)) => {
    (x, y) = project(F64(azimuth), F64(elevation))
    "{pixels(x)} {pixels(y)}"
  })

  "M{coordinates.join(" ")}"
}

fn position_of(toward: Direction, scope: Scope) -> (F64, F64) {
  match scope {
    :above(_) => project(sphere.azimuth(toward), sphere.elevation(toward))
    :horizon => from_above(toward, speaker_radius)
  }
}

// Into a panel in which the horizon has this radius. The front is at the top.
fn from_above(toward: Direction, radius: F64) -> (F64, F64) {
  (F64(panel_width) / 2.0 - radius * toward.y, 206.0 - radius * toward.x)
}

// Path data for one point.
fn on_circle(azimuth: F64, radius: F64) -> Text {
  (x, y) = from_above(sphere.direction(azimuth, 0.0), radius)
  "{pixels(x)} {pixels(y)}"
}

// Kavrayskiy's seventh projection, into a panel. It keeps each elevation on a straight line.
fn project(azimuth: F64, elevation: F64) -> (F64, F64) {
  height = elevation / 180.0
  across = -1.5 * azimuth / 180.0 * (1.0 / 3.0 - height * height).sqrt()
  (F64(panel_width) / 2.0 + across * map_height, 40.0 + (0.5 - height) * map_height)
}

fn pixels(length: F64) -> Text { length.to_fixed(1) }
