// Draws the errors as an SVG picture. It has four panels, which all show the sphere or all show the
// horizon. What differs between those two views is in map/.
import markup
import parallel
import ./layout { Speaker }
import ./map/canvas { View, label, panel_height, panel_width, pixels }
import ./map/horizon_view { HorizonView }
import ./map/sphere_view { SphereView }
import ./mixing { Mix }
import ./scopes { Scope }
import ./sphere { Direction }
import ./survey { Errors }

// In pixels. The picture has a heading, then its captions and its key a line each, then the panels.
const margin = 24
const heading_baseline = 34
const first_caption_baseline = 58
const line_height = 20
const top_without_captions = 50

const heading_font = 22
const caption_font = 14
const title_font = 16
const name_font = 10

// A speaker's name has its baseline this far above the speaker.
const name_rise = 8.0

// The size of a color in a legend.
const swatch_width = 88
const swatch_height = 10

table Panel | title: Str                        | good: F64             | unit: Str {
  overall   | "Where the room works"            | 1.0                   | ""
  direction | "Direction error"                 | survey.good_direction | "°"
  focus     | "Spread beyond the order's ideal" | survey.good_blur      | "°"
  loudness  | "Loudness error"                  | survey.good_loudness  | " dB"
}

// `limit` is a multiple of the error that counts as good.
table Band | limit: F64     | color: Str {
  perfect  | 0.25           | "#e3f1f7"
  fine     | 0.5            | "#bddfec"
  good     | 1.0            | "#8cc3dc"
  fair     | 2.0            | "#fbd36b"
  poor     | 4.0            | "#e8703f"
  lost     | F64.infinity() | "#a8243a"
}

const ignored_color = "#e6e6e6"

pub fn draw(
  mix: Mix,
  speakers: [Speaker],
  spot: Direction,
  scope: Scope,
  captions: [Text],
) -> Text {
  match scope {
    :above(lowest) => draw_in(SphereView { lowest }, mix, speakers, spot, scope, captions)
    :horizon => draw_in(HorizonView {}, mix, speakers, spot, scope, captions)
  }
}

fn draw_in(
  view: any View,
  mix: Mix,
  speakers: [Speaker],
  spot: Direction,
  scope: Scope,
  captions: [Text],
) -> Text {
  cells = measure_cells(view, mix, scope)
  lines = captions + ["● speaker, ○ muted speaker, ◆ best spot for one more{view.note()}"]
  top = top_without_captions + line_height * lines.size
  (width, height) = (2 * (panel_width + margin), top + 2 * panel_height)

  var parts = List<Html>()
  for at, line in lines {
    baseline = first_caption_baseline + line_height * at
    parts.push(label(F64(margin), F64(baseline), "start", caption_font, line))
  }

  for panel in Panel.all {
    (left, down) = (margin + Int(panel) % 2 * panel_width, top + Int(panel) / 2 * panel_height)
    contents = [
      label(canvas.middle_x, canvas.title_baseline, "middle", title_font, panel.title),
      shading(view, panel, cells),
      view.guides(),
      marks(view, speakers, spot, has_names: panel == :overall),
      legend(panel),
    ]

    parts.push("<g transform='translate({left} {down})'>\n{Html.join(contents)}</g>\n")
  }

  picture: Html = """
    <svg xmlns="http://www.w3.org/2000/svg" viewBox="0 0 {width} {height}" font-family="sans-serif">
    <rect width="{width}" height="{height}" fill="#ffffff"/>
    <text x="{margin}" y="{heading_baseline}" font-size="{heading_font}">Errors by direction</text>
    {parts}</svg>

    """

  picture.xml()
}

// The errors in the middle of each cell. Those outside the scope have none.
fn measure_cells(view: any View, mix: Mix, scope: Scope) -> List<Errors?> {
  parallel.map(view.cell_middles(), source => {
    if scope.has(source) { some(survey.errors_at(mix, source, scope)) } else { none }
  })
}

fn Panel.color_of(self, cell: Errors?) -> Str {
  errors = cell else return ignored_color
  size = match self {
    :overall => return verdict_color(errors.verdict())
    :direction => errors.direction
    :focus => errors.blur
    :loudness => errors.loudness.abs()
  }

  // An error that isn't a number is the worst kind.
  band = Band.all.first_where(band => size <= band.limit * @good) else Band.lost
  band.color
}

fn verdict_color(verdict: survey.Verdict) -> Str {
  match verdict {
    :good => Band.fine.color
    :fair => Band.fair.color
    :poor => Band.poor.color
  }
}

// One path for each color. Cells of the same color in a strip are joined, to keep the file small.
fn shading(view: any View, panel: Panel, cells: [Errors?]) -> Html {
  var outlines = Map<Text, Text>(), done = 0
  for strip in cells.chunks(view.cells_per_strip()) {
    colors = strip.map(cell => panel.color_of(cell))
    for run in colors.chunks_by(color => color) {
      outlines.get_or_insert(run[0], "").add(view.outline(done, run.size))
      done += run.size
    }
  }

  Html.join(outlines.map((color, outline) => {
    "<path fill='{color}' shape-rendering='crispEdges' d='{outline}'/>\n"
  }))
}

// Those that play are painted last, so that nothing can hide them.
fn marks(view: any View, speakers: [Speaker], spot: Direction, has_names: Bool) -> Html {
  muted = speakers.filter(speaker => speaker.is_muted).map(speaker => circle(view, speaker))
  playing = speakers.filter(speaker => not speaker.is_muted).map(speaker => circle(view, speaker))
  labels = if has_names { names(view, speakers) } else { [] }
  (x, y) = view.position_of(spot)
  diamond = "M{pixels(x)} {pixels(y - 9.0)}l9 9 -9 9 -9 -9Z"
  "{muted}{labels}<path fill='#6a1fc2' stroke='#ffffff' d='{diamond}'/>\n{playing}"
}

fn circle(view: any View, speaker: Speaker) -> Html {
  (x, y) = view.position_of(speaker.direction)
  (fill, stroke) = if speaker.is_muted { ("#ffffff", "#222222") } else { ("#222222", "#ffffff") }
  "<circle cx='{pixels(x)}' cy='{pixels(y)}' r='4.5' fill='{fill}' stroke='{stroke}'/>\n"
}

// One label for each point that speakers are drawn at.
fn names(view: any View, speakers: [Speaker]) -> List<Html> {
  by_point = speakers.group_by(speaker => canvas.point(view.position_of(speaker.direction)))
  by_point.map((_, here) => {
    words = here.map(speaker => {
      if speaker.is_muted and here.size > 1 { "{speaker.name} (muted)" } else { speaker.name }
    })

    (x, y) = view.position_of(here[0].direction)
    label(x, y - name_rise, "middle", name_font, words.join(", "))
  })
}

fn legend(panel: Panel) -> Html {
  entries = if panel == :overall {
    survey.Verdict.all.map(verdict => (verdict_color(verdict), "{verdict.name}"))
  } else {
    Band.all.map(band => (band.color, band_caption(panel, band)))
  }

  (left, y) = ((panel_width - entries.size * swatch_width) / 2, canvas.legend_top)
  var parts = List<Html>()
  for at, (color, caption) in entries {
    x = left + at * swatch_width
    parts.push(
      "<rect x='{x}' y='{y}' width='{swatch_width}' height='{swatch_height}' fill='{color}'/>\n"
    )
    middle = F64(x + swatch_width / 2)
    parts.push(label(middle, canvas.legend_baseline, "middle", canvas.small_font, caption))
  }

  Html.join(parts)
}

fn band_caption(panel: Panel, band: Band) -> Text {
  if band == :lost { "more" } else { "up to {band.limit * panel.good}{panel.unit}" }
}
