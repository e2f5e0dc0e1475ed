// The whole sphere, as the listener sees it from inside.
import markup
import parallel
import ../scopes { Lowest }
import ../sphere { Direction }
import ./canvas { Side, View, label, middle_x, small_font, small_font_drop, view_height, view_top }

// In degrees.
const cell_size = 2
const columns = 360 / cell_size
const rows = 180 / cell_size

// In pixels, from the sphere's edge to the end of an elevation's label, and to a side's baseline.
const elevation_gap = 12.0
const side_gap = 16.0

pub data SphereView { lowest: Lowest }

// A strip is a row of cells, and the first is at the top left.
pub SphereView is View {
  fn cell_middles(self) -> List<Direction> {
    parallel.filled_by(rows * columns, at => {
      (row, column) = (F64(at / columns) + 0.5, F64(at % columns) + 0.5)
      sphere.direction(180.0 - column * F64(cell_size), 90.0 - row * F64(cell_size))
    })
  }

  fn cells_per_strip(self) -> Size { columns }

  fn outline(self, first: Size, count: Size) -> Text {
    (left, upper) = (180 - first % columns * cell_size, 90 - first / columns * cell_size)
    (right, lower) = (left - count * cell_size, upper - cell_size)
    corners = [(left, upper), (right, upper), (right, lower), (left, lower)]
    "{line_through(corners)}Z"
  }

  fn guides(self) -> Html {
    var lines = "", labels = List<Html>()
    for elevation in -90..=90 by 30 {
      lines.add(line_through([(180, elevation), (-180, elevation)]))
      (x, y) = project(180.0, F64(elevation))
      labels.push(label(x - elevation_gap, y + small_font_drop, "end", small_font, "{elevation}°"))
    }

    for azimuth in -180..=180 by 45 {
      lines.add(line_through(List.filled_by(37, step => (azimuth, step * 5 - 90))))
    }

    // From left to right. Straight behind is on both edges.
    for side in [Side.back, :left, :front, :right] { labels.push(side_label(side, side.azimuth)) }
    labels.push(side_label(:back, -180))
    "{canvas.faint_lines(lines)}{labels}"
  }

  fn position_of(self, toward: Direction) -> (F64, F64) {
    project(sphere.azimuth(toward), sphere.elevation(toward))
  }

  fn note(self) -> Text {
    if @lowest == -90 { "" } else { ". Directions below {@lowest}° are ignored, and gray." }
  }
}

fn side_label(side: Side, azimuth: Int) -> Html {
  (x, y) = project(F64(azimuth), -90.0)
  label(x, y + side_gap, "middle", small_font, side.caption())
}

// Path data for a line through points, each an azimuth and an elevation.
fn line_through(points: [(Int, Int)]) -> Text {
  coordinates =
    points.map(((azimuth, elevation)) => { canvas.point(project(F64(azimuth), F64(elevation))) })

  "M{coordinates.join(" ")}"
}

// Kavrayskiy's seventh projection, into a panel. It keeps each elevation on a straight line.
fn project(azimuth: F64, elevation: F64) -> (F64, F64) {
  height = elevation / 180.0
  across = -1.5 * azimuth / 180.0 * (1.0 / 3.0 - height * height).sqrt()
  (middle_x + across * view_height, view_top + (0.5 - height) * view_height)
}
