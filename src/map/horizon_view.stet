// The horizon, as a ring that's seen from above with the front at the top.
import markup
import ../sphere { Direction }
import ./canvas { Side, View, label, middle_x, small_font, small_font_drop, view_top }

const cells_per_quarter = 900
const ring_cells = 4 * cells_per_quarter

// In pixels from the ring's middle, which is just low enough for the front's label to fit above it.
const speaker_radius = 110.0
const inner_radius = 128.0
const outer_radius = 152.0
const label_radius = 162.0
const middle_y = view_top + small_font_drop + label_radius

pub data HorizonView {}

// The cells go from the front around to the left. A strip is a quarter of them, so that no arc is a
// whole circle.
pub HorizonView is View {
  fn cell_middles(self) -> List<Direction> {
    sphere.horizon(ring_cells).map(patch => patch.direction)
  }

  fn cells_per_strip(self) -> Size { cells_per_quarter }

  fn outline(self, first: Size, count: Size) -> Text {
    (start, end) = (azimuth_before(first), azimuth_before(first + count))
    outer = "A{outer_radius} {outer_radius} 0 0 0 {on_circle(end, outer_radius)}"
    inner = "A{inner_radius} {inner_radius} 0 0 1 {on_circle(start, inner_radius)}"
    "M{on_circle(start, outer_radius)} {outer} L{on_circle(end, inner_radius)} {inner}Z"
  }

  fn guides(self) -> Html {
    var lines = ""
    for azimuth in 0..360 by 45 {
      lines.add("M{on_circle(0.0, 0.0)} {on_circle(F64(azimuth), outer_radius)}")
    }

    "{canvas.faint_lines(lines)}{Side.all.map(side => side_label(side))}"
  }

  fn position_of(self, toward: Direction) -> (F64, F64) { from_above(toward, speaker_radius) }

  fn note(self) -> Text {
    ". The horizon is seen from above, so high and low speakers are farther in."
  }
}

fn azimuth_before(cell: Int) -> F64 { 360.0 * (F64(cell) / F64(ring_cells)) }

fn side_label(side: Side) -> Html {
  (x, y) = from_above(sphere.direction(F64(side.azimuth), 0.0), label_radius)
  label(x, y + small_font_drop, anchor_of(side), small_font, side.caption())
}

// A label runs away from the ring.
table anchor_of(side: Side) -> Str {
  :front or :back => "middle"
  :left           => "end"
  :right          => "start"
}

// Path data for one point.
fn on_circle(azimuth: F64, radius: F64) -> Text {
  canvas.point(from_above(sphere.direction(azimuth, 0.0), radius))
}

// Into a panel in which the horizon has this radius.
fn from_above(toward: Direction, radius: F64) -> (F64, F64) {
  (middle_x - radius * toward.y, middle_y - radius * toward.x)
}
