// Where things go in a panel of the map, and what both of its views draw with.
import markup
import ../sphere { Direction }

// In pixels, from a panel's top left. From the top down, it has a title, a view and a legend.
pub const panel_width = 640
pub const panel_height = 430
pub const middle_x = F64(panel_width) / 2.0
pub const title_baseline = 24.0
pub const view_top = 40.0
pub const view_height = 320.0
pub const legend_top = 388
pub const legend_baseline = 412.0

// The font of the small labels, and how far their baseline is below their middle.
pub const small_font = 11
pub const small_font_drop = 4.0

// A way to lay directions out in a panel. It's divided into cells, and they're listed in strips.
// Cells that follow each other in a strip can be drawn as one shape.
pub trait View {
  cell_middles(self) -> List<Direction>
  cells_per_strip(self) -> Size

  // Path data for `count` cells of one strip.
  outline(self, first: Size, count: Size) -> Text

  // The lines and labels that say which direction is where.
  guides(self) -> Html

  position_of(self, toward: Direction) -> (F64, F64)

  // What the map's key adds about this view.
  note(self) -> Text
}

pub table Side | azimuth: Int {
  front        | 0
  left         | 90
  back         | 180
  right        | -90
}

pub fn Side.caption(self) -> Text { "{@name} {@azimuth}°" }

pub fn faint_lines(path_data: Str) -> Html {
  "<path fill='none' stroke='#000000' stroke-opacity='0.2' d='{path_data}'/>\n"
}

pub fn label(x: F64, y: F64, anchor: Str, size: Int, words: Str) -> Html {
  "<text x='{pixels(x)}' y='{pixels(y)}' text-anchor='{anchor}' font-size='{size}'>{words}</text>\n"
}

// Path data for one point.
pub fn point(position: (F64, F64)) -> Text { "{pixels(position.0)} {pixels(position.1)}" }

pub fn pixels(length: F64) -> Text { length.to_fixed(1) }
