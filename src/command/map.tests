// The colors, marks and labels of map.svg.
import csv
import server/scenarios { read_file, run_command }
import ../main { with_layout }
import ../textbook
import ./reports { report_of }
import ./results { as_written, map_panels, number }
import ./rooms { dome, flat_room, one_sided, open_at_the_back, polar }

// The legend's color for an error, where `good` is the top of its third band.
fn legend_color(size: F64, good: F64) -> Str {
  palette: List<Str> = ["#e3f1f7", "#bddfec", "#8cc3dc", "#fbd36b", "#e8703f", "#a8243a"]
  palette[[0.25, 0.5, 1.0, 2.0, 4.0].count(limit => size > limit * good)]
}

test "the map's colors are those of the written matrix" with scenarios {
  with_layout(one_sided(), () => {
    expect run_command("room.csv -o out --lowest -60").exit_code == 0
    panels = map_panels()
    speakers = as_written(one_sided())
    for azimuth in -171..180 by 38 {
      expect panels.all(panel => panel.color_at(azimuth, -71) == "#e6e6e6")
      for elevation in -59..90 by 18 {
        errors = textbook.listen(speakers, F64(azimuth), F64(elevation))
        (blur, loudness) = (errors.spread - 54.7356, errors.loudness.abs())
        worst = max(max(errors.direction, blur) / 10.0, loudness)
        expect panels.map(panel => panel.color_at(azimuth, elevation)) == [
          if worst <= 1.0 { "#bddfec" } else if worst <= 2.0 { "#fbd36b" } else { "#e8703f" },
          legend_color(errors.direction, 10.0),
          legend_color(blur, 10.0),
          legend_color(loudness, 1.0),
        ]
      }
    }
  })
}

test "the map marks the speakers and the spot that's printed, and has the same headings"
    with scenarios {
  (layout_text, lowest) = each((one_sided(), -90), (dome(), -20))
  with_layout(layout_text, () => {
    printed = report_of("room.csv -o out --lowest={lowest}")
    svg = read_file("out/map.svg") else ""
    for line in [printed.speakers_line, printed.order_line, printed.spot.line] {
      expect svg.contains(">{line}</text>")
    }

    panels = map_panels()
    expect panels.size == 4
    given = csv.rows(layout_text, ',')[1..]
    for panel in panels {
      expect panel.spot.is_at(printed.spot.azimuth, printed.spot.elevation)
      expect panel.speakers.size == given.size
      for row in given {
        marks = panel.speakers.filter(mark => mark.is_at(number(row[1]), number(row[2])))
        expect marks.size == 1
        expect marks[0].color == if row[4] == "yes" { "#ffffff" } else { "#222222" }
      }
    }
  })
}

test "the horizon's map has the colors of the written matrix, the speakers and the spot"
    with scenarios {
  with_layout(open_at_the_back(), () => {
    printed = report_of("room.csv -o out --horizon")
    panels = map_panels()
    speakers = as_written(open_at_the_back())
    for azimuth in -179..180 by 2 {
      // A border is drawn to about a tenth of a degree.
      expect [-0.1, 0.0, 0.1].any(beside => {
        errors = textbook.listen(speakers, F64(azimuth) + beside, 0.0, drops_height: true)
        worst = textbook.severity_on_horizon(errors, speakers)
        panels.map(panel => panel.color_on_horizon(F64(azimuth))) == [
          if worst <= 1.0 { "#bddfec" } else if worst <= 2.0 { "#fbd36b" } else { "#e8703f" },
          legend_color(errors.direction, 10.0),
          legend_color(errors.spread - 22.5, 10.0),
          legend_color(errors.loudness.abs(), 1.0),
        ]
      })
    }

    for panel in panels {
      expect panel.spot.is_seen_from_above_at(printed.spot.azimuth, 0.0)
      expect panel.speakers.size == 8
      for row in csv.rows(open_at_the_back(), ',')[1..] {
        marks =
          panel.speakers.filter(mark => mark.is_seen_from_above_at(number(row[1]), number(row[2])))
        expect marks.size == 1
        expect marks[0].color == if row[4] == "yes" { "#ffffff" } else { "#222222" }
      }
    }
  })
}

test "speakers that play show over the muted ones at their points, and share their labels"
    with scenarios {
  cube = """
    name,x,y,z,muted
    FL up,2,2,1,no
    FR up,2,-2,1,no
    BL up,-2,2,1,no
    BR up,-2,-2,1,no
    FL down,2,2,-1,yes
    FR down,2,-2,-1,yes
    BL down,-2,2,-1,yes
    BR down,-2,-2,-1,yes
    """

  (layout_text, option, playing, labels): (Text, Str, Int, List<Text>) = each(
    (cube, "--horizon", 4, ["FL", "FR", "BL", "BR"].map(at => "{at} up, {at} down (muted)")),
    (polar(["L,30,0,3,no", "old L,30,0,3,yes"]), "", 1, ["L, old L (muted)"]),
  )

  with_layout(layout_text, () => {
    expect run_command("room.csv -o out {option}".trim()).exit_code == 0
    panels = map_panels()
    for panel in panels {
      expect panel.speakers.count(mark => mark.color == "#222222") == playing
      expect panel.speakers.all(mark => panel.shows_playing(mark))
    }

    expect panels[0].names.map(name => name.words) == labels
  })
}

test "the spot may be in a playing speaker's direction, and doesn't hide it" with scenarios {
  with_layout(flat_room([0, 90, 180, -90]), () => {
    printed = report_of("room.csv -o out --horizon --order 1")
    expect printed.spot.line == "Best spot for one more speaker: azimuth 90°, elevation 0°"
    for panel in map_panels() { expect panel.shows_playing(panel.spot) }
  })
}
