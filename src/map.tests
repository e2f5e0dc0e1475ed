import random
import ./fit
import ./pictures
import ./rigs

fn drawn(layout_text: Str) -> Text {
  speakers = layout.parse(layout_text).speakers
  mix = fit.best_mix([speakers[0].direction], 0, :above(-90))
  draw(mix, speakers, sphere.direction(0.0, 90.0), :above(-90), ["Order: 0"])
}

test "speakers and the spot are marked where they are" {
  svg = drawn("name,x,y,z,muted\nleft,0,1,0,no\nright,0,-1,0,yes")
  expect svg.count("<circle cx='181.4' cy='200.0' r='4.5' fill='#222222'") == 4
  expect svg.count("<circle cx='458.6' cy='200.0' r='4.5' fill='#ffffff'") == 4
  expect svg.count("d='M320.0 31.0l9 9 -9 9 -9 -9Z'") == 4
  expect svg.contains(">Order: 0</text>")
}

test "a speaker's name can't break the picture" {
  expect drawn("name,x,y,z\n<b>&\u{1},1,0,0").contains(">&lt;b&gt;&amp;\u{fffd}</text>")
}

test "a row of cells at the lowest elevation isn't speckled with gray" {
  lowest = each(-19, -35, -47)
  mix = fit.best_mix([sphere.direction(0.0, 90.0)], 0, :above(lowest))
  svg = draw(mix, [], mix.speakers[0], :above(lowest), [])
  expect svg.contains("Directions below {lowest}° are ignored, and gray.")
  panel = pictures.panels(svg)[0]
  for azimuth in -179..180 by 2 {
    expect panel.color_at(azimuth, lowest) == "#e8703f"
    expect panel.color_at(azimuth, lowest - 2) == "#e6e6e6"
  }
}

fn legend_of(limits: [Str]) -> Text {
  colors: List<Str> = ["#e3f1f7", "#bddfec", "#8cc3dc", "#fbd36b", "#e8703f"]
  "{List.filled_by(5, at => "{colors[at]} up to {limits[at]}").join(", ")}, #a8243a more"
}

test "each panel's title and legend say what its colors mean" {
  angles = legend_of(["2.5°", "5°", "10°", "20°", "40°"])
  panels = pictures.panels(drawn("name,x,y,z\na,1,0,0"))
  expect panels.map(panel => "{panel.title}: {panel.legend.join(", ")}") == [
    "Where the room works: #bddfec good, #fbd36b fair, #e8703f poor",
    "Direction error: {angles}",
    "Spread beyond the order&#39;s ideal: {angles}",
    "Loudness error: {legend_of(["0.25 dB", "0.5 dB", "1 dB", "2 dB", "4 dB"])}",
  ]
}

test "a sound that's too quiet is shown like one that's too loud" {
  (decibels, color) =
    each((-0.2, "#e3f1f7"), (-1.5, "#fbd36b"), (1.5, "#fbd36b"), (-5.0, "#a8243a"))
  front = sphere.direction(0.0, 0.0)
  mix = Mix { order: 0, speakers: [front], matrix: [F64(10).pow(decibels / 20.0)] }
  expect pictures.panels(draw(mix, [], front, :above(-90), []))[3].color_at(1, 1) == color
}

test "the axes are labeled as the map is drawn" {
  svg = drawn("name,x,y,z\na,1,0,0")
  (x, y, words) = each(
    (181.4, 376.0, "back 180°"),
    (250.7, 376.0, "left 90°"),
    (320.0, 376.0, "front 0°"),
    (389.3, 376.0, "right -90°"),
    (458.6, 376.0, "back 180°"),
    (81.7, 97.3, "60°"),
    (42.7, 257.3, "-30°"),
  )

  start = "<text x='{x.to_fixed(1)}' y='{y.to_fixed(1)}'"
  labels = svg.lines().filter(line => line.starts_with(start))
  expect labels.size == 4
  expect labels.all(line => line.ends_with(">{words}</text>"))
}

// One speaker plays, on the left.
fn drawn_on_horizon() -> Text {
  speakers = layout.parse("name,x,y,z,muted\nbar,0,1,0,no\ndoor,1,0,0,yes\nhook,0,0,1,yes").speakers
  mix = Mix.shared([speakers[0].direction], 0)
  draw(mix, speakers, sphere.direction(-90.0, 0.0), :horizon, [])
}

test "the horizon has the front at the top and the left on the left, and names its speakers" {
  svg = drawn_on_horizon()
  (mark, count) = each(
    ("<circle cx='210.0' cy='206.0' r='4.5' fill='#222222'", 4),
    ("<circle cx='320.0' cy='96.0' r='4.5' fill='#ffffff'", 4),
    ("<circle cx='320.0' cy='206.0' r='4.5' fill='#ffffff'", 4),
    ("d='M430.0 197.0l9 9 -9 9 -9 -9Z'", 4),
    ("x='210.0' y='198.0' text-anchor='middle' font-size='10'>bar<", 1),
    ("x='320.0' y='88.0' text-anchor='middle' font-size='10'>door<", 1),
    ("x='320.0' y='48.0' text-anchor='middle' font-size='11'>front 0°<", 4),
    ("x='158.0' y='210.0' text-anchor='end' font-size='11'>left 90°<", 4),
    ("x='320.0' y='372.0' text-anchor='middle' font-size='11'>back 180°<", 4),
    ("x='482.0' y='210.0' text-anchor='start' font-size='11'>right -90°<", 4),
  )

  expect svg.count(mark) == count
}

test "the horizon has one color at each azimuth, all the way around" {
  panels = pictures.panels(drawn_on_horizon())
  for whole in -90..270 {
    azimuth = F64(whole) + 0.5
    off = (azimuth - 90.0).abs()
    verdict: Str = if off < 10.0 { "#bddfec" } else if off < 20.0 { "#fbd36b" } else { "#e8703f" }
    expect panels[0].color_on_horizon(azimuth) == verdict
    expect panels[3].color_on_horizon(azimuth) == "#e3f1f7"
  }
}

// Many of these share a point, or are mirror images, or hang just beside each other.
fn crowded(edit rng: random.Rng) -> List<Speaker> {
  angles = rigs.angles(edit rng).first_items(3)
  List.filled_by(1 + rng.below(8), at => {
    (azimuth, elevation) = angles[rng.below(angles.size)]
    Speaker {
      name: "s{at}",
      direction: sphere.direction(
        azimuth + [0.0, 0.0, 0.001, 0.2, 2.0][rng.below(5)],
        elevation * [1.0, -1.0][rng.below(2)],
      ),
      distance: 3,
      unrounded_distance: 3.0,
      is_muted: rng.below(2) == 0,
    }
  })
}

fn point_of(x: F64, y: F64) -> Text { "{x.to_fixed(1)} {y.to_fixed(1)}" }

test "in any room, every speaker that plays shows, and each point has one label" (seed: u32) {
  set_time_limit(120s)
  var rng = random.new(seed)
  (speakers, scope) = (crowded(edit rng), each(Scope.above(-90), Scope.horizon))
  spot = speakers[rng.below(speakers.size)].direction
  mix = Mix.shared([spot], 0)
  panels = pictures.panels(draw(mix, speakers, spot, scope, []))

  var at_point = Map<Text, List<Speaker>>()
  for speaker in speakers {
    alone = pictures.panels(draw(mix, [speaker], spot, scope, []))[0].speakers[0]
    for panel in panels {
      expect panel.speakers.size == speakers.size and panel.speakers.has(alone)
      expect speaker.is_muted or panel.shows_playing(alone)
    }

    at_point.get_or_insert(point_of(alone.x, alone.y), []).push(speaker)
  }

  expect panels[0].names.size == at_point.size
  for point, here in at_point {
    words = here.map(speaker => {
      if speaker.is_muted and here.size > 1 { "{speaker.name} (muted)" } else { speaker.name }
    })

    label = panels[0].names.first_where(name => point_of(name.x, name.y) == point)
    expect label?.words == words.join(", ")
  }
}
