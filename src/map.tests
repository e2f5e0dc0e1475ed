import ./pictures

fn drawn(layout_text: Str) -> Text {
  speakers = layout.parse(layout_text)
  mix = fit.best_mix([speakers[0].direction], 0, -90)
  draw(mix, speakers, sphere.direction(0.0, 90.0), -90, ["Order: 0"])
}

test "speakers and the spot are marked where they are" {
  svg = drawn("name,x,y,z,muted\nleft,0,1,0,no\nright,0,-1,0,yes")
  expect svg.count("<circle cx='181.4' cy='200.0' r='4.5' fill='#222222'") == 4
  expect svg.count("<circle cx='458.6' cy='200.0' r='4.5' fill='#ffffff'") == 4
  expect svg.count("d='M320.0 31.0l9 9 -9 9 -9 -9Z'") == 4
  expect svg.contains(">Order: 0</text>")
}

test "a speaker's name can't break the picture" {
  expect drawn("name,x,y,z\n<b>&\u{1},1,0,0").contains(">&lt;b&gt;&amp;\u{fffd}</text>")
}

test "a row of cells at the lowest elevation isn't speckled with gray" {
  lowest = each(-19, -35, -47)
  mix = fit.best_mix([sphere.direction(0.0, 90.0)], 0, lowest)
  panel = pictures.panels(draw(mix, [], mix.speakers[0], lowest, []))[0]
  for azimuth in -179..180 by 2 {
    expect panel.color_at(azimuth, lowest) == "#e8703f"
    expect panel.color_at(azimuth, lowest - 2) == "#e6e6e6"
  }
}

fn legend_of(limits: [Str]) -> Text {
  colors: List<Str> = ["#e3f1f7", "#bddfec", "#8cc3dc", "#fbd36b", "#e8703f"]
  "{List.filled_by(5, at => "{colors[at]} up to {limits[at]}").join(", ")}, #a8243a more"
}

test "each panel's title and legend say what its colors mean" {
  angles = legend_of(["2.5°", "5°", "10°", "20°", "40°"])
  panels = pictures.panels(drawn("name,x,y,z\na,1,0,0"))
  expect panels.map(panel => "{panel.title}: {panel.legend.join(", ")}") == [
    "Where the room works: #bddfec good, #fbd36b fair, #e8703f poor",
    "Direction error: {angles}",
    "Spread beyond the order&#39;s ideal: {angles}",
    "Loudness error: {legend_of(["0.25 dB", "0.5 dB", "1 dB", "2 dB", "4 dB"])}",
  ]
}
